import backlog { Reading, Tracker }
import ./helpers { at_least, between, reading, tracker_of }
import ./queue { SmallCapacity, long_run }
import ./runs { Run, short_window }

test "a steady queue's typical wait is its lag" {
  var tracker = Tracker.new(reading(0, 0, 0))
  for second in 1..=1000 {
    tracker.record(reading(second, second * 7, max(second - 100, 0) * 7))
  }

  expect tracker.typical_wait() == between(99s, 101s)
}

test "items that come and go between readings count too" {
  var tracker = Tracker.new(reading(0, 0, 0))
  tracker.record(reading(10, 500, 500))
  expect tracker.typical_wait() == between(0s, 10s)
}

test "there's no typical wait unless something left during the window" {
  var tracker = Tracker.new(reading(0, 0, 0), window: 60s)
  expect tracker.typical_wait() is none
  tracker.record(reading(10, 9, 1))
  tracker.record(reading(69, 9, 1))
  expect tracker.typical_wait() == between(0s, 10s)
  tracker.record(reading(70, 9, 1))
  expect tracker.typical_wait() is none
}

test "there's no upper bound until the items from before the first reading are out of the window" {
  var tracker = Tracker.new(reading(0, 2, 0), window: 20s)
  tracker.record(reading(10, 3, 0))
  tracker.record(reading(20, 3, 2))
  expect tracker.typical_wait() == at_least(10s)
  tracker.record(reading(30, 3, 3))
  expect tracker.typical_wait() == at_least(10s)
  tracker.record(reading(40, 3, 3))
  expect tracker.typical_wait() == between(10s, 30s)
}

test "the mean is rounded outward" {
  tracker = tracker_of([reading(0, 0, 0), reading(1, 1, 0), reading(2, 3, 0), reading(3, 3, 3)])
  expect tracker.typical_wait() == between(333_333us, 2_333_334us)
}

test "the largest totals over the longest time don't overflow" {
  most = Int.max_value()
  ages = 576_460_752_303
  var tracker = Tracker.new(reading(-ages, 0, 0))
  tracker.record(reading(-ages, most, 0))
  tracker.record(reading(ages, most, 0))
  span = Duration.from_seconds(2 * ages)
  expect tracker.oldest_age() == between(span, span)
  tracker.record(reading(ages, most, most))
  expect tracker.typical_wait() == between(span, span)
}

test "the true mean wait is within the bounds" (seed: Int, capacity: SmallCapacity, window: u8) {
  var run = Run.new(long_run(seed), capacity, short_window(window))
  while run.read_next() { run.expect_true_wait() }
}

// The best that can be said of the wait of one item that has left, from every reading. The first
// reading has to be of an unused queue.
fn tightest_wait(history: [Reading], item: Int) -> (Duration, Duration) {
  came = history.find_where(each => each.arrivals >= item) else panic("it hasn't arrived")
  went = history.find_where(each => each.departures >= item) else panic("it hasn't left")
  (max(history[went - 1].at - history[came].at, 0s), history[went].at - history[came - 1].at)
}

test "until a checkpoint is thinned, the bounds are the means of each item's" (seed: Int) {
  var run = Run.new(long_run(seed), capacity: 1000, window: 20s)
  var each_wait = List<(Duration, Duration)>()
  while run.read_next() {
    for index in each_wait.size..run.queue.left.size {
      each_wait.push(tightest_wait(run.history, index + 1))
    }

    recent = each_wait[run.tracker.window_start().departures..]
    if recent.is_empty() { continue }
    least = recent.sum(wait => wait.0.micros()) / recent.size
    most = recent.sum(wait => wait.1.micros()).ceil_div(recent.size)
    expect run.tracker.typical_wait() == between(least * 1us, most * 1us)
  }
}
