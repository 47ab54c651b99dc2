import backlog { Reading, Tracker }
import ./helpers { at_least, between, reading, tracker_of }
import ./queue { Queue, SmallCapacity, long_run }

test "a steady queue's typical wait is its lag" {
  var tracker = Tracker.new(reading(0, 0, 0))
  for second in 1..=1000 {
    tracker.record(reading(second, second * 7, max(second - 100, 0) * 7))
  }

  expect tracker.typical_wait() == between(99s, 101s)
}

test "items that come and go between readings count too" {
  var tracker = Tracker.new(reading(0, 0, 0))
  tracker.record(reading(10, 500, 500))
  expect tracker.typical_wait() == between(0s, 10s)
}

test "there's no typical wait unless something left during the window" {
  var tracker = Tracker.new(reading(0, 0, 0), window: 60s)
  expect tracker.typical_wait() is none
  tracker.record(reading(10, 9, 1))
  tracker.record(reading(69, 9, 1))
  expect tracker.typical_wait() == between(0s, 10s)
  tracker.record(reading(70, 9, 1))
  expect tracker.typical_wait() is none
}

test "there's no upper bound until the items from before the first reading are out of the window" {
  var tracker = Tracker.new(reading(0, 2, 0), window: 20s)
  tracker.record(reading(10, 3, 0))
  tracker.record(reading(20, 3, 2))
  expect tracker.typical_wait() == at_least(10s)
  tracker.record(reading(30, 3, 3))
  expect tracker.typical_wait() == at_least(10s)
  tracker.record(reading(40, 3, 3))
  expect tracker.typical_wait() == between(10s, 30s)
}

test "the mean is rounded outward" {
  tracker = tracker_of([reading(0, 0, 0), reading(1, 1, 0), reading(2, 3, 0), reading(3, 3, 3)])
  expect tracker.typical_wait() == between(333_333us, 2_333_334us)
}

test "the largest totals over the longest time don't overflow" {
  most = Int.max_value()
  ages = 576_460_752_303
  var tracker = Tracker.new(reading(-ages, 0, 0))
  tracker.record(reading(-ages, most, 0))
  tracker.record(reading(ages, most, 0))
  span = Duration.from_seconds(2 * ages)
  expect tracker.oldest_age() == between(span, span)
  tracker.record(reading(ages, most, most))
  expect tracker.typical_wait() == between(span, span)
}

test "the true mean wait is within the bounds" (seed: Int, capacity: SmallCapacity, window: u8) {
  var queue = Queue {}
  var tracker = Tracker.new(queue.reading(), capacity, (Int(window) + 1) * 250ms)
  for step in long_run(seed) {
    queue.apply(step)
    if step is not :read { continue }
    tracker.record(queue.reading())
    waits = queue.waits()[tracker.window_start().departures..]
    expect (tracker.typical_wait() is none) == waits.is_empty()
    bounds = tracker.typical_wait() else continue
    expect bounds.contains(waits.sum(wait => wait.micros()) / waits.size * 1us)
  }
}

// The best that can be said of the wait of one item that has left, from every reading. The first
// reading has to be of an unused queue.
fn tightest_wait(history: [Reading], item: Int) -> (Duration, Duration) {
  came = history.find_where(each => each.arrivals >= item) else panic("it hasn't arrived")
  went = history.find_where(each => each.departures >= item) else panic("it hasn't left")
  (max(history[went - 1].at - history[came].at, 0s), history[went].at - history[came - 1].at)
}

test "until a checkpoint is thinned, the bounds are the means of each item's" (seed: Int) {
  var queue = Queue {}, tracker = Tracker.new(queue.reading(), capacity: 1000, window: 20s)
  var history: List<Reading> = [queue.reading()], each_wait = List<(Duration, Duration)>()
  for step in long_run(seed) {
    queue.apply(step)
    if step is not :read { continue }
    tracker.record(queue.reading())
    history.push(queue.reading())
    for index in each_wait.size..queue.left.size {
      each_wait.push(tightest_wait(history, index + 1))
    }

    recent = each_wait[tracker.window_start().departures..]
    if recent.is_empty() { continue }
    at_least = recent.sum(wait => wait.0.micros()) / recent.size
    at_most = recent.sum(wait => wait.1.micros()).ceil_div(recent.size)
    expect tracker.typical_wait() == between(at_least * 1us, at_most * 1us)
  }
}
