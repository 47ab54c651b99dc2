import backlog { Bounds, Summary, Tracker, summarize }
import ./helpers { at_least, between, draining, reading, tracker_of }
import ./queue { SmallCapacity, long_run }
import ./runs { Run }

fn burst() -> Tracker {
  tracker_of([reading(0, 0, 0), reading(25, 0, 0), reading(30, 5000, 0)])
}

fn empty() -> Tracker { tracker_of([reading(0, 0, 0), reading(30, 40, 40)]) }
fn stuck_from_the_start() -> Tracker { tracker_of([reading(0, 7, 0), reading(50, 7, 0)]) }

fn one_item() -> Tracker {
  tracker_of([reading(0, 0, 0), reading(5, 1, 0), reading(45, 1, 0)])
}

fn waiting(backlog: i128, oldest_age: Bounds, furthest_behind: Int) -> Summary {
  Summary { backlog, oldest_age, furthest_behind }
}

test "the queue that's furthest behind is the oldest, and not the longest" {
  expect summarize([burst(), draining(), empty()]) == waiting(5500, between(20s, 30s), 1)
}

test "an empty queue has a position, but is never furthest behind" {
  expect summarize([burst()]) == waiting(5000, between(0s, 5s), 0)
  expect summarize([empty(), burst()]) == waiting(5000, between(0s, 5s), 1)
}

test "a queue whose items have only just come is further behind than an empty one" {
  unused = tracker_of([reading(0, 0, 0)])
  just_filled = tracker_of([reading(0, 0, 0), reading(0, 3, 0)])
  expect "{summarize([unused, just_filled])}"
    == "3 waiting, oldest 0s to 0s, queue 1 furthest behind"
}

test "a tracker that's listed twice counts twice, and the first wins the tie" {
  twice = draining()
  expect summarize([empty(), twice, twice]) == waiting(1000, between(20s, 30s), 1)
}

test "with nothing waiting, there's no age and no position" {
  nothing = Summary { backlog: 0, oldest_age: none, furthest_behind: none }
  expect summarize([]) == nothing
  expect summarize([empty(), empty()]) == nothing
}

test "an item that was there at a first reading leaves the summary no upper end" {
  expect summarize([draining(), burst(), stuck_from_the_start()]) == waiting(5507, at_least(50s), 2)
}

test "each tracker counts as of its own latest reading" {
  var trackers = [draining(), one_item()]
  expect summarize(trackers) == waiting(501, between(40s, 45s), 1)
  trackers[1].record(reading(50, 1, 1))
  expect summarize(trackers) == waiting(500, between(20s, 30s), 0)
}

test "a tracker may have been restored with other options" {
  restored = Tracker.restore(draining().save("p"), "p", capacity: 3, window: 60s)
  expect summarize([burst(), restored, empty()]) == waiting(5500, between(20s, 30s), 1)
}

test "the upper end may come from a queue that isn't furthest behind" {
  // Its item may have come just after the first reading, and so be the oldest of all.
  seldom_read = tracker_of([reading(0, 0, 0), reading(100, 1, 0)])
  expect summarize([draining(), seldom_read]) == waiting(501, between(20s, 100s), 0)
  expect summarize([seldom_read, draining()]) == waiting(501, between(20s, 100s), 1)

  just_started = tracker_of([reading(30, 1, 0)])
  expect summarize([draining(), just_started]) == waiting(501, at_least(20s), 0)
  expect summarize([just_started, draining()]) == waiting(501, at_least(20s), 1)
}

test "a greater upper end doesn't break a tie" {
  wider = tracker_of([reading(0, 0, 0), reading(40, 1, 0), reading(60, 1, 0)])
  expect summarize([draining(), wider]) == waiting(501, between(20s, 60s), 0)
}

test "backlogs add up exactly, beyond what an Int holds" {
  longest = tracker_of([reading(0, Int.max_value(), 0)])
  expect summarize([longest, longest, longest]).backlog == 27_670_116_110_564_327_421
}

test "a summary prints as one line" {
  expect "{summarize([burst(), draining(), empty()])}"
    == "5500 waiting, oldest 20s to 30s, queue 1 furthest behind"
  expect "{summarize([draining(), burst(), stuck_from_the_start()])}"
    == "5507 waiting, oldest at least 50s, queue 2 furthest behind"

  longest = tracker_of([reading(0, Int.max_value(), 0)])
  expect "{summarize([longest, longest])}"
    == "18446744073709551614 waiting, oldest at least 0s, queue 0 furthest behind"
}

test "with nothing waiting, it prints as empty" {
  expect "{summarize([])}" == "empty"
  expect "{summarize([empty(), empty()])}" == "empty"
}

// Returns a finished run, whose latest reading is of the queue as it stands. Partitions stop at
// different times, and have different options. Some start with items waiting.
fn partition(seed: Int, capacity: SmallCapacity) -> Run {
  var run = Run.new(long_run(seed), capacity, capacity * 1s, before: [:arrive(seed.floor_mod(3))])
  while run.read_next() {}
  run.take_reading()
  run
}

test "a summary is true of the real queues" (runs: List<(Int, SmallCapacity)>) {
  partitions = runs.map(((seed, capacity)) => partition(seed, capacity))
  summary = summarize(partitions.map(each => each.tracker))
  ages = partitions.flat_map(each => each.queue.ages())
  expect summary.backlog == ages.size
  if ages.max() is some(oldest) {
    expect summary.oldest_age is some(bounds) and bounds.contains(oldest)
  } else {
    expect summary.oldest_age is none
  }

  lower_ends = partitions.map(each => each.tracker.oldest_age()?.at_least)
  greatest = lower_ends.filter_map(end => end).max()
  expect summary.furthest_behind == if greatest is none { none } else { lower_ends.find(greatest) }
}

test "one tracker's summary is its own backlog and oldest age" (
  seed: Int,
  capacity: SmallCapacity,
) {
  tracker = partition(seed, capacity).tracker
  summary = summarize([tracker])
  expect summary.backlog == tracker.backlog() and summary.oldest_age == tracker.oldest_age()
}

test "an empty queue at the end changes nothing" (runs: List<(Int, SmallCapacity)>) {
  trackers = runs.map(((seed, capacity)) => partition(seed, capacity).tracker)
  expect summarize(trackers + [empty()]) == summarize(trackers)
}

test "asking for a summary changes no tracker" {
  trackers = [burst(), draining(), empty(), stuck_from_the_start()]
  before = trackers.map(tracker => tracker.save("topic"))
  _ = summarize(trackers)
  expect trackers.map(tracker => tracker.save("topic")) == before
}
