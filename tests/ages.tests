import backlog { Bounds, Reading, Tracker }
import ./helpers { at_least, between, draining, reading }
import ./queue { Step }
import ./runs { Run }

test "fifty thousand behind can be a second late or a day late" {
  var busy = Tracker.new(reading(0, 0, 0))
  busy.record(reading(1, 50_000, 0))
  busy.record(reading(2, 100_000, 50_000))
  expect busy.backlog() == 50_000 and busy.oldest_age() == between(0s, 1s)

  var stuck = Tracker.new(reading(0, 0, 0))
  stuck.record(reading(1, 50_000, 0))
  stuck.record(reading(86_401, 50_000, 0))
  expect stuck.backlog() == 50_000 and stuck.oldest_age() == between(24h, 24h + 1s)
}

test "each place has the age of the items that arrived between the same two readings" {
  tracker = draining()
  for place in [tracker.backlog() / 2, 299] { expect tracker.age_at(place) == between(20s, 30s) }
  for place in [300, 399] { expect tracker.age_at(place) == between(10s, 20s) }
  for place in [400, 499] { expect tracker.age_at(place) == between(0s, 10s) }
  expect tracker.age_at(500) is none
}

test "there's no age where there's no item" {
  var tracker = Tracker.new(reading(0, 4, 4))
  expect tracker.oldest_age() is none
  tracker.record(reading(5, 6, 4))
  expect tracker.age_at(1) == between(0s, 5s)
  expect tracker.age_at(each(-1, 2, Int.max_value())) is none
}

test "an item that was there at the first reading has no upper bound" {
  var tracker = Tracker.new(reading(0, 10, 0))
  tracker.record(reading(60, 20, 9))
  expect tracker.oldest_age() == at_least(60s)
  tracker.record(reading(90, 20, 10))
  expect tracker.oldest_age() == between(30s, 90s)
}

test "bounds print as a range" {
  expect "{between(1s, 2.5s)}" == "1s to 2.5s"
  expect "{at_least(1s)}" == "at least 1s"
}

test "bounds contain their ends, and nothing beyond" {
  bounds = between(1s, 2s)
  expect bounds.contains(1s) and bounds.contains(2s)
  expect not bounds.contains(1s - 1us) and not bounds.contains(2s + 1us)
  expect at_least(1s).contains(1000h)
}

// The best that can be said of an item by someone who has kept every reading.
fn tightest_age(history: [Reading], item: Int, now: Moment) -> Bounds {
  counted = history.first_where(each => each.arrivals >= item) else panic("it hasn't arrived")
  missed = history.last_where(each => each.arrivals < item)
  Bounds { at_least: now - counted.at, at_most: missed.map(each => now - each.at) }
}

test "ages are true, and as tight as the readings allow" (before: List<Step>, steps: List<Step>) {
  var run = Run.new(steps, capacity: steps.size + 3, before: before)
  while run.read_next() {
    expect run.tracker.backlog() == run.queue.size()
    for place, age in run.queue.ages() {
      tightest = tightest_age(run.history, run.queue.left.size + place + 1, run.queue.now)
      expect run.tracker.age_at(place) == tightest and tightest.contains(age)
    }
  }
}
