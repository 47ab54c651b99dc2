import backlog { Bounds, Capacity, Clearing, Forecast, Reading, Tracker, WindowLength }

pub fn reading(second: Int, arrivals: Int, departures: Int) -> Reading {
  Reading { at: Moment.from_seconds(second), arrivals, departures }
}

pub fn between(at_least: Duration, at_most: Duration) -> Bounds { Bounds { at_least, at_most } }

pub fn at_least(time: Duration) -> Bounds { Bounds { at_least: time, at_most: none } }

pub fn clears_in(soonest: Duration, latest: Duration) -> Forecast {
  :clears_in(Clearing { soonest, latest })
}

// Returns a tracker that started from the first of these readings, and has taken the rest.
pub fn tracker_of(
  readings: [Reading],
  capacity: Capacity = 256,
  window: WindowLength = 5m,
) -> Tracker {
  var tracker = Tracker.new(readings[0], capacity, window)
  for each in readings[1..] { tracker.record(each) }
  tracker
}

// A queue that has begun to drain, with 500 items left. It's the first example in README.md.
pub fn draining() -> Tracker {
  history = [reading(0, 0, 0), reading(10, 900, 0), reading(20, 1000, 300), reading(30, 1100, 600)]
  tracker_of(history, window: 20s)
}

pub fn draining_save() -> List<u8> { draining().save("orders") }
