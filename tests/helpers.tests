import backlog { Bounds, Clearing, Forecast, Reading, Tracker }

pub fn reading(second: Int, arrivals: Int, departures: Int) -> Reading {
  Reading { at: Moment.from_seconds(second), arrivals, departures }
}

pub fn between(at_least: Duration, at_most: Duration) -> Bounds { Bounds { at_least, at_most } }

pub fn clears_in(soonest: Duration, latest: Duration) -> Forecast {
  :clears_in(Clearing { soonest, latest })
}

// The save of a queue that has begun to drain.
pub fn save_a() -> List<u8> {
  var tracker = Tracker.new(reading(0, 0, 0), capacity: 256, window: 20s)
  for each in [reading(10, 900, 0), reading(20, 1000, 300), reading(30, 1100, 600)] {
    tracker.record(each)
  }

  tracker.save("orders")
}
