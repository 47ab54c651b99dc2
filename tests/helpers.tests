import backlog { Bounds, Reading }

pub fn reading(second: Int, arrivals: Int, departures: Int) -> Reading {
  Reading { at: Moment.from_seconds(second), arrivals, departures }
}

pub fn between(at_least: Duration, at_most: Duration) -> Bounds { Bounds { at_least, at_most } }
