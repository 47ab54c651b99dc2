import backlog { Reading }

pub fn reading(second: Int, arrivals: Int, departures: Int) -> Reading {
  Reading { at: Moment.from_seconds(second), arrivals, departures }
}
