// Estimates how long work has waited in a first-in, first-out queue, from running totals of
// arrivals and departures alone.

pub module

must only panic explicitly

import ./src/readings { in_order, is_possible }

pub type Reading = readings.Reading
pub type Refusal = readings.Refusal

// Follows one queue. All of its answers are as of the latest reading.
pub type Tracker { pub readonly latest: Reading }
  claim is_possible(@latest)

pub fn Tracker.new(first: Reading) -> Tracker fails Refusal {
  claim succeeds == is_possible(first)
  claim if succeeds { result.latest == first }

  readings.check(first)
  Tracker { latest: first }
}

// Takes the queue's newest totals. A reading that's refused changes nothing.
pub fn Tracker.record(edit self, reading: Reading) fails Refusal {
  claim succeeds == (is_possible(reading) and in_order(old @latest, reading))
  claim if succeeds { @latest == reading } else { identical(self, old self) }

  readings.check(reading)
  readings.check_order(@latest, reading)
  @latest = reading
}

// Returns the number of items that are waiting.
pub fn Tracker.backlog(self) -> Int {
  claim result == @latest.arrivals - @latest.departures
  claim result >= 0

  @latest.arrivals - @latest.departures
}
