// Estimates how long work has waited in a first-in, first-out queue, from running totals of
// arrivals and departures alone.

pub module

must only panic explicitly

import ./src/bounds
import ./src/curve { Checkpoint, Curve }
import ./src/readings { in_order, is_possible }

pub type Bounds = bounds.Bounds
pub type Reading = readings.Reading
pub type Refusal = readings.Refusal

// Follows one queue. All of its answers are as of the latest reading.
pub type Tracker { pub readonly latest: Reading, curve: Curve }
  claim is_possible(@latest)
  claim @curve.newest() == checkpoint_of(@latest)

pub fn Tracker.new(first: Reading) -> Tracker fails Refusal {
  claim succeeds == is_possible(first)
  claim if succeeds { result.latest == first }

  readings.check(first)
  Tracker { latest: first, curve: Curve.new(checkpoint_of(first)) }
}

// Takes the queue's newest totals. A reading that's refused changes nothing.
pub fn Tracker.record(edit self, reading: Reading) fails Refusal {
  claim succeeds == (is_possible(reading) and in_order(old @latest, reading))
  claim if succeeds { @latest == reading } else { identical(self, old self) }

  readings.check(reading)
  readings.check_order(@latest, reading)
  @curve.push(checkpoint_of(reading))
  @curve.forget(reading.departures)
  @latest = reading
}

// Returns the number of items that are waiting.
pub fn Tracker.backlog(self) -> Int {
  claim result == @latest.arrivals - @latest.departures
  claim result >= 0

  @latest.arrivals - @latest.departures
}

// Returns bounds on how long the oldest item has waited, or none if the queue is empty.
pub fn Tracker.oldest_age(self) -> Bounds? { @age_at(0) }

// Returns bounds on the age of the item that has `place` others ahead of it, or none if there's no
// such item. The median age is at `backlog() / 2`.
pub fn Tracker.age_at(self, place: Int) -> Bounds? {
  claim (result is not none) == (0 <= place < @backlog())

  if not (0 <= place < @backlog()) { return none }
  arrival = @curve.arrival_of(@latest.departures + place + 1)
  now = @latest.at
  Bounds { at_least: now - arrival.latest, at_most: arrival.earliest.map(time => now - time) }
}

fn checkpoint_of(reading: Reading) -> Checkpoint {
  Checkpoint { at: reading.at, arrivals: reading.arrivals }
}
