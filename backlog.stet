// Estimates how long work has waited in a first-in, first-out queue, from running totals of
// arrivals and departures alone.

pub module

must only panic explicitly

import ./src/bounds
import ./src/curve { Checkpoint, Curve }
import ./src/readings { in_order, is_possible, is_true_count }

pub type Bounds = bounds.Bounds
pub type Reading = readings.Reading
pub type Refusal = readings.Refusal

// Three is the fewest that can hold one checkpoint on each side of the oldest item, and the newest.
pub type Capacity = Int where it >= 3

// Follows one queue. All of its answers are as of the latest reading.
pub type Tracker { pub readonly latest: Reading, pub readonly capacity: Capacity, curve: Curve }
  claim @curve.points.size <= @capacity
  claim is_possible(@latest)
  claim @curve.newest() == checkpoint_of(@latest)

// Starts from a first reading. `capacity` is the most checkpoints to keep.
pub fn Tracker.new(first: Reading, capacity: Capacity = 256) -> Tracker fails Refusal {
  claim succeeds == is_possible(first)
  claim if succeeds { result.latest == first and result.capacity == capacity }
  claim every arrived: [Moment] {
    if succeeds and is_true_count(first.at, first.arrivals, arrived) { result.agrees_with(arrived) }
  }

  readings.check(first)
  Tracker { latest: first, capacity, curve: Curve.new(checkpoint_of(first)) }
}

// Takes the queue's newest totals. A reading that's refused changes nothing.
pub fn Tracker.record(edit self, reading: Reading) fails Refusal {
  claim succeeds == (is_possible(reading) and in_order(old @latest, reading))
  claim if succeeds { @latest == reading } else { identical(self, old self) }
  claim @capacity == old @capacity
  claim every arrived: [Moment] {
    if (old self).agrees_with(arrived) and is_true_count(reading.at, reading.arrivals, arrived) {
      @agrees_with(arrived)
    }
  }

  readings.check(reading)
  readings.check_order(@latest, reading)
  @curve.push(checkpoint_of(reading))
  @curve.forget(reading.departures)
  if @curve.points.size > @capacity { @curve.thin() }
  @latest = reading
}

// Returns the number of items that are waiting.
pub fn Tracker.backlog(self) -> Int {
  claim result == @latest.arrivals - @latest.departures
  claim result >= 0

  @latest.arrivals - @latest.departures
}

// Returns bounds on how long the oldest item has waited, or none if the queue is empty.
pub fn Tracker.oldest_age(self) -> Bounds? { @age_at(0) }

// Returns bounds on the age of the item that has `place` others ahead of it, or none if there's no
// such item. The median age is at `backlog() / 2`.
pub fn Tracker.age_at(self, place: Int) -> Bounds? {
  claim (result is not none) == (0 <= place < @backlog())
  claim every arrived: [Moment] {
    if @agrees_with(arrived) and result is some(age) {
      age.contains(@latest.at - arrived[@latest.departures + place])
    }
  }

  if not (0 <= place < @backlog()) { return none }
  arrival = @curve.arrival_of(@latest.departures + place + 1)
  now = @latest.at
  Bounds { at_least: now - arrival.latest, at_most: arrival.earliest.map(time => now - time) }
}

// Returns how many checkpoints are being kept.
pub fn Tracker.checkpoint_count(self) -> Int {
  claim 1 <= result <= @capacity

  @curve.points.size
}

fn checkpoint_of(reading: Reading) -> Checkpoint {
  Checkpoint { at: reading.at, arrivals: reading.arrivals }
}

// Whether all that the tracker remembers is true of items that really arrived at these times.
pub spec fn Tracker.agrees_with(self, arrived: [Moment]) -> Bool { @curve.agrees_with(arrived) }
