// What really happened in a queue, which the package never sees. Claims use it to say that an
// answer is true of every queue that could have given the readings. None of this is compiled.
import ./readings { Reading }

// When each item arrived and when it left, in the queue's order.
pub spec data Truth { arrived: List<Moment>, left: List<Moment> }

// Whether `total` is a true count, at `at`, of events that happened at `times`. An event at that
// very moment may have been counted or not.
pub spec fn is_true_count(at: Moment, total: Int, times: [Moment]) -> Bool {
  total <= times.size and every index, time in times {
    if index < total { time <= at } else { time >= at }
  }
}

pub spec fn is_true_reading(reading: Reading, truth: Truth) -> Bool {
  is_true_count(reading.at, reading.arrivals, truth.arrived)
    and is_true_count(reading.at, reading.departures, truth.left)
}

// Whether no item left before it arrived.
pub spec fn is_causal(truth: Truth) -> Bool {
  truth.left.size <= truth.arrived.size
    and every index, time in truth.left { truth.arrived[index] <= time }
}

// How long an item that has left had waited, in microseconds.
pub spec fn wait_of(truth: Truth, index: Int) -> Int {
  left = truth.left.get(index) else return 0
  arrived = truth.arrived.get(index) else return 0
  left.micros() - arrived.micros()
}

// The sum of the waits of the items that left after `from` others had, until `to` had.
pub spec fn total_wait(truth: Truth, from: Int, to: Int) -> Int {
  first_waits(truth, to) - first_waits(truth, from)
}

spec fn first_waits(truth: Truth, count: Int) -> Int {
  if count <= 0 { 0 } else { first_waits(truth, count - 1) + wait_of(truth, count - 1) }
}

pub proof fn total_is_at_least(truth: Truth, from: Int, to: Int, least: Int) {
  require 0 <= from <= to, every index in from..to { least <= wait_of(truth, index) }
  claim (to - from) * least <= total_wait(truth, from, to)

  if from < to { total_is_at_least(truth, from, to - 1, least) }
}

pub proof fn total_is_at_most(truth: Truth, from: Int, to: Int, most: Int) {
  require 0 <= from <= to, every index in from..to { wait_of(truth, index) <= most }
  claim total_wait(truth, from, to) <= (to - from) * most

  if from < to { total_is_at_most(truth, from, to - 1, most) }
}
