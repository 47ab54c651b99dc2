// A real queue that remembers when each item came and went, to hold the package's answers against.
import backlog { Reading }
import random

pub type Step = arrive(Few) | leave(Few) | wait(Few) | read
pub type Few = Int where 0 <= it <= 9
pub type SmallCapacity = Int where 3 <= it <= 12

pub data Queue { now: Moment = Moment.epoch(), arrived: List<Moment> = [], left: List<Moment> = [] }

pub fn Queue.apply(edit self, step: Step) {
  match step {
    :arrive(count) => @arrived.grow_by(count, @now)
    :leave(count) => @left.grow_by(min(count, @size()), @now)
    :wait(seconds) => @now += seconds * 1s
    :read => {}
  }
}

pub fn Queue.size(self) -> Int { @arrived.size - @left.size }

pub fn Queue.reading(self) -> Reading {
  Reading { at: @now, arrivals: @arrived.size, departures: @left.size }
}

// The ages of the items that are waiting, oldest first.
pub fn Queue.ages(self) -> List<Duration> { @arrived[@left.size..].map(time => @now - time) }

// The waits of the items that have left, in order.
pub fn Queue.waits(self) -> List<Duration> {
  List.filled_by(@left.size, index => @left[index] - @arrived[index])
}

pub fn queue_after(steps: [Step]) -> Queue {
  var queue = Queue {}
  for step in steps { queue.apply(step) }
  queue
}

// Returns a long run of steps. Its phases favor arrivals, departures or neither, so that a backlog
// builds up over many readings and then drains, as it seldom does in a generated list.
pub fn long_run(seed: Int) -> List<Step> {
  var rng = random.new(seed), steps = List<Step>()
  for _ in 0..6 {
    most_in = rng.below(10)
    most_out = rng.below(10)
    for _ in 0..rng.below(25) {
      steps.push(:wait(rng.below(3)))
      steps.push(:arrive(rng.below(most_in + 1)))
      steps.push(:wait(rng.below(3)))
      steps.push(:leave(rng.below(most_out + 1)))
      if rng.below(4) > 0 { steps.push(:read) }
    }
  }

  steps
}
