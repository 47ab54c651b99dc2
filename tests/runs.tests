// Plays steps into a real queue and a tracker of it, and holds the tracker's answers against the
// queue. A test calls `read_next` until it's false, and makes its checks after each reading.
import backlog { Bounds, Capacity, Reading, Tracker, WindowLength }
import ./queue { Queue, Step, queue_after }

pub data Run {
  queue: Queue,
  tracker: Tracker,
  steps: List<Step>,
  steps_played: Int = 0,
  history: List<Reading>,  // Every reading so far, from the first.

  // What the widths that README.md promises go by.
  smallest_capacity: Int,
  longest_gap: Duration = 0s,
  greatest_age: Duration = 0s,
}

// The steps in `before` are played before the tracker's first reading.
pub fn Run.new(
  take steps: List<Step>,
  capacity: Capacity = 256,
  window: WindowLength = 5m,
  before: [Step] = [],
) -> Run {
  queue = queue_after(before)
  first = queue.reading()
  tracker = Tracker.new(first, capacity, window)
  Run { queue, tracker, steps, history: [first], smallest_capacity: capacity }
}

// Plays the steps up to the next reading, and takes it. Returns false if they ran out first.
pub fn Run.read_next(edit self) -> Bool {
  while @steps.get(@steps_played) is some(step) {
    @steps_played += 1
    @queue.apply(step)
    if step is :read {
      @take_reading()
      return true
    }
  }

  false
}

pub fn Run.take_reading(edit self) {
  @longest_gap = max(@longest_gap, @queue.now - @history[@history.size - 1].at)
  @greatest_age = max(@greatest_age, @queue.ages().first() else 0s)
  @history.push(@queue.reading())
  @tracker.record(@queue.reading())
}

// Saves the tracker, and restores it with these options.
pub fn Run.restart(edit self, capacity: Capacity?, window: WindowLength?) {
  @tracker = Tracker.restore(@tracker.save("orders"), "orders", capacity, window)
  if capacity is some(most) { @smallest_capacity = min(@smallest_capacity, most) }
}

pub fn Run.expect_true_ages(self) {
  for place, age in @queue.ages() {
    expect @tracker.age_at(place) is some(bounds) and bounds.contains(age)
  }
}

pub fn Run.expect_true_wait(self) {
  waits = @queue.waits()[@tracker.window_start().departures..]
  expect (@tracker.typical_wait() is none) == waits.is_empty()
  bounds = @tracker.typical_wait() else return
  expect bounds.contains(waits.sum(wait => wait.micros()) / waits.size * 1us)
}

// Checks the widths that README.md gives under "Thinning".
pub fn Run.expect_narrow_answers(self) {
  widest = max(@longest_gap, @greatest_age * 2 / (@smallest_capacity - 2))
  for place in 0..@queue.size() {
    age = @tracker.age_at(place) else panic("the item is waiting")
    @expect_within(age, widest, first_item: @queue.left.size + place)
  }

  wait = @tracker.typical_wait() else return
  @expect_within(wait, widest + @longest_gap + 1us, first_item: @tracker.window_start().departures)
}

// `first_item` is the earliest that the bounds are about, counted from 0. They may only lack an
// upper end if it had arrived by the first reading.
fn Run.expect_within(self, bounds: Bounds, width: Duration, first_item: Int) {
  if bounds.at_most is some(most) {
    expect most - bounds.at_least <= width
  } else {
    expect first_item < @history[0].arrivals
  }
}

// Turns a drawn byte into a window of up to about a minute, so that most runs outlast it.
pub fn short_window(size: u8) -> WindowLength { (Int(size) + 1) * 250ms }
