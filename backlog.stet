// Estimates how long work has waited in a first-in, first-out queue, from running totals of
// arrivals and departures alone.

pub module

must not panic

import bytes { Bytes }
import ./src/bounds
import ./src/curve { Checkpoint, Curve }
import ./src/forecasts { clears_at, outpaced }
import ./src/readings { backlog_at, in_order, is_possible }
import ./src/saves
import ./src/summaries
import ./src/truth { Truth, is_causal, is_true_count, is_true_reading, total_wait }
import ./src/waits
import ./src/windows { Window }

pub type Bounds = bounds.Bounds
pub type Clearing = forecasts.Clearing
pub type Forecast = forecasts.Forecast
pub type Reading = readings.Reading
pub type Refusal = readings.Refusal
pub type RestoreError = saves.RestoreError
pub type Summary = summaries.Summary
pub type WindowLength = windows.WindowLength

// ## The tracker

// Three is the fewest that can hold one checkpoint on each side of the oldest item, and the newest.
pub type Capacity = Int where it >= 3

// Follows one queue. All of its answers are as of the latest reading.
pub type Tracker {
  pub readonly latest: Reading,

  // The last reading with an earlier time than the latest. A new window forgets it, so there's none
  // until time has passed since `window_start()`.
  pub readonly previous: Reading?,

  pub readonly capacity: Capacity,
  curve: Curve,
  window: Window,
}
  claim @curve.points.size <= @capacity
  claim is_possible(@latest)
  claim @curve.newest() == checkpoint_of(@latest)
  claim @curve.points[0].arrivals >= 0
  claim if @curve.points.size > 1 { @curve.points[1].arrivals > @latest.departures }
  claim @window.is_up_to_date(@latest.at)
  claim every mark in @window.marks {
    is_possible(mark.reading)
      and in_order(mark.reading, @latest)
      and mark.waits_since.count == @latest.departures - mark.reading.departures
      and 0 <= mark.lowest_backlog <= backlog_at(mark.reading)
  }

  claim if @previous is some(previous) {
    is_possible(previous)
      and previous.at < @latest.at
      and in_order(@window.start().reading, previous)
      and in_order(previous, @latest)
      and @window.start().lowest_backlog <= backlog_at(previous)
  } else {
    @window.start().reading.at == @latest.at
  }

fn checkpoint_of(reading: Reading) -> Checkpoint {
  Checkpoint { at: reading.at, arrivals: reading.arrivals }
}

// ## Taking readings

// Starts from a first reading. `capacity` is the most checkpoints to keep, and `window` is how far
// back the typical wait and the forecast look.
pub fn Tracker.new(first: Reading, capacity: Capacity = 256, window: WindowLength = 5m) -> Tracker
    fails Refusal {
  claim succeeds == is_possible(first)
  claim if succeeds { result.latest == first and result.capacity == capacity }
  claim if succeeds { result.previous is none and result.window_start() == first }
  claim if succeeds { result.window_length() == window }
  claim if succeeds { result.began_with(first.arrivals) }
  claim if succeeds {
    every place in 0..result.backlog() {
      result.age_at(place) == Bounds { at_least: 0s, at_most: none }
    }
  }

  claim every arrived: [Moment] {
    if succeeds and is_true_count(first.at, first.arrivals, arrived) {
      result.arrivals_agree_with(arrived)
    }
  }

  claim every truth: Truth {
    if succeeds and is_causal(truth) and is_true_reading(first, truth) {
      result.arrivals_and_waits_agree_with(truth)
    }
  }

  readings.check(first)
  Tracker {
    latest: first,
    previous: none,
    capacity,
    curve: Curve.new(checkpoint_of(first)),
    window: Window.new(window, first),
  }
}

// Takes the queue's newest totals. A reading that's refused changes nothing.
pub fn Tracker.record(edit self, reading: Reading) fails Refusal {
  claim terminates
  claim succeeds == (is_possible(reading) and in_order(old @latest, reading))
  claim if succeeds { @latest == reading } else { identical(self, old self) }
  claim if succeeds {
    @previous == if reading.at > old @latest.at { some(old @latest) } else { old @previous }
  }

  // The window always starts at a real reading.
  claim every mark in @window.marks {
    mark.reading == reading or (old @window.marks).any(kept => kept.reading == mark.reading)
  }

  // It only moves to one that's at least a window old, and doesn't fall behind.
  claim @window_start() == (old self).window_start()
    or @latest.at - @window_start().at >= @window_length()
  claim every gap: Duration {
    if (old self).window_keeps_up(gap) and reading.at - old @latest.at <= gap {
      @window_keeps_up(gap)
    }
  }

  claim @capacity == old @capacity and @window_length() == (old self).window_length()

  // The window's low point takes in the last reading of each earlier time, and is a real one's.
  claim every earlier: [Reading] {
    if (old self).lows_agree_with(earlier) {
      if @latest.at > old @latest.at {
        @lows_agree_with(earlier + [old @latest])
      } else {
        @lows_agree_with(earlier)
      }
    }
  }

  // No answer loses its upper bound.
  claim every arrivals: Int {
    if (old self).began_with(arrivals) { @began_with(arrivals) }
  }

  // A tracker only thins when it has to, and until then no item's range widens.
  spec needed = curve.needed_for(old @curve.points + [checkpoint_of(reading)], reading.departures)
  claim if succeeds { @checkpoint_count() == min(needed, @capacity) }
  claim if succeeds and needed <= @capacity {
    every place in 0..@backlog() { @keeps_bounds(old self, place) }
  }

  // A range is only as wide as a gap between readings, or as its share of the oldest item's age.
  claim every width: Int {
    if succeeds
        and (old self).ages_no_wider_than(width)
        and (reading.at - old @latest.at).micros() <= width
        and if @oldest_age() is some(age) {
          2 * age.at_least.micros() < (width + 1) * (@capacity - 2)
        } {
      @ages_no_wider_than(width)
    }
  }

  // A wait's range is wider than an age's by the gap in which the item left.
  claim every width: Int {
    every gap: Duration {
      if (old self).ages_no_wider_than(width)
          and (old self).waits_no_wider_than(width + gap.micros())
          and reading.at - old @latest.at <= gap
          and gap.micros() <= width {
        @waits_no_wider_than(width + gap.micros())
      }
    }
  }

  // Thinning costs the oldest item nothing, even if it has only now become the oldest.
  claim if succeeds and @backlog() > 0 { @keeps_bounds(old self, 0) }

  // All that the tracker remembers stays true.
  claim every arrived: [Moment] {
    if (old self).arrivals_agree_with(arrived)
        and is_true_count(reading.at, reading.arrivals, arrived) {
      @arrivals_agree_with(arrived)
    }
  }

  claim every truth: Truth {
    if (old self).arrivals_and_waits_agree_with(truth) and is_true_reading(reading, truth) {
      @arrivals_and_waits_agree_with(truth)
    }
  }

  readings.check(reading)
  readings.check_order(@latest, reading)
  if reading.at > @latest.at {
    @previous = @latest
    @window.note_backlog(backlog_at(@latest))
  }

  @curve.push(checkpoint_of(reading))

  // The waits have to be worked out before the checkpoints of the items that left are forgotten.
  @window.advance(reading, waits.between(@latest, reading, @curve))
  @curve.forget(reading.departures)
  if @curve.points.size > @capacity { @curve.thin() }
  @latest = reading
}

// ## Answers

// Returns the number of items that are waiting.
pub fn Tracker.backlog(self) -> Int {
  claim result == @latest.arrivals - @latest.departures
  claim result >= 0

  backlog_at(@latest)
}

// Returns bounds on how long the oldest item has waited, or none if the queue is empty.
pub fn Tracker.oldest_age(self) -> Bounds? {
  claim result == @age_at(0)

  @age_at(0)
}

// Returns bounds on the age of the item that has `place` others ahead of it, or none if there's no
// such item. The median age is at `backlog() / 2`.
pub fn Tracker.age_at(self, place: Int) -> Bounds? {
  claim (result is not none) == (0 <= place < @backlog())
  claim every arrived: [Moment] {
    if @arrivals_agree_with(arrived) and result is some(age) {
      age.contains(@latest.at - arrived[@latest.departures + place])
    }
  }

  if not (0 <= place < @backlog()) { return none }
  arrival = @curve.arrival_of(@latest.departures + place + 1)
  now = @latest.at
  Bounds { at_least: now - arrival.latest, at_most: arrival.earliest.map(time => now - time) }
}

// Returns bounds on the mean time from arrival to departure of the items that left during the
// window, or none if none did.
pub fn Tracker.typical_wait(self) -> Bounds? {
  claim (result is none) == (@latest.departures == @window_start().departures)

  @window.start().waits_since.mean()
}

// Says when the backlog will clear, if it's lower than at `window_start()`, and than at the last
// reading of each time from then on, before the latest one's.
pub fn Tracker.forecast(self) -> Forecast {
  claim (result is :empty) == (@backlog() == 0)
  claim (result is :too_early) == (@backlog() > 0 and @previous is none)
  claim (result is :not_draining)
    == (@backlog() > 0 and @previous is some(previous) and not outpaced(previous, @latest))

  claim (result is :clears_in(_) | :barely_draining)
    == (@backlog() > 0
      and @previous is some(previous)
      and outpaced(previous, @latest)
      and outpaced(@window_start(), @latest)
      and @backlog() < @window.start().lowest_backlog)

  // One end is the time at each pace.
  claim if result is :clears_in(clearing) and @previous is some(previous) {
    start = @window_start()
    (clears_at(start, @latest, clearing.soonest) and clears_at(previous, @latest, clearing.latest))
      or (clears_at(previous, @latest, clearing.soonest)
        and clears_at(start, @latest, clearing.latest))
  }

  // Work that's still waiting is never said to be done.
  claim if result is :clears_in(clearing) { 0s < clearing.soonest <= clearing.latest }

  if @backlog() == 0 { return :empty }
  previous = @previous else return :too_early
  forecasts.forecast(@window_start(), previous, @latest, @window.start().lowest_backlog)
}

// Returns the reading that the window is measured from.
pub fn Tracker.window_start(self) -> Reading { @window.start().reading }

// Returns how many checkpoints are being kept.
pub fn Tracker.checkpoint_count(self) -> Int {
  claim result == @curve.points.size and 1 <= result <= @capacity

  @curve.points.size
}

// ## Words for claims about readings and answers

// Whether every checkpoint is true of items that really arrived at these times.
internal spec fn Tracker.arrivals_agree_with(self, arrived: [Moment]) -> Bool {
  @curve.agrees_with(arrived)
}

// Whether the checkpoints, the latest reading and each mark's sum of waits are all true of items
// that really came and went at these times.
internal spec fn Tracker.arrivals_and_waits_agree_with(self, truth: Truth) -> Bool {
  is_causal(truth)
    and is_true_reading(@latest, truth)
    and @arrivals_agree_with(truth.arrived)
    and every mark in @window.marks {
      mark.waits_since.covers(total_wait(truth, mark.reading.departures, @latest.departures))
    }
}

// Whether the only items with no earliest time of arrival are the first `arrivals` of them.
internal spec fn Tracker.began_with(self, arrivals: Int) -> Bool {
  max(@curve.points[0].arrivals, @latest.departures) == max(arrivals, @latest.departures)
    and every mark in @window.marks {
      mark.waits_since.is_unbounded()
        == (mark.reading.departures < min(arrivals, @latest.departures))
    }
}

internal spec fn Tracker.ages_no_wider_than(self, width: Int) -> Bool {
  @curve.no_wider_than(width)
}

internal spec fn Tracker.waits_no_wider_than(self, width: Int) -> Bool {
  @window.no_wider_than(width)
}

// Whether the item at `place` has the bounds that it had one reading ago, plus the time since then.
// If it hadn't arrived, its age is anything up to that time.
spec fn Tracker.keeps_bounds(self, before: Tracker, place: Int) -> Bool {
  age = @age_at(place) else return false
  elapsed = @latest.at - before.latest.at
  place_before = place + (@latest.departures - before.latest.departures)
  was = before.age_at(place_before) else return age == Bounds { at_least: 0s, at_most: elapsed }
  age.at_least == was.at_least + elapsed
    and if was.at_most is some(most) { age.at_most == most + elapsed } else { age.at_most is none }
}

internal spec fn Tracker.window_length(self) -> Duration { @window.length }

internal spec fn Tracker.window_keeps_up(self, gap: Duration) -> Bool {
  @window.keeps_up(@latest.at, gap)
}

// Whether the latest reading, and each one that the window could start from, passes a test.
internal spec fn Tracker.is_made_of(self, is_real: fn(Reading) -> Bool) -> Bool {
  is_real(@latest) and every mark in @window.marks { is_real(mark.reading) }
}

// Whether each mark has the lowest backlog of its own reading and of the `earlier` ones since.
internal spec fn Tracker.lows_agree_with(self, earlier: [Reading]) -> Bool {
  earlier.all(each => each.at < @latest.at)
    and every mark in @window.marks { mark.is_lowest_of(earlier) }
}

// ## Saving and restoring

// A tracker that's read is tested against the claims on it and on its parts. The names of their
// fields are part of the format, which README.md gives.
Tracker is Bytes

data Save is Bytes { name: Text, tracker: Tracker }

// Returns all that the tracker knows, as bytes that `restore` only opens under the same `name`.
pub fn Tracker.save(self, name: Str) -> List<u8> {
  claim terminates
  claim @is_saved_in(result, name)

  saves.wrap(bytes.encode(Save { name, tracker: copy self }))
}

// Returns the tracker that was saved under `name`. To it, the time since then is just a gap between
// two readings. An option that's left out keeps its saved value.
pub fn Tracker.restore(
  saved: [u8],
  name: Str,
  capacity: Capacity? = none,
  window: WindowLength? = none,
) -> Tracker fails RestoreError {
  claim terminates
  claim every before: Tracker {
    every saved_name: Text {
      if before.is_saved_in(saved, saved_name) {
        if name == saved_name {
          succeeds and result.resumes(before, capacity, window)
        } else {
          fails :wrong_queue(given) and given == saved_name
        }
      }
    }
  }

  body = saves.unwrap(saved) else fail :unreadable
  save = bytes.try_decode<Save>(body) else fail :unreadable
  if save.name != name { fail :wrong_queue(save.name) }
  var tracker = save.tracker
  if capacity is some(most) { tracker.set_capacity(most) }
  if window is some(length) { tracker.set_window(length) }
  tracker
}

fn Tracker.set_capacity(edit self, capacity: Capacity) {
  if @curve.points.size > capacity { @curve.thin_to(capacity) }
  @capacity = capacity
}

// The marks are spaced for the old length, so another one starts afresh, as in a new tracker.
fn Tracker.set_window(edit self, length: WindowLength) {
  if length == @window.length { return }
  @window = Window.new(length, @latest)
  @previous = none
}

internal spec fn Tracker.is_saved_in(self, saved: [u8], name: Str) -> Bool {
  saves.unwrap(saved) is some(body) and bytes.spells(body, Save { name, tracker: self })
}

// Whether this is the tracker `before`, apart from what these options have to change.
internal spec fn Tracker.resumes(
  self,
  before: Tracker,
  capacity: Capacity?,
  window: WindowLength?,
) -> Bool {
  @latest == before.latest
    and @capacity == (capacity else before.capacity)
    and if before.curve.points.size <= @capacity {
      identical(@curve, before.curve)
    } else {
      @curve.is_thinned_from(before.curve, @capacity)
    }
    and if window is some(length) and length != before.window.length {
      @previous is none and @window.length == length and @window.is_fresh_at(@latest)
    } else {
      @previous == before.previous and identical(@window, before.window)
    }
}

// ## Summaries

// Returns the backlog of all the queues, bounds on the age of the oldest item in any of them, and
// which is furthest behind. Each tracker counts as of its own latest reading.
pub fn summarize(trackers: [Tracker]) -> Summary {
  claim terminates
  claim result.backlog == trackers.sum(each => each.latest.arrivals - each.latest.departures)
  claim (result.backlog == 0) == every tracker in trackers { tracker.backlog() == 0 }
  claim (result.oldest_age is none) == (result.backlog == 0)
  claim (result.furthest_behind is none) == (result.backlog == 0)
  claim if result.oldest_age is some(age) and result.furthest_behind is some(position) {
    is_greatest_lower_end(trackers, position, age.at_least)
      and is_greatest_upper_end(trackers, age.at_most)
  }

  var summary = Summary { backlog: 0, oldest_age: none, furthest_behind: none }
  for position, tracker in trackers {
    // No list is long enough for the sum to overflow.
    invariant 0 <= summary.backlog <= position * Int.max_value()
    invariant (summary.backlog == 0) == every each in trackers[..position] { each.backlog() == 0 }
    invariant (summary.oldest_age is none) == (summary.backlog == 0)
    invariant (summary.furthest_behind is none) == (summary.backlog == 0)
    invariant if summary.oldest_age is some(oldest) and summary.furthest_behind is some(furthest) {
      is_greatest_lower_end(trackers[..position], furthest, oldest.at_least)
        and is_greatest_upper_end(trackers[..position], oldest.at_most)
    }

    age = tracker.oldest_age() else continue
    summary.backlog += tracker.backlog()
    if summary.oldest_age is some(oldest) {
      if age.at_least > oldest.at_least { summary.furthest_behind = position }
      summary.oldest_age = bounds.of_longer(oldest, age)
    } else {
      summary.furthest_behind = position
      summary.oldest_age = age
    }
  }

  summary
}

// Whether `end` is the greatest lower end of any oldest age, and `position` the first to have it.
spec fn is_greatest_lower_end(trackers: [Tracker], position: Int, end: Duration) -> Bool {
  0 <= position < trackers.size
    and trackers[position].oldest_age() is some(own)
    and own.at_least == end
    and every index, tracker in trackers {
      if tracker.oldest_age() is some(age) {
        if index < position { age.at_least < end } else { age.at_least <= end }
      }
    }
}

// Whether `end` is the greatest upper end of any oldest age, where none is greater than any time.
spec fn is_greatest_upper_end(trackers: [Tracker], end: Duration?) -> Bool {
  (any tracker in trackers { tracker.oldest_age() is some(age) and age.at_most == end })
    and every tracker in trackers {
      if tracker.oldest_age() is some(age) and end is some(greatest) {
        age.at_most is some(most) and most <= greatest
      }
    }
}
