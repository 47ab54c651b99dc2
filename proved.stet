// Laws about the package, most of them about a whole run of readings. This file is only here for
// its proofs, and the package's users can't import it.
import ./backlog { Bounds, Capacity, Reading, Refusal, RestoreError, Tracker, WindowLength }
import ./src/forecasts { is_too_slow, outpaced }
import ./src/truth { Truth, is_causal, is_true_count, is_true_reading, total_wait }

// The tracker is saved, and restored under the same name with these options.
pub data Restart { name: Text, capacity: Capacity?, window: WindowLength? }

// Every save opens, and the options change just what README.md says.
pub fn after_restart(tracker: Tracker, restart: Restart) -> Tracker fails RestoreError {
  spec keeps_capacity = (restart.capacity else tracker.capacity) == tracker.capacity
  spec window = restart.window else tracker.window_length()
  spec keeps_window = window == tracker.window_length()

  claim succeeds and result.resumes(tracker, restart.capacity, restart.window)

  // A tracker is a plain value, so one that's identical does the same after any later calls.
  claim if succeeds and keeps_capacity and keeps_window { identical(result, tracker) }

  claim succeeds and result.latest == tracker.latest and result.oldest_age() == tracker.oldest_age()
  claim succeeds
    and result.capacity == (restart.capacity else tracker.capacity)
    and result.window_length() == window
  claim succeeds and result.checkpoint_count() == min(tracker.checkpoint_count(), result.capacity)
  claim if succeeds and tracker.checkpoint_count() <= result.capacity {
    every place in 0..tracker.backlog() { result.age_at(place) == tracker.age_at(place) }
  }

  claim succeeds
    and if keeps_window {
      result.typical_wait() == tracker.typical_wait() and result.forecast() == tracker.forecast()
    } else {
      result.window_start() == tracker.latest
        and result.previous is none
        and result.typical_wait() is none
    }

  Tracker.restore(tracker.save(restart.name), restart.name, restart.capacity, restart.window)
}

// A save is refused under any other name, and the reason gives its own.
pub fn other_names_are_refused(tracker: Tracker, name: Text, restart: Restart) -> Tracker
    fails RestoreError {
  proved require restart.name != name
  claim fails :wrong_queue(given) and given == name

  Tracker.restore(tracker.save(name), restart.name, restart.capacity, restart.window)
}

// Whatever the options, and whenever the items really arrived, true readings give true ages.
pub fn ages_are_true(
  arrived: [Moment],
  first: Reading,
  later: [Reading],
  capacity: Capacity,
  window: WindowLength,
) -> Tracker fails Refusal {
  proved require is_true_count(first.at, first.arrivals, arrived)
  proved require every each in later { is_true_count(each.at, each.arrivals, arrived) }

  claim if succeeds and result.backlog() > 0 {
    result.oldest_age() is some(bounds)
      and holds(bounds, result.latest.at - arrived[result.latest.departures])
  }

  claim if succeeds {
    every place in 0..result.backlog() {
      result.age_at(place) is some(bounds)
        and holds(bounds, result.latest.at - arrived[result.latest.departures + place])
    }
  }

  var tracker = Tracker.new(first, capacity, window)
  for reading in later {
    invariant tracker.agrees_with(arrived)

    tracker.record(reading) catch _ { continue }
  }

  tracker
}

// Whenever the items really came and went, true readings give bounds on their true mean wait.
pub fn typical_wait_is_true(
  first: Reading,
  later: [Reading],
  capacity: Capacity,
  window: WindowLength,
) -> Tracker fails Refusal {
  claim every truth: Truth {
    if succeeds and are_true(first, later, truth) and result.typical_wait() is some(bounds) {
      from = result.window_start().departures
      to = result.latest.departures
      holds_mean(bounds, total_wait(truth, from, to), to - from)
    }
  }

  var tracker = Tracker.new(first, capacity, window)
  for reading in later {
    invariant every truth: Truth {
      if are_true(first, later, truth) { tracker.waits_agree_with(truth) }
    }

    tracker.record(reading) catch _ { continue }
  }

  tracker
}

// An answer only lacks an upper bound if it's about an item that was waiting at the first reading.
pub fn upper_bounds_are_given(
  first: Reading,
  later: [Reading],
  capacity: Capacity,
  window: WindowLength,
) -> Tracker fails Refusal {
  claim if succeeds {
    every place in 0..result.backlog() {
      result.age_at(place) is some(bounds)
        and (bounds.at_most is none) == (result.latest.departures + place < first.arrivals)
    }
  }

  claim if succeeds and result.typical_wait() is some(bounds) {
    (bounds.at_most is none) == (result.window_start().departures < first.arrivals)
  }

  var tracker = Tracker.new(first, capacity, window)
  for reading in later {
    invariant tracker.began_with(first.arrivals)

    tracker.record(reading) catch _ { continue }
  }

  tracker
}

// A tracker, the longest time from one reading that it accepted to the next, and the greatest age
// that it has been sure of. By `ages_are_true`, an item really reached that age.
pub data Run { tracker: Tracker, longest_gap: Duration = 0s, greatest_age: Duration = 0s }

fn Run.record(edit self, reading: Reading) {
  before = @tracker.latest
  @tracker.record(reading) catch _ { return }
  @longest_gap = max(@longest_gap, reading.at - before.at)
  if @tracker.oldest_age() is some(age) { @greatest_age = max(@greatest_age, age.at_least) }
}

// Whatever the readings, the window starts at one of them, about one window ago.
pub fn window_is_recent(
  first: Reading,
  later: [Reading],
  capacity: Capacity,
  window: WindowLength,
) -> Run fails Refusal {
  claim if succeeds {
    start = result.tracker.window_start()
    reach = result.tracker.latest.at - start.at
    (start == first or (later.has(start) and reach >= window))
      and (reach.micros() - window.micros() - result.longest_gap.micros()) * 8 < window.micros()
  }

  var run = Run { tracker: Tracker.new(first, capacity, window) }
  for reading in later {
    invariant run.tracker.window_length() == window and run.longest_gap >= 0s
    invariant run.tracker.marks_are_among([first] + later)

    invariant every gap: Duration {
      if gap >= run.longest_gap { run.tracker.window_keeps_up(gap) }
    }

    run.record(reading)
  }

  run
}

// No age's range is wider than the longest gap between readings, or than 2 / (capacity - 2) of the
// greatest age, whichever is more. The typical wait's may be wider by a gap, and by its rounding.
pub fn ranges_are_narrow(
  first: Reading,
  later: [Reading],
  capacity: Capacity,
  window: WindowLength,
) -> Run fails Refusal {
  claim if succeeds {
    every place in 0..result.tracker.backlog() {
      result.tracker.age_at(place) is some(bounds) and is_within(bounds, widest(result, capacity))
    }
  }

  claim if succeeds and result.tracker.typical_wait() is some(bounds) {
    is_within(bounds, widest(result, capacity) + result.longest_gap.micros() + 1)
  }

  var run = Run { tracker: Tracker.new(first, capacity, window) }
  for reading in later {
    invariant run.tracker.capacity == capacity and run.longest_gap >= 0s and run.greatest_age >= 0s
    invariant every width: Int {
      if allows(run, capacity, width) { run.tracker.no_wider_than(width) }
    }

    invariant every width: Int {
      every gap: Duration {
        if allows(run, capacity, width) and run.longest_gap <= gap and gap.micros() <= width {
          run.tracker.waits_no_wider_than(width + gap.micros())
        }
      }
    }

    run.record(reading)
  }

  prove allows(run, capacity, widest(run, capacity))
  prove run.tracker.no_wider_than(widest(run, capacity))
  prove run.tracker.waits_no_wider_than(widest(run, capacity) + run.longest_gap.micros())
  run
}

// A tracker, and the readings that it accepted before the latest one's time. Of those that share a
// time, the last stands for them all.
pub data History { tracker: Tracker, earlier: List<Reading> = [] }

// A queue is never said to be clearing if it was as short, or shorter, at any reading in the
// window.
pub fn clearing_needs_progress(
  first: Reading,
  later: [Reading],
  capacity: Capacity,
  window: WindowLength,
) -> History fails Refusal {
  claim if succeeds and result.tracker.forecast() is :clears_in(_) {
    every each in result.earlier {
      if each.at >= result.tracker.window_start().at { outpaced(each, result.tracker.latest) }
    }
  }

  // Nothing else makes it say that the queue has only just turned.
  claim if succeeds and result.tracker.forecast() is :just_turned {
    start = result.tracker.window_start()
    not outpaced(start, result.tracker.latest) or any each in result.earlier {
      each.at >= start.at and not outpaced(each, result.tracker.latest)
    }
  }

  var tracker = Tracker.new(first, capacity, window), earlier = List<Reading>()
  for reading in later {
    invariant tracker.lows_agree_with(earlier)

    before = tracker.latest
    tracker.record(reading) catch _ { continue }
    if reading.at > before.at { earlier.push(before) }
  }

  History { tracker, earlier }
}

// A time is only held back from a draining queue if one of the two is too long for a Duration.
// As a claim on `Tracker.forecast`, this makes `stet check` warn about the demo's call of it.
pub proof fn barely_draining_is_too_slow(tracker: Tracker) {
  claim if tracker.forecast() is :barely_draining and tracker.previous is some(previous) {
    is_too_slow(tracker.window_start(), tracker.latest) or is_too_slow(previous, tracker.latest)
  }
}

spec fn widest(run: Run, capacity: Capacity) -> Int {
  max(run.longest_gap.micros(), 2 * run.greatest_age.micros() / (capacity - 2))
}

// Whether `width` is at least `widest`, said without a division.
spec fn allows(run: Run, capacity: Capacity, width: Int) -> Bool {
  run.longest_gap.micros() <= width and 2 * run.greatest_age.micros() < (width + 1) * (capacity - 2)
}

spec fn is_within(bounds: Bounds, width: Int) -> Bool {
  if bounds.at_most is some(most) { most.micros() - bounds.at_least.micros() <= width }
}

spec fn are_true(first: Reading, later: [Reading], truth: Truth) -> Bool {
  is_causal(truth)
    and is_true_reading(first, truth)
    and every each in later { is_true_reading(each, truth) }
}

// Whether `total / count` microseconds is within the bounds, with no rounding.
spec fn holds_mean(bounds: Bounds, total: Int, count: Int) -> Bool {
  bounds.at_least.micros() * count <= total
    and if bounds.at_most is some(most) { total <= most.micros() * count }
}

spec fn holds(bounds: Bounds, time: Duration) -> Bool {
  bounds.at_least <= time and if bounds.at_most is some(most) { time <= most }
}
