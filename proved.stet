// Laws about a whole run of readings. This file is only here for its proofs, and the package's
// users can't import it.
import ./backlog { Bounds, Capacity, Reading, Refusal, Tracker, WindowLength }
import ./src/truth { Truth, is_causal, is_true_count, is_true_reading, total_wait }

// Whatever the options, and whenever the items really arrived, true readings give true ages.
pub fn ages_are_true(
  arrived: [Moment],
  first: Reading,
  later: [Reading],
  capacity: Capacity,
  window: WindowLength,
) -> Tracker fails Refusal {
  proved require is_true_count(first.at, first.arrivals, arrived)
  proved require every each in later { is_true_count(each.at, each.arrivals, arrived) }

  claim if succeeds and result.backlog() > 0 {
    result.oldest_age() is some(bounds)
      and holds(bounds, result.latest.at - arrived[result.latest.departures])
  }

  claim if succeeds {
    every place in 0..result.backlog() {
      result.age_at(place) is some(bounds)
        and holds(bounds, result.latest.at - arrived[result.latest.departures + place])
    }
  }

  var tracker = Tracker.new(first, capacity, window)
  for reading in later {
    invariant tracker.agrees_with(arrived)

    tracker.record(reading) catch _ { continue }
  }

  tracker
}

// Whenever the items really came and went, true readings give bounds on their true mean wait.
pub fn typical_wait_is_true(
  first: Reading,
  later: [Reading],
  capacity: Capacity,
  window: WindowLength,
) -> Tracker fails Refusal {
  claim every truth: Truth {
    if succeeds and are_true(first, later, truth) and result.typical_wait() is some(bounds) {
      from = result.window_start().departures
      to = result.latest.departures
      holds_mean(bounds, total_wait(truth, from, to), to - from)
    }
  }

  var tracker = Tracker.new(first, capacity, window)
  for reading in later {
    invariant every truth: Truth {
      if are_true(first, later, truth) { tracker.waits_agree_with(truth) }
    }

    tracker.record(reading) catch _ { continue }
  }

  tracker
}

// An answer only lacks an upper bound if it's about an item that was waiting at the first reading.
pub fn upper_bounds_are_given(
  first: Reading,
  later: [Reading],
  capacity: Capacity,
  window: WindowLength,
) -> Tracker fails Refusal {
  claim if succeeds {
    every place in 0..result.backlog() {
      result.age_at(place) is some(bounds)
        and (bounds.at_most is none) == (result.latest.departures + place < first.arrivals)
    }
  }

  claim if succeeds and result.typical_wait() is some(bounds) {
    (bounds.at_most is none) == (result.window_start().departures < first.arrivals)
  }

  var tracker = Tracker.new(first, capacity, window)
  for reading in later {
    invariant tracker.began_with(first.arrivals)

    tracker.record(reading) catch _ { continue }
  }

  tracker
}

// Where a run of readings ended, and the longest time from one that was accepted to the next.
pub data Run { tracker: Tracker, longest_gap: Duration }

// Whatever the readings, the window starts at one of them, about one window ago.
pub fn window_is_recent(
  first: Reading,
  later: [Reading],
  capacity: Capacity,
  window: WindowLength,
) -> Run fails Refusal {
  claim if succeeds {
    start = result.tracker.window_start()
    reach = result.tracker.latest.at - start.at
    (start == first or (later.has(start) and reach >= window))
      and (reach.micros() - window.micros() - result.longest_gap.micros()) * 8 < window.micros()
  }

  var tracker = Tracker.new(first, capacity, window), longest_gap = 0s
  for reading in later {
    invariant tracker.window_length() == window and longest_gap >= 0s
    invariant tracker.window_start() == first
      or tracker.latest.at - tracker.window_start().at >= window
    invariant tracker.marks_are_among([first] + later)
    invariant every gap: Duration {
      if gap >= longest_gap { tracker.window_keeps_up(gap) }
    }

    before = tracker.latest
    tracker.record(reading) catch _ { continue }
    longest_gap = max(longest_gap, reading.at - before.at)
  }

  Run { tracker, longest_gap }
}

spec fn are_true(first: Reading, later: [Reading], truth: Truth) -> Bool {
  is_causal(truth)
    and is_true_reading(first, truth)
    and every each in later { is_true_reading(each, truth) }
}

// Whether `total / count` microseconds is within the bounds, with no rounding.
spec fn holds_mean(bounds: Bounds, total: Int, count: Int) -> Bool {
  bounds.at_least.micros() * count <= total
    and if bounds.at_most is some(most) { total <= most.micros() * count }
}

spec fn holds(bounds: Bounds, time: Duration) -> Bool {
  bounds.at_least <= time and if bounds.at_most is some(most) { time <= most }
}
