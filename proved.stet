// Laws about the package, most of them about a whole run of readings and restarts. This file is
// only here for its proofs, and the package's users can't import it.
import ./backlog {
  Bounds, Capacity, Reading, Refusal, RestoreError, Tracker, WindowLength, summarize,
}
import ./src/forecasts { is_too_slow, outpaced }
import ./src/saves { change_shows }
import ./src/truth { Truth, is_causal, is_true_count, is_true_reading, total_wait }

// ## Restarts

// The tracker is saved, and restored under the same name with these options.
pub data Restart { name: Text, capacity: Capacity?, window: WindowLength? }

// Every save opens, and the options change just what README.md says.
pub fn after_restart(tracker: Tracker, restart: Restart) -> Tracker fails RestoreError {
  spec keeps_capacity = (restart.capacity else tracker.capacity) == tracker.capacity
  spec window = restart.window else tracker.window_length()
  spec keeps_window = window == tracker.window_length()

  claim succeeds and result.resumes(tracker, restart.capacity, restart.window)

  // A tracker is a plain value, so one that's identical does the same after any later calls.
  claim if succeeds and keeps_capacity and keeps_window { identical(result, tracker) }

  claim succeeds and result.latest == tracker.latest and result.oldest_age() == tracker.oldest_age()
  claim succeeds
    and result.capacity == (restart.capacity else tracker.capacity)
    and result.window_length() == window
  claim succeeds and result.checkpoint_count() == min(tracker.checkpoint_count(), result.capacity)
  claim if succeeds and tracker.checkpoint_count() <= result.capacity {
    every place in 0..tracker.backlog() { result.age_at(place) == tracker.age_at(place) }
  }

  claim succeeds
    and if keeps_window {
      result.typical_wait() == tracker.typical_wait() and result.forecast() == tracker.forecast()
    } else {
      result.window_start() == tracker.latest
        and result.previous is none
        and result.typical_wait() is none
    }

  Tracker.restore(tracker.save(restart.name), restart.name, restart.capacity, restart.window)
}

// A save is refused under any other name, and the reason gives its own.
pub fn other_names_are_refused(tracker: Tracker, name: Text, restart: Restart) -> Tracker
    fails RestoreError {
  proved require restart.name != name
  claim fails :wrong_queue(given) and given == name

  Tracker.restore(tracker.save(name), restart.name, restart.capacity, restart.window)
}

// A save with any one byte changed is unreadable, whatever name and options are given.
pub fn a_changed_byte_is_caught(
  tracker: Tracker,
  name: Text,
  at: Size,
  flip: u8,
  restart: Restart,
) -> Tracker fails RestoreError {
  proved require flip != 0
  claim fails :unreadable

  var saved = tracker.save(name)
  place = at % saved.size
  proof change_shows(saved, place, saved[place] ^ flip)
  saved[place] ^= flip
  Tracker.restore(saved, restart.name, restart.capacity, restart.window)
}

// ## A run of readings and restarts

// What can happen to a tracker after its first reading.
pub type Event = read(Reading) | restart(Restart)

fn apply(edit tracker: Tracker, event: Event) fails RestoreError {
  claim succeeds

  match event {
    :read(reading) => tracker.record(reading) catch _ {}
    :restart(restart) => tracker = after_restart(tracker, restart)
  }
}

// ## The bounds are true

spec fn holds(bounds: Bounds, time: Duration) -> Bool {
  bounds.at_least <= time and if bounds.at_most is some(most) { time <= most }
}

// Whether `total / count` microseconds is within the bounds, with no rounding.
spec fn holds_mean(bounds: Bounds, total: Int, count: Int) -> Bool {
  bounds.at_least.micros() * count <= total
    and if bounds.at_most is some(most) { total <= most.micros() * count }
}

spec fn are_true(first: Reading, later: [Event], truth: Truth) -> Bool {
  is_causal(truth) and is_true_reading(first, truth) and every event in later {
    if event is :read(each) { is_true_reading(each, truth) }
  }
}

// Whatever the options, and whenever the items really arrived, true readings give true ages.
pub fn ages_are_true(
  arrived: [Moment],
  first: Reading,
  later: [Event],
  capacity: Capacity,
  window: WindowLength,
) -> Tracker fails Refusal | RestoreError {
  proved require is_true_count(first.at, first.arrivals, arrived)
  proved require every event in later {
    if event is :read(each) { is_true_count(each.at, each.arrivals, arrived) }
  }

  claim if succeeds and result.backlog() > 0 {
    result.oldest_age() is some(bounds)
      and holds(bounds, result.latest.at - arrived[result.latest.departures])
  }

  claim if succeeds {
    every place in 0..result.backlog() {
      result.age_at(place) is some(bounds)
        and holds(bounds, result.latest.at - arrived[result.latest.departures + place])
    }
  }

  var tracker = Tracker.new(first, capacity, window)
  for event in later {
    invariant tracker.arrivals_agree_with(arrived)

    apply(edit tracker, event)
  }

  tracker
}

// Whenever the items really came and went, true readings give bounds on their true mean wait.
pub fn typical_wait_is_true(
  first: Reading,
  later: [Event],
  capacity: Capacity,
  window: WindowLength,
) -> Tracker fails Refusal | RestoreError {
  claim every truth: Truth {
    if succeeds and are_true(first, later, truth) and result.typical_wait() is some(bounds) {
      from = result.window_start().departures
      to = result.latest.departures
      holds_mean(bounds, total_wait(truth, from, to), to - from)
    }
  }

  var tracker = Tracker.new(first, capacity, window)
  for event in later {
    invariant every truth: Truth {
      if are_true(first, later, truth) { tracker.arrivals_and_waits_agree_with(truth) }
    }

    apply(edit tracker, event)
  }

  tracker
}

// An answer only lacks an upper bound if it's about an item that was waiting at the first reading.
pub fn upper_bounds_are_given(
  first: Reading,
  later: [Event],
  capacity: Capacity,
  window: WindowLength,
) -> Tracker fails Refusal | RestoreError {
  claim if succeeds {
    every place in 0..result.backlog() {
      result.age_at(place) is some(bounds)
        and (bounds.at_most is none) == (result.latest.departures + place < first.arrivals)
    }
  }

  claim if succeeds and result.typical_wait() is some(bounds) {
    (bounds.at_most is none) == (result.window_start().departures < first.arrivals)
  }

  var tracker = Tracker.new(first, capacity, window)
  for event in later {
    invariant tracker.began_with(first.arrivals)

    apply(edit tracker, event)
  }

  tracker
}

// ## The window moves on, and the bounds are narrow

// A tracker, and what its promises go by.
pub data Run {
  tracker: Tracker,
  smallest_capacity: Capacity,
  window: WindowLength,
  window_first: Reading,  // The first reading, or the latest one when the window was last changed.
  longest_gap: Duration = 0s,  // From one reading that it accepted to the next.
  greatest_age: Duration = 0s,  // By `ages_are_true`, an item really reached this age.
}

fn Run.new(first: Reading, capacity: Capacity, window: WindowLength) -> Run fails Refusal {
  Run {
    tracker: Tracker.new(first, capacity, window),
    smallest_capacity: capacity,
    window,
    window_first: first,
  }
}

fn Run.apply(edit self, event: Event) fails RestoreError {
  before = @tracker.latest
  apply(edit @tracker, event)
  @smallest_capacity = min(@smallest_capacity, @tracker.capacity)
  @longest_gap = max(@longest_gap, @tracker.latest.at - before.at)
  if @tracker.oldest_age() is some(age) { @greatest_age = max(@greatest_age, age.at_least) }
  if event is :restart(restart) and restart.window is some(length) and length != @window {
    @window = length
    @window_first = before
  }
}

spec fn widest(run: Run) -> Int {
  max(run.longest_gap.micros(), 2 * run.greatest_age.micros() / (run.smallest_capacity - 2))
}

// Whether `width` is at least `widest`, said without a division.
spec fn allows(run: Run, width: Int) -> Bool {
  run.longest_gap.micros() <= width
    and 2 * run.greatest_age.micros() < (width + 1) * (run.smallest_capacity - 2)
}

spec fn is_within(bounds: Bounds, width: Int) -> Bool {
  if bounds.at_most is some(most) { most.micros() - bounds.at_least.micros() <= width }
}

// Whatever the readings, the window starts at one of them, about one window ago.
pub fn window_is_recent(
  first: Reading,
  later: [Event],
  capacity: Capacity,
  window: WindowLength,
) -> Run fails Refusal | RestoreError {
  claim if succeeds {
    start = result.tracker.window_start()
    reach = result.tracker.latest.at - start.at
    length = result.window
    (start == first or later.has(:read(start)))
      and (start == result.window_first or reach >= length)
      and (reach.micros() - length.micros() - result.longest_gap.micros()) * 8 < length.micros()
  }

  var run = Run.new(first, capacity, window)
  for event in later {
    invariant run.tracker.window_length() == run.window and run.longest_gap >= 0s
    invariant run.tracker.is_made_of(each => each == first or later.has(:read(each)))

    invariant every gap: Duration {
      if gap >= run.longest_gap { run.tracker.window_keeps_up(gap) }
    }

    run.apply(event)
  }

  run
}

// No age's range is wider than the longest gap between readings, or than 2 / (capacity - 2) of the
// greatest age, whichever is more, for the smallest capacity that the tracker has had. The typical
// wait's may be wider by a gap, and by its rounding.
pub fn ranges_are_narrow(
  first: Reading,
  later: [Event],
  capacity: Capacity,
  window: WindowLength,
) -> Run fails Refusal | RestoreError {
  claim if succeeds {
    every place in 0..result.tracker.backlog() {
      result.tracker.age_at(place) is some(bounds) and is_within(bounds, widest(result))
    }
  }

  claim if succeeds and result.tracker.typical_wait() is some(bounds) {
    is_within(bounds, widest(result) + result.longest_gap.micros() + 1)
  }

  var run = Run.new(first, capacity, window)
  for event in later {
    invariant run.tracker.capacity >= run.smallest_capacity
      and run.longest_gap >= 0s
      and run.greatest_age >= 0s
    invariant every width: Int {
      if allows(run, width) { run.tracker.ages_no_wider_than(width) }
    }

    invariant every width: Int {
      every gap: Duration {
        if allows(run, width) and run.longest_gap <= gap and gap.micros() <= width {
          run.tracker.waits_no_wider_than(width + gap.micros())
        }
      }
    }

    run.apply(event)
  }

  prove allows(run, widest(run))
  prove run.tracker.ages_no_wider_than(widest(run))
  prove run.tracker.waits_no_wider_than(widest(run) + run.longest_gap.micros())
  run
}

// ## The forecast

// A tracker, and the readings that it accepted before the latest one's time. Of those that share a
// time, the last stands for them all.
pub data History { tracker: Tracker, earlier: List<Reading> = [] }

// A queue is never said to be clearing if it was as short, or shorter, at the last reading of any
// earlier time in the window.
pub fn clearing_needs_progress(
  first: Reading,
  later: [Event],
  capacity: Capacity,
  window: WindowLength,
) -> History fails Refusal | RestoreError {
  claim if succeeds and result.tracker.forecast() is :clears_in(_) {
    every each in result.earlier {
      if each.at >= result.tracker.window_start().at { outpaced(each, result.tracker.latest) }
    }
  }

  // Nothing else makes it say that the queue has only just turned.
  claim if succeeds and result.tracker.forecast() is :just_turned {
    start = result.tracker.window_start()
    not outpaced(start, result.tracker.latest) or any each in result.earlier {
      each.at >= start.at and not outpaced(each, result.tracker.latest)
    }
  }

  var tracker = Tracker.new(first, capacity, window), earlier = List<Reading>()
  for event in later {
    invariant tracker.lows_agree_with(earlier)

    before = tracker.latest
    apply(edit tracker, event)
    if tracker.latest.at > before.at { earlier.push(before) }
  }

  History { tracker, earlier }
}

// A time is only held back from a draining queue if one of the two is too long for a Duration.
// As a claim on `Tracker.forecast`, this makes `stet check` warn about the demo's call of it.
pub proof fn barely_draining_is_too_slow(tracker: Tracker) {
  claim if tracker.forecast() is :barely_draining and tracker.previous is some(previous) {
    is_too_slow(tracker.window_start(), tracker.latest) or is_too_slow(previous, tracker.latest)
  }
}

// ## Summaries

// A summary never hides an old item, or makes one up. `ages` has the true age of each queue's
// oldest item, which by `ages_are_true` is within its tracker's bounds, and `oldest` is the queue
// whose item is really the oldest of all. That needn't be the one that the summary names.
pub proof fn summary_age_is_true(trackers: [Tracker], ages: [Duration], oldest: Int) {
  require ages.size == trackers.size, 0 <= oldest < trackers.size, trackers[oldest].backlog() > 0
  require every position, tracker in trackers {
    if tracker.oldest_age() is some(bounds) {
      holds(bounds, ages[position]) and ages[position] <= ages[oldest]
    }
  }

  claim summarize(trackers).oldest_age is some(bounds) and holds(bounds, ages[oldest])
}

// A summary's range is no wider than the widest of its trackers', and only lacks an upper end if
// one of theirs does.
pub proof fn summary_is_narrow(trackers: [Tracker], width: Int) {
  spec summary = summarize(trackers)
  claim if summary.oldest_age is some(bounds) and not is_within(bounds, width) {
    any tracker in trackers {
      tracker.oldest_age() is some(own) and not is_within(own, width)
    }
  }

  claim if summary.oldest_age is some(bounds) and bounds.at_most is none {
    any tracker in trackers { tracker.oldest_age() is some(own) and own.at_most is none }
  }
}

pub proof fn one_tracker_is_its_own_summary(tracker: Tracker) {
  claim summarize([tracker]).backlog == tracker.backlog()
  claim summarize([tracker]).oldest_age == tracker.oldest_age()
}

pub proof fn an_empty_queue_changes_no_summary(
  trackers: [Tracker],
  longer: [Tracker],
  empty: Tracker,
) {
  require empty.backlog() == 0, identical(longer, trackers + [empty])
  claim summarize(longer) == summarize(trackers)
}
