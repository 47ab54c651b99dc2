// Saves whose checksum is right, but whose contents no tracker wrote.
import backlog { Reading, Tracker }
import bytes { Bytes }
import ./format { Kind, body_of, head, save_of, with_checksum, without_checksum }
import ./helpers { draining_save, reading }

// A save's records as README.md gives them, with none of a tracker's rules.
data RawSave is Bytes { name: Text, tracker: RawTracker }

data RawTracker {
  latest: Reading,
  previous: Reading?,
  capacity: Int,
  curve: List<RawPoint>,
  window: RawWindow,
}

data RawPoint { at: Moment, arrivals: Int }
data RawWindow { length: Duration, marks: List<RawMark> }
data RawMark { reading: Reading, waits_since: RawWaits, lowest_backlog: Int }
data RawWaits { count: Int, at_least: i128, at_most: i128? }

fn point(second: Int, arrivals: Int) -> RawPoint {
  RawPoint { at: Moment.from_seconds(second), arrivals }
}

fn raw_draining() -> RawTracker {
  marks: List<RawMark> = [
    RawMark {
      reading: reading(10, 900, 0),
      waits_since: RawWaits { count: 600, at_least: 3_000_000_000, at_most: 15_000_000_000 },
      lowest_backlog: 700,
    },
    RawMark {
      reading: reading(20, 1000, 300),
      waits_since: RawWaits { count: 300, at_least: 3_000_000_000, at_most: 9_000_000_000 },
      lowest_backlog: 700,
    },
    RawMark {
      reading: reading(30, 1100, 600),
      waits_since: RawWaits { count: 0, at_least: 0, at_most: 0 },
      lowest_backlog: 500,
    },
  ]

  RawTracker {
    latest: reading(30, 1100, 600),
    previous: reading(20, 1000, 300),
    capacity: 256,
    curve: [point(0, 0), point(10, 900), point(20, 1000), point(30, 1100)],
    window: RawWindow { length: 20s, marks },
  }
}

fn forged(tracker: RawTracker, version: u8 = 1) -> List<u8> {
  save_of(bytes.encode(RawSave { name: "orders", tracker }), version)
}

expect forged(raw_draining()) == draining_save()

test "an unknown version is unreadable" {
  saved = forged(raw_draining(), version: each(0, 2, 255))
  expect Tracker.restore(saved, "orders") fails :unreadable
}

// Ways to break the claims under the types Tracker, Curve, Window and Waits.
type Breach =
  | negative_backlog
  | more_checkpoints_than_capacity
  | capacity_under_three
  | no_checkpoints
  | checkpoint_total_negative
  | checkpoint_kept_after_its_items_left
  | checkpoint_total_falls
  | checkpoint_time_goes_back
  | newest_checkpoint_is_not_latest
  | no_previous_though_time_has_passed
  | previous_is_not_earlier
  | previous_total_above_latest
  | previous_before_window_start
  | window_has_no_length
  | window_has_not_moved_on
  | marks_too_close
  | no_marks
  | new_mark_overdue
  | mark_total_above_latest
  | low_point_negative
  | low_point_above_own_backlog
  | low_point_above_previous_backlog
  | wait_count_is_not_departures
  | waits_negative
  | waits_lower_end_above_upper
  | waits_longer_than_possible

fn RawTracker.apply(edit self, breach: Breach) {
  match breach {
    :negative_backlog => @latest.departures = 1101
    :more_checkpoints_than_capacity => @capacity = 3
    :capacity_under_three => {
      @capacity = 2
      @curve = [point(0, 0), point(30, 1100)]
    }
    :no_checkpoints => @curve.clear()
    :checkpoint_total_negative => @curve[0].arrivals = -1
    :checkpoint_kept_after_its_items_left => @curve[1].arrivals = 600
    :checkpoint_total_falls => @curve[2].arrivals = 899
    :checkpoint_time_goes_back => @curve[2].at = Moment.from_seconds(9)
    :newest_checkpoint_is_not_latest => @curve[3].arrivals = 1101
    :no_previous_though_time_has_passed => @previous = none
    :previous_is_not_earlier => @previous = @latest
    :previous_total_above_latest => @previous = reading(20, 1101, 300)
    :previous_before_window_start => @previous = reading(9, 1000, 300)
    :window_has_no_length => @window.length = 0s
    :window_has_not_moved_on => @window.length = 10s
    :marks_too_close => @window.length = 81s
    :no_marks => @window.marks.clear()
    :new_mark_overdue => @window.marks.truncate(2)
    :mark_total_above_latest => @window.marks[1].reading.arrivals = 1101
    :low_point_negative => @window.marks[1].lowest_backlog = -1
    :low_point_above_own_backlog => @window.marks[1].lowest_backlog = 701
    :low_point_above_previous_backlog => @window.marks[0].lowest_backlog = 701
    :wait_count_is_not_departures => @window.marks[0].waits_since.count = 599
    :waits_negative => @window.marks[0].waits_since.at_least = -1
    :waits_lower_end_above_upper => @window.marks[0].waits_since.at_least = 15_000_000_001
    :waits_longer_than_possible => @window.marks[0].waits_since.at_most = i128.max_value()
  }
}

test "a save that breaks a tracker's rules is unreadable, whatever its checksum" {
  var raw = raw_draining()
  raw.apply(each(Breach.all))
  expect Tracker.restore(forged(raw), each("orders", "other")) fails :unreadable
  expect Tracker.restore(forged(raw), "orders", capacity: 256, window: 1h) fails :unreadable
}

test "a count that's far beyond the bytes is refused without making room for it" {
  // These counts take 5 and 8 bytes to write.
  huge = head(each(Kind.text, :list, :record, :list_of_records), each(255 << 32, 127 << 56))
  body = body_of(draining_save())
  for at in 0..body.size {
    saved = save_of(concat([body[..at], huge, body[at + 1..]]))
    expect Tracker.restore(saved, "orders") fails :unreadable
  }
}

test "a forgery that opens is a tracker that works" {
  original = without_checksum(draining_save())
  var opened = 0
  for at in 0..original.size {
    for flip in 1..256 {
      var front = copy original
      front[at] ^= u8(flip)
      var tracker = Tracker.restore(with_checksum(front), "orders") catch _ { continue }
      opened += 1
      for next in [tracker.latest, reading(40, 1200, 1000), reading(50, Int.max_value(), 1200)] {
        tracker.record(next)
        for answer in [tracker.oldest_age(), tracker.typical_wait()] {
          expect answer is some(bounds)
            and bounds.at_least >= 0s
            and bounds.contains(bounds.at_least)
        }

        _ = tracker.forecast()
      }
    }
  }

  expect opened > 0
}
