// Saves whose checksum is right, but whose contents no tracker wrote.
import backlog { Reading, Tracker }
import bytes { Bytes }
import ./format { Kind, body_of, head, save_of, with_checksum, without_checksum }
import ./helpers { draining_save, reading }

// A save's records as README.md gives them, with none of a tracker's rules.
data RawSave is Bytes { name: Text, tracker: RawTracker }

data RawTracker {
  latest: Reading,
  previous: Reading?,
  capacity: Int,
  curve: List<RawPoint>,
  window: RawWindow,
}

data RawPoint { at: Moment, arrivals: Int }
data RawWindow { length: Duration, marks: List<RawMark> }
data RawMark { reading: Reading, waits_since: RawWaits, lowest_backlog: Int }
data RawWaits { count: Int, at_least: i128, at_most: i128? }

fn point(second: Int, arrivals: Int) -> RawPoint {
  RawPoint { at: Moment.from_seconds(second), arrivals }
}

fn raw_draining() -> RawTracker {
  marks: List<RawMark> = [
    RawMark {
      reading: reading(10, 900, 0),
      waits_since: RawWaits { count: 600, at_least: 3_000_000_000, at_most: 15_000_000_000 },
      lowest_backlog: 700,
    },
    RawMark {
      reading: reading(20, 1000, 300),
      waits_since: RawWaits { count: 300, at_least: 3_000_000_000, at_most: 9_000_000_000 },
      lowest_backlog: 700,
    },
    RawMark {
      reading: reading(30, 1100, 600),
      waits_since: RawWaits { count: 0, at_least: 0, at_most: 0 },
      lowest_backlog: 500,
    },
  ]

  RawTracker {
    latest: reading(30, 1100, 600),
    previous: reading(20, 1000, 300),
    capacity: 256,
    curve: [point(0, 0), point(10, 900), point(20, 1000), point(30, 1100)],
    window: RawWindow { length: 20s, marks },
  }
}

fn forged(tracker: RawTracker, version: u8 = 1) -> List<u8> {
  save_of(bytes.encode(RawSave { name: "orders", tracker }), version)
}

expect forged(raw_draining()) == draining_save()

test "an unknown version is unreadable" {
  saved = forged(raw_draining(), version: each(0, 2, 255))
  expect Tracker.restore(saved, "orders") fails :unreadable
}

test "a save that breaks a tracker's rules is unreadable, whatever its checksum" {
  var raw = raw_draining()
  match each(0..24) {
    0 => raw.latest.departures = 1101
    1 => raw.capacity = 3
    2 => raw = RawTracker { ..raw, capacity: 2, curve: [point(0, 0), point(30, 1100)] }
    3 => raw.curve.clear()
    4 => raw.curve[0].arrivals = -1
    5 => raw.curve[1].arrivals = 600
    6 => raw.curve[2].arrivals = 899
    7 => raw.curve[2].at = Moment.from_seconds(9)
    8 => raw.curve[3].arrivals = 1101
    9 => raw.previous = none
    10 => raw.previous = raw.latest
    11 => raw.previous = reading(20, 1101, 300)
    12 => raw.previous = reading(9, 1000, 300)
    13 => raw.window.length = 0s
    14 => raw.window.length = 10s
    15 => raw.window.length = 81s
    16 => raw.window.marks.clear()
    17 => raw.window.marks.truncate(2)
    18 => raw.window.marks[1].reading.arrivals = 1101
    19 => raw.window.marks[1].lowest_backlog = each(-1, 701)
    20 => raw.window.marks[0].lowest_backlog = 701
    21 => raw.window.marks[0].waits_since.count = 599
    22 => raw.window.marks[0].waits_since.at_least = each(-1, 15_000_000_001)
    else => raw.window.marks[0].waits_since.at_most = i128.max_value()
  }

  expect Tracker.restore(forged(raw), each("orders", "other")) fails :unreadable
  expect Tracker.restore(forged(raw), "orders", capacity: 256, window: 1h) fails :unreadable
}

test "a count that's far beyond the bytes is refused without making room for it" {
  // These counts take 5 and 8 bytes to write.
  huge = head(each(Kind.text, :list, :record, :list_of_records), each(255 << 32, 127 << 56))
  body = body_of(draining_save())
  for at in 0..body.size {
    saved = save_of(concat([body[..at], huge, body[at + 1..]]))
    expect Tracker.restore(saved, "orders") fails :unreadable
  }
}

test "a forgery that opens is a tracker that works" {
  original = without_checksum(draining_save())
  var opened = 0
  for at in 0..original.size {
    for flip in 1..256 {
      var front = copy original
      front[at] ^= u8(flip)
      var tracker = Tracker.restore(with_checksum(front), "orders") catch _ { continue }
      opened += 1
      for next in [tracker.latest, reading(40, 1200, 1000), reading(50, Int.max_value(), 1200)] {
        tracker.record(next)
        for answer in [tracker.oldest_age(), tracker.typical_wait()] {
          expect answer is some(bounds)
            and bounds.at_least >= 0s
            and bounds.contains(bounds.at_least)
        }

        _ = tracker.forecast()
      }
    }
  }

  expect opened > 0
}
