// What `restore` makes of bytes that this release's `save` didn't write.
import backlog { Reading, Tracker }
import bytes { Bytes, Tree }
import codec
import crc
import random
import ./helpers { at_least, between, draining_save, reading, tracker_of }
import ./queue { SmallCapacity, Step, long_run }
import ./runs { Run, short_window }

// The draining queue's save, as the first release that could save wrote it. It has to open for
// good.
const version_one = [
  "424b4c470182df30cd7b466f72646572738536037311af162c9f91a583bd07ad4295b71958021b80c3c901194c04",
  "83bd07ad4295b7192c011b002d310119e80382c5b55fe11b002d3101a3031a116746c57919bc028399390ccb45e4",
  "1c00d6117e031b005ed0b219580283bd07ad4295b7001a80969819840319bc028399390ccb45e41c001a7118021b",
  "005ed0b2192c0183bd07ad4295b7192c011b002d310119e80319f4018399390ccb45e400000083bd07ad4295b719",
  "58021b80c3c901194c04a402ad4295b700001a8096981984031b002d310119e8031b80c3c901194c0419000163b3",
  "f37e",
]

fn from_hex(lines: [Str]) -> List<u8> { codec.from_hex(lines.join("")) else panic("it isn't hex") }

test "a save of version 1 opens" {
  expect Tracker.restore(from_hex(version_one), "orders").save("orders") == draining_save()
}

// The save of (0, 5, 0), (10, 5, 2), as that release wrote it, with none for `at_most`.
const with_none = [
  "424b4c470182df30cd7b466f72646572738536037311af162c9f91a583bd07ad4295b7021a8096980583bd07ad42",
  "95b700000582c5b55fe11b00a3e111a1031a116746c579058399390ccb45e4e0000283bd07ad4295b7000005a202",
  "ad4295b700051a8096980519000128ec5a02",
]

// The same, from a program that leaves `at_most` out.
const with_field_left_out = [
  "424b4c470182df30cd7b466f72646572738536037311af162c9f91a583bd07ad4295b7021a8096980583bd07ad42",
  "95b700000582c5b55fe11b00a3e111a1031a116746c57905820ccb45e4000283bd07ad4295b7000005a202ad4295",
  "b700051a80969805190001ddf52d43",
]

test "a sum of waits with no upper end opens with none, whether that's written or left out" {
  restored = Tracker.restore(from_hex(each(with_none, with_field_left_out)), "orders")
  expect restored.backlog() == 3
  expect restored.oldest_age() == at_least(10s)
  expect restored.typical_wait() == at_least(0s)

  expect tracker_of([reading(0, 5, 0), reading(10, 5, 2)]).save("orders") == from_hex(with_none)
  expect restored.save("orders") == from_hex(with_none)
}

test "a save that's cut short or lengthened is unreadable" {
  name = each("orders", "other")
  saved = draining_save()
  for size in 0..saved.size {
    expect Tracker.restore(saved[..size], name) fails :unreadable
  }

  for byte in 0..256 {
    expect Tracker.restore(saved + [u8(byte)], name) fails :unreadable
  }
}

test "a save with any one byte changed is unreadable" {
  name = each("orders", "other")
  saved = draining_save()
  for at in 0..saved.size {
    for flip in 1..256 {
      var damaged = copy saved
      damaged[at] ^= u8(flip)
      expect Tracker.restore(damaged, name) fails :unreadable
    }
  }
}

// The format as README.md gives it, with none of a tracker's rules.
data RawSave is Bytes { name: Text, tracker: RawTracker }

data RawTracker {
  latest: Reading,
  previous: Reading?,
  capacity: Int,
  curve: List<RawPoint>,
  window: RawWindow,
}

data RawPoint { at: Moment, arrivals: Int }
data RawWindow { length: Duration, marks: List<RawMark> }
data RawMark { reading: Reading, waits_since: RawWaits, lowest_backlog: Int }
data RawWaits { count: Int, at_least: i128, at_most: i128? }

fn point(second: Int, arrivals: Int) -> RawPoint {
  RawPoint { at: Moment.from_seconds(second), arrivals }
}

fn raw_draining() -> RawTracker {
  marks: List<RawMark> = [
    RawMark {
      reading: reading(10, 900, 0),
      waits_since: RawWaits { count: 600, at_least: 3_000_000_000, at_most: 15_000_000_000 },
      lowest_backlog: 700,
    },
    RawMark {
      reading: reading(20, 1000, 300),
      waits_since: RawWaits { count: 300, at_least: 3_000_000_000, at_most: 9_000_000_000 },
      lowest_backlog: 700,
    },
    RawMark {
      reading: reading(30, 1100, 600),
      waits_since: RawWaits { count: 0, at_least: 0, at_most: 0 },
      lowest_backlog: 500,
    },
  ]

  RawTracker {
    latest: reading(30, 1100, 600),
    previous: reading(20, 1000, 300),
    capacity: 256,
    curve: [point(0, 0), point(10, 900), point(20, 1000), point(30, 1100)],
    window: RawWindow { length: 20s, marks },
  }
}

fn with_checksum(front: [u8]) -> List<u8> { concat([front, crc.crc32(0, front).le_bytes()]) }

fn forged(tracker: RawTracker, version: u8 = 1) -> List<u8> {
  with_checksum(concat(["BKLG", [version], bytes.encode(RawSave { name: "orders", tracker })]))
}

expect forged(raw_draining()) == draining_save()

test "an unknown version is unreadable" {
  saved = forged(raw_draining(), version: each(0, 2, 255))
  expect Tracker.restore(saved, "orders") fails :unreadable
}

test "a save that breaks a tracker's rules is unreadable, whatever its checksum" {
  var raw = raw_draining()
  match each(0..24) {
    0 => raw.latest.departures = 1101
    1 => raw.capacity = 3
    2 => raw = RawTracker { ..raw, capacity: 2, curve: [point(0, 0), point(30, 1100)] }
    3 => raw.curve.clear()
    4 => raw.curve[0].arrivals = -1
    5 => raw.curve[1].arrivals = 600
    6 => raw.curve[2].arrivals = 899
    7 => raw.curve[2].at = Moment.from_seconds(9)
    8 => raw.curve[3].arrivals = 1101
    9 => raw.previous = none
    10 => raw.previous = raw.latest
    11 => raw.previous = reading(20, 1101, 300)
    12 => raw.previous = reading(9, 1000, 300)
    13 => raw.window.length = 0s
    14 => raw.window.length = 10s
    15 => raw.window.length = 81s
    16 => raw.window.marks.clear()
    17 => raw.window.marks.truncate(2)
    18 => raw.window.marks[1].reading.arrivals = 1101
    19 => raw.window.marks[1].lowest_backlog = each(-1, 701)
    20 => raw.window.marks[0].lowest_backlog = 701
    21 => raw.window.marks[0].waits_since.count = 599
    22 => raw.window.marks[0].waits_since.at_least = each(-1, 15_000_000_001)
    else => raw.window.marks[0].waits_since.at_most = i128.max_value()
  }

  expect Tracker.restore(forged(raw), each("orders", "other")) fails :unreadable
  expect Tracker.restore(forged(raw), "orders", capacity: 256, window: 1h) fails :unreadable
}

test "a count that's far beyond the bytes is refused without making room for it" {
  // These bytes begin a text, a list, a record and a list of records, with a count of 5 or 8 bytes.
  kind = u8(each(64, 96, 128, 160))
  count: List<u8> = each([kind + 28, 0, 0, 0, 0, 255], [kind + 31, 0, 0, 0, 0, 0, 0, 0, 127])
  saved = draining_save()
  for at in 5..saved.size - 4 {
    front = concat([saved[..at], count, saved[at + 1..saved.size - 4]])
    expect Tracker.restore(with_checksum(front), "orders") fails :unreadable
  }
}

test "a forgery that opens is a tracker that works" {
  saved = draining_save()
  var opened = 0
  for at in 0..saved.size - 4 {
    for flip in 1..256 {
      var front = copy saved[..saved.size - 4]
      front[at] ^= u8(flip)
      var tracker = Tracker.restore(with_checksum(front), "orders") catch _ { continue }
      opened += 1
      for next in [tracker.latest, reading(40, 1200, 1000), reading(50, Int.max_value(), 1200)] {
        tracker.record(next)
        for answer in [tracker.oldest_age(), tracker.typical_wait()] {
          expect answer is some(bounds)
            and bounds.at_least >= 0s
            and bounds.contains(bounds.at_least)
        }

        _ = tracker.forecast()
      }
    }
  }

  expect opened > 0
}

// Writes a value's first byte, and its number if that doesn't fit in there.
fn head(kind: u8, number: Int) -> List<u8> {
  if number < 24 { return [kind + u8(number)] }
  var digits = copy u64(number).le_bytes()[..]
  while digits.last() == 0 { _ = digits.pop() }
  concat([[kind + 23 + u8(digits.size)], digits])
}

// Writes a value as another program might, with only the fields whose names pass a test.
fn written(value: Tree, keeps: fn(u16) -> Bool) -> List<u8> {
  match value {
    :absent => [224]
    :int(number) => head(0, number)
    :raw(text) => head(64, text.size) + text
    :list(items) => head(96, items.size) + items.flat_map(item => written(item, keeps))
    :record(fields) => {
      kept = fields.filter(field => keeps(field.0))
      head(128, kept.size)
        + kept.flat_map(field => copy field.0.le_bytes()[..])
        + kept.flat_map(field => written(field.1, keeps))
    }
    else => panic("a save has no such value")
  }
}

fn rewritten(saved: [u8], keeps: fn(u16) -> Bool) -> List<u8> {
  save = Tree.read(saved[5..saved.size - 4]) else panic("it isn't in the binary format")
  with_checksum(concat([saved[..5], written(save, keeps)]))
}

expect Tracker.restore(rewritten(draining_save(), _ => true), "orders").save("orders")
  == draining_save()

// Returns the draining queue's save without any of the fields that have this name.
fn draining_save_without(name: Str) -> List<u8> {
  rewritten(draining_save(), field => field != bytes.number_of_name(name))
}

test "a sum of waits that leaves out one of its bounds keeps the other" {
  expect Tracker.restore(draining_save_without("at_most"), "orders").typical_wait() == at_least(5s)
  expect Tracker.restore(draining_save_without("at_least"), "orders").typical_wait()
    == between(0s, 25s)
}

test "a save can only leave out `previous` if it's none, and `count` if it's 0" {
  name = each("previous", "count")
  expect Tracker.restore(draining_save_without(name), "orders") fails :unreadable

  fresh = Tracker.new(reading(0, 5, 0)).save("orders")
  saved = rewritten(fresh, field => field != bytes.number_of_name(name))
  expect Tracker.restore(saved, "orders").save("orders") == fresh
}

test "a save that leaves out any other field is unreadable" {
  of_save = "name tracker latest capacity curve window length marks"
  of_marks = "reading at arrivals departures lowest_backlog waits_since"
  for name in "{of_save} {of_marks}".words() {
    expect Tracker.restore(draining_save_without(name), "orders") fails :unreadable
  }
}

test "whichever fields a true save leaves out, it opens with true bounds or is unreadable" (
  seed: Int,
  capacity: SmallCapacity,
  window: u8,
) {
  before: List<Step> = [:arrive(seed.floor_mod(10)), :wait(9)]
  var run = Run.new(long_run(seed), capacity, short_window(window), before), rng = random.new(seed)
  while run.read_next() {
    // The run carries on from each save that opens, since a loss may only show in a later answer.
    saved = rewritten(run.tracker.save("orders"), _ => rng.below(50) > 0)
    run.tracker = Tracker.restore(saved, "orders") catch :unreadable { copy run.tracker }
    expect run.tracker.latest == run.queue.reading()
    run.expect_true_ages()
    run.expect_true_wait()
  }
}
