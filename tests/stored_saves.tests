// Saves that an earlier release or another program wrote. They have to open for good.
import backlog { Tracker }
import codec
import ./helpers { at_least, draining_save, reading, tracker_of }

fn from_hex(lines: [Str]) -> List<u8> { codec.from_hex(lines.join("")) else panic("it isn't hex") }

// The draining queue's save, as the first release that could save wrote it.
const version_one = [
  "424b4c470182df30cd7b466f72646572738536037311af162c9f91a583bd07ad4295b71958021b80c3c901194c04",
  "83bd07ad4295b7192c011b002d310119e80382c5b55fe11b002d3101a3031a116746c57919bc028399390ccb45e4",
  "1c00d6117e031b005ed0b219580283bd07ad4295b7001a80969819840319bc028399390ccb45e41c001a7118021b",
  "005ed0b2192c0183bd07ad4295b7192c011b002d310119e80319f4018399390ccb45e400000083bd07ad4295b719",
  "58021b80c3c901194c04a402ad4295b700001a8096981984031b002d310119e8031b80c3c901194c0419000163b3",
  "f37e",
]

// The save of (0, 5, 0), (10, 5, 2), as that release wrote it, with none for `at_most`.
const with_none = [
  "424b4c470182df30cd7b466f72646572738536037311af162c9f91a583bd07ad4295b7021a8096980583bd07ad42",
  "95b700000582c5b55fe11b00a3e111a1031a116746c579058399390ccb45e4e0000283bd07ad4295b7000005a202",
  "ad4295b700051a8096980519000128ec5a02",
]

// The same, from a program that leaves `at_most` out.
const with_field_left_out = [
  "424b4c470182df30cd7b466f72646572738536037311af162c9f91a583bd07ad4295b7021a8096980583bd07ad42",
  "95b700000582c5b55fe11b00a3e111a1031a116746c57905820ccb45e4000283bd07ad4295b7000005a202ad4295",
  "b700051a80969805190001ddf52d43",
]

test "a save of version 1 opens" {
  expect Tracker.restore(from_hex(version_one), "orders").save("orders") == draining_save()
}

test "a sum of waits with no upper end opens with none, whether that's written or left out" {
  restored = Tracker.restore(from_hex(each(with_none, with_field_left_out)), "orders")
  expect restored.backlog() == 3
  expect restored.oldest_age() == at_least(10s)
  expect restored.typical_wait() == at_least(0s)

  expect tracker_of([reading(0, 5, 0), reading(10, 5, 2)]).save("orders") == from_hex(with_none)
  expect restored.save("orders") == from_hex(with_none)
}
