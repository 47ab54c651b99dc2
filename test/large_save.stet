// Saves a tracker that has a million checkpoints, and restores it as it was and with only 256.
// Work that grew with the square of their number would take a quarter of an hour.
import backlog { Reading, Tracker }

const checkpoints = 1_000_000

type Wrong { what: Text }

Wrong is Shown {
  fn text(self) -> Text { @what }
}

fn main() {
  var totals = Reading { at: Moment.epoch(), arrivals: 0, departures: 0 }
  var tracker = Tracker.new(totals, capacity: checkpoints)
  for index in 1..checkpoints {
    totals.at += 1s + index * index % 9973 * 1us  // Uneven gaps leave few ties between the costs.
    totals.arrivals += 1
    tracker.record(totals)
  }

  saved = tracker.save("")
  if saved.size > 4000 + 64 * checkpoints { fail Wrong { what: "too many bytes" } }
  if Tracker.restore(saved, "").save("") != saved { fail Wrong { what: "a different save" } }

  small = Tracker.restore(saved, "", capacity: 256)
  if small.checkpoint_count() != 256 { fail Wrong { what: "the wrong number of checkpoints" } }
  if small.oldest_age() != tracker.oldest_age() { fail Wrong { what: "a different oldest age" } }
  Console.print("{checkpoints} checkpoints took {saved.size} bytes")
}
