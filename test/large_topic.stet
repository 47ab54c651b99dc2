// Summarizes a million queues, each with the largest backlog that a tracker can have.
import backlog { Reading, Tracker, summarize }

const queues = 1_000_000

type Wrong { line: Text }

Wrong is Shown {
  fn text(self) -> Text { "the summary is \"{@line}\"" }
}

fn main() {
  start = Moment.epoch()
  var trackers = List<Tracker>()
  for position in 0..queues {
    full = Reading { at: start + 1s, arrivals: Int.max_value(), departures: 0 }
    var tracker = Tracker.new(Reading { at: start, arrivals: 0, departures: 0 })
    tracker.record(full)
    tracker.record(Reading { ..full, at: full.at + position % 50 * 1s })
    trackers.push(tracker)
  }

  line = "{summarize(trackers)}"
  if line != "9223372036854775807000000 waiting, oldest 49s to 50s, queue 49 furthest behind" {
    fail Wrong { line }
  }

  Console.print(line)
}
