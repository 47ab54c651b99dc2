// Runs a month of readings, one a second, through a tracker with the default options. The consumer
// is down for one day in every five, so the tracker is full and thinning for much of the time.
import backlog { Reading, Tracker }

const day = 86_400
const rate = 1_000_000  // Each second's items all arrive half a second before its reading.

type Wrong { second: Int, what: Text }

Wrong is Shown {
  fn text(self) -> Text { "{@what} at second {@second}" }
}

fn main() {
  var totals = Reading { at: Moment.epoch(), arrivals: 0, departures: 0 }
  var tracker = Tracker.new(totals), widest = 0s
  for second in 1..=30 * day {
    served = if second / day % 5 == 0 { 0 } else { rate * 3 / 2 }
    totals.at += 1s
    totals.arrivals += rate
    totals.departures = min(totals.departures + served, totals.arrivals)
    tracker.record(totals)
    if tracker.checkpoint_count() > 256 { fail Wrong { second, what: "too many checkpoints" } }

    age = tracker.oldest_age() else continue
    arrived = Moment.from_seconds(totals.departures / rate) + 500ms
    if not age.contains(totals.at - arrived) { fail Wrong { second, what: "a false age" } }
    most = age.at_most else fail Wrong { second, what: "no upper bound" }
    widest = max(widest, most - age.at_least)
    if widest > 24h / 127 { fail Wrong { second, what: "too wide a range" } }
  }

  Console.print("the widest range was {widest}")
}
