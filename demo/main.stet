// A program that uses the package. A consumer keeps up for an hour, is down for two, and then
// catches up. The tracker gets a reading every ten seconds, and may keep only 32 checkpoints.
import backlog { Bounds, Forecast, Reading, Tracker }

const arrivals_per_second = 100

fn capacity_per_second(second: Int) -> Int {
  if 3600 < second <= 3 * 3600 { 0 } else { 200 }
}

fn main() {
  var totals = Reading { at: Moment.epoch(), arrivals: 0, departures: 0 }
  var tracker = Tracker.new(totals, capacity: 32)
  print_row(["time", "backlog", "true age", "oldest age", "typical wait", "forecast"])

  for second in 1..=5 * 3600 + 1800 {
    totals.at += 1s
    totals.arrivals += arrivals_per_second
    totals.departures = min(totals.departures + capacity_per_second(second), totals.arrivals)
    if second % 10 == 0 { tracker.record(totals) }
    if second % 1800 == 0 { report(tracker) }
  }
}

fn report(tracker: Tracker) {
  // Only the demo can work this out, because it knows that items arrive at a steady rate.
  true_age = tracker.backlog() * 1s / arrivals_per_second
  print_row([
    clock(tracker.latest.at - Moment.epoch()),
    tracker.backlog().with_commas(),
    if tracker.backlog() > 0 { clock(true_age) } else { "-" },
    describe_bounds(tracker.oldest_age()),
    describe_bounds(tracker.typical_wait()),
    describe_forecast(tracker.forecast()),
  ])
}

fn describe_bounds(answer: Bounds?) -> Text {
  bounds = answer else return "-"
  most = bounds.at_most else return "{clock(bounds.at_least)} or more"
  "{clock(bounds.at_least)} to {clock(most.round_up(1s))}"
}

fn describe_forecast(forecast: Forecast) -> Text {
  :clears_in(clearing) = forecast else return "{forecast}"
  "clears in {clock(clearing.soonest)} to {clock(clearing.latest.round_up(1s))}"
}

fn clock(time: Duration) -> Text {
  seconds = time.seconds()
  "{seconds / 3600}:{(seconds / 60 % 60).zero_pad(2)}:{(seconds % 60).zero_pad(2)}"
}

fn print_row(cells: [Text]) {
  var line = ""
  for column, width in [9, 9, 10, 20, 20, 0] { line.add(cells[column].pad_end(width)) }
  Console.print(line)
}
