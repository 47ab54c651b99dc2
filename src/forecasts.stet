// When the backlog will clear, if it goes on falling as it has been.
import ./readings { Reading, backlog_at, is_possible }

// The most microseconds that a Duration holds. `longest_wait` in waits.stet is the same number, but
// is kept apart, since it's one of the rules that saves are tested against.
const longest_duration = 1 << 60

pub type Forecast =
  | empty
  | too_early  // No time has passed since the window's start, so there's no pace to go by.
  | not_draining
  | just_turned      // It has fallen since the previous reading, but not below the window's low.
  | barely_draining  // It would take longer than a Duration can hold, which is some 36,000 years.
  | clears_in(Clearing)

// The time that's left at the faster and at the slower of two paces. Unlike Bounds, it promises
// nothing, since the pace may change.
pub data Clearing { soonest: Duration, latest: Duration }

pub Forecast is Shown {
  fn text(self) -> Text {
    match self {
      :empty => "empty"
      :too_early => "too early to tell"
      :not_draining => "not draining"
      :just_turned => "just turned"
      :barely_draining => "barely draining"
      :clears_in(clearing) => "clears in {clearing.soonest} to {clearing.latest}"
    }
  }
}

// Goes by the pace since `start` and the pace since `previous`. A backlog that grows in a sawtooth
// often dips below both of those, so it also has to be below `lowest`, the window's low point.
pub fn forecast(start: Reading, previous: Reading, now: Reading, lowest: Int) -> Forecast {
  proved require is_possible(start) and is_possible(previous) and is_possible(now)
  proved require start.at < now.at and previous.at < now.at and now.departures < now.arrivals
  proved require lowest <= backlog_at(start)

  if backlog_at(now) >= backlog_at(previous) { return :not_draining }
  if backlog_at(now) >= lowest { return :just_turned }

  by_window = time_to_clear(start, now) else return :barely_draining
  by_last_step = time_to_clear(previous, now) else return :barely_draining
  :clears_in(Clearing {
    soonest: min(by_window, by_last_step),
    latest: max(by_window, by_last_step),
  })
}

// Returns how long the backlog will last at its pace since `earlier`, rounded up, or none if that's
// too long for a Duration.
fn time_to_clear(earlier: Reading, now: Reading) -> Duration? {
  proved require is_possible(earlier) and is_possible(now) and outpaced(earlier, now)
  proved require earlier.at < now.at
  claim (result is none) == is_too_slow(earlier, now)
  claim if result is some(time) { clears_at(earlier, now, time) }

  drained = backlog_at(earlier) - backlog_at(now)
  micros = try (now.at - earlier.at).micros().mul_div(backlog_at(now), drained, :ceiling)
  prove is_gone_after(earlier, now, micros) and not is_gone_after(earlier, now, micros - 1)
  prove if micros > longest_duration { longest_duration * drained <= (micros - 1) * drained }
  Duration.checked_from_micros(micros)
}

// Whether more items left than arrived between two readings.
pub spec fn outpaced(earlier: Reading, later: Reading) -> Bool {
  later.departures - earlier.departures > later.arrivals - earlier.arrivals
}

// Whether, at its pace since `earlier`, the backlog is gone after `time`, and not a microsecond
// sooner.
pub spec fn clears_at(earlier: Reading, now: Reading, time: Duration) -> Bool {
  is_gone_after(earlier, now, time.micros()) and not is_gone_after(earlier, now, time.micros() - 1)
}

// Whether, at that pace, the backlog outlasts the longest Duration.
pub spec fn is_too_slow(earlier: Reading, now: Reading) -> Bool {
  not is_gone_after(earlier, now, longest_duration)
}

spec fn is_gone_after(earlier: Reading, now: Reading, micros: Int) -> Bool {
  net = (now.departures - earlier.departures) - (now.arrivals - earlier.arrivals)
  (now.arrivals - now.departures) * (now.at.micros() - earlier.at.micros()) <= micros * net
}
