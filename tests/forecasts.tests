import backlog { Forecast, Reading }
import ./helpers { clears_in, reading, tracker_of }
import ./queue { long_run }
import ./runs { Run, short_window }

fn forecast_after(history: [Reading], window: Duration = 5m) -> Forecast {
  tracker_of(history, window: window).forecast()
}

test "a steady drain gives one time, which allows for arrivals" {
  history = [reading(0, 1000, 0), reading(10, 1050, 150), reading(20, 1100, 300)]
  expect forecast_after(history) == clears_in(80s, 80s)
}

test "a change of pace gives a range" {
  slowing = [reading(0, 1000, 0), reading(10, 1000, 300), reading(20, 1000, 400)]
  expect forecast_after(slowing) == clears_in(30s, 60s)
  speeding = [reading(0, 1000, 0), reading(10, 1000, 100), reading(20, 1000, 400)]
  expect forecast_after(speeding) == clears_in(20s, 30s)
}

test "an empty queue needs no forecast, and one moment gives none" {
  expect forecast_after([reading(0, 5, 5)]) == :empty
  expect forecast_after([reading(0, 5, 0)]) == :too_early
  expect forecast_after([reading(0, 5, 0), reading(0, 5, 3)]) == :too_early
}

test "a backlog that grows or holds level isn't draining" {
  expect forecast_after([reading(0, 10, 0), reading(10, each(20, 21), 10)]) == :not_draining
}

test "a consumer that stalls loses its forecast at once" {
  history = [reading(0, 1000, 0), reading(10, 1000, 900), reading(11, 1000, 900)]
  expect forecast_after(history) == :not_draining
}

test "a dip in a growing backlog gives no forecast until the growth has left the window" {
  history = [reading(0, 0, 0), reading(60, 1000, 0), reading(120, 1000, 100)]
  expect forecast_after(history, window: 61s) == :just_turned
  expect forecast_after(history, window: 60s) == clears_in(9m, 9m)
}

test "a level queue that rises and falls by one isn't clearing" {
  history = List.filled_by(5, second => reading(second, 1 + second, second / 2 * 2))
  expect forecast_after(history, window: 3s) == :just_turned
}

test "after a second burst, there's no forecast until a new low, or until the old one has left" {
  history = [reading(0, 1000, 0), reading(10, 1000, 700), reading(20, 1400, 700)]
  expect forecast_after(history + [reading(30, 1400, 1100)]) == :just_turned
  expect forecast_after(history + [reading(30, 1400, 1101)]) is :clears_in(_)
  expect forecast_after(history + [reading(30, 1400, 1100)], window: 10s) == clears_in(7.5s, 7.5s)
}

test "of readings that share a time inside the window, only the last can be the low point" {
  history = [reading(0, 100, 0), reading(10, 100, 90), reading(10, 150, 90), reading(20, 150, 100)]
  expect forecast_after(history) == clears_in(20s, 50s)
}

test "an empty queue doesn't count as the low point if a reading of the same time follows it" {
  emptied = [reading(0, 100, 0), reading(10, 100, 100)]
  last = reading(20, 190, 110)
  expect forecast_after(emptied) == :empty
  expect forecast_after(emptied + [reading(10, 190, 100)]) == clears_in(90s, 90s)
  expect forecast_after(emptied + [reading(10, 190, 100), last]) == clears_in(80s, 80s)
  expect forecast_after(emptied + [reading(11, 190, 100)]) == :not_draining
  expect forecast_after(emptied + [reading(11, 190, 100), last]) == :just_turned
}

test "the reading that the window starts at counts, even if one of the same time follows it" {
  history = [reading(0, 100, 0), reading(10, 100, 100), reading(10, 190, 100)]
  expect forecast_after(history[1..] + [reading(20, 190, 110)]) == :just_turned
  expect forecast_after(history + [reading(20, 190, 110)], window: 10s) == :just_turned
}

test "a repeated reading leaves the forecast as it was" {
  history = [reading(0, 100, 0), reading(10, 100, 50), reading(10, 100, 50)]
  expect forecast_after(history) == clears_in(10s, 10s)
}

test "a time is rounded up, and one that's too long to hold isn't given" {
  most = Int.max_value()
  expect forecast_after([reading(0, most, 0), reading(1, most, most - 1)]) == clears_in(1us, 1us)
  for size in [most, 2_000_000_000_000] {
    expect forecast_after([reading(0, size, 0), reading(1, size, 1)]) == :barely_draining
  }
}

test "a drain that has slowed to almost nothing gives no time" {
  size = 4_000_000_000_000
  history = [reading(0, size, 0), reading(1, size, size / 2), reading(2, size, size / 2 + 1)]
  expect forecast_after(history) == :barely_draining
}

test "a drain that's fast now, but has been almost nothing over the window, gives no time" {
  size = 4_000_000_000_000
  history = [reading(0, size + 1, 0), reading(1, 2 * size, 0), reading(2, 2 * size, size)]
  expect forecast_after(history) == :barely_draining
}

test "the longest time that a Duration holds is given, and the next isn't" {
  longest = 1 << 60
  (waiting, expected) = each(
    (longest, clears_in(longest * 1us, longest * 1us)),
    (longest + 1, Forecast.barely_draining),
  )
  later = Reading { at: Moment.epoch() + 1us, arrivals: waiting + 1, departures: 1 }
  expect forecast_after([reading(0, waiting + 1, 0), later]) == expected
}

test "a forecast prints in words" {
  forecasts: List<Forecast> = [:empty, :too_early, :not_draining, :just_turned, :barely_draining]
  expect forecasts.map(each => "{each}").join(", ")
    == "empty, too early to tell, not draining, just turned, barely draining"
  expect "{clears_in(1s, 2s)}" == "clears in 1s to 2s"
}

fn size_at(totals: Reading) -> Int { totals.arrivals - totals.departures }

// How long the backlog will last, at its pace since `earlier`.
fn time_left(earlier: Reading, now: Reading) -> Duration {
  (size_at(now) * (now.at - earlier.at).micros()).ceil_div(size_at(earlier) - size_at(now)) * 1us
}

test "times are offered just when the queue is at a new low, at its paces" (seed: Int, window: u8) {
  var run = Run.new(long_run(seed), window: short_window(window))
  while run.read_next() {
    history = run.history
    now = run.queue.reading()
    start = run.tracker.window_start()
    expect history.has(start)

    previous = history.last_where(each => each.at < now.at) else continue
    has_shrunk = 0 < size_at(now) < size_at(start) and every index in 1..history.size {
      earlier = history[index - 1]
      if start.at <= earlier.at < history[index].at { size_at(now) < size_at(earlier) }
    }

    expect (run.tracker.forecast() is :clears_in(_)) == has_shrunk
    if not has_shrunk { continue }
    by_window = time_left(start, now)
    by_last_step = time_left(previous, now)
    expect run.tracker.forecast()
      == clears_in(min(by_window, by_last_step), max(by_window, by_last_step))
  }
}
