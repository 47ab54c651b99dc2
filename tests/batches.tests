// What README.md says about the forecast for a consumer or a producer that works in batches.
import backlog { Forecast, Tracker }
import ./helpers { clears_in, reading }
import ./schedules { Flow, Positive, Schedule, Side }

const longest_micros = 1 << 60  // The most that a Duration holds.

// The queue that README.md describes under "Batches", whose backlog falls by 20 a second.
const batched_consumer = Schedule {
  waiting: 1_000_000,
  arriving: Flow { batch: 1, period: 10ms },
  leaving: Flow { batch: 3600, period: 30s },
}

fn gives_time(forecast: Forecast) -> Bool { forecast is :clears_in(_) }

fn shows_no_progress(forecast: Forecast) -> Bool { forecast is :not_draining | :just_turned }

// ## Keeping the forecast steady for a backlog that's falling

test "readings that are only a little rarer than batches give a forecast that comes and goes" {
  for index, forecast in batched_consumer.forecasts(45s, 40) {
    expect if index % 2 == 0 { forecast is :not_draining } else { forecast is :clears_in(_) }
  }
}

test "readings every three minutes or so keep that forecast steady" {
  lumpy = Schedule { ..batched_consumer, arriving: Flow { batch: 100, period: 1s } }
  expect batched_consumer.advised_gap() == 180.05s and lumpy.advised_gap() == 185s
  queue = each(batched_consumer, lumpy)
  expect queue.forecasts(each(180..240) * 1s, 40).all(gives_time)
}

test "readings every 15s are too close for a slow queue, and the advised gap is steady" {
  var slow = Schedule {
    waiting: 100,
    arriving: Flow { batch: 1, period: 45s },
    leaving: Flow { batch: 1, period: 10s },
  }

  expect slow.forecasts(15s, 4)[1..]
    == [clears_in(727.5s, 970s), Forecast.not_draining, clears_in(712.5s, 1140s)]
  expect slow.advised_gap() > 15s

  slow.waiting = 10_000
  gap = slow.advised_gap().micros().ceil_div(1_000_000) * 1s
  expect gap == 26s and slow.forecasts(gap, 600).all(gives_time)
}

test "a gap in which the backlog falls by just over a batch of departures can be too short" {
  slow = Schedule {
    waiting: 10_000,
    arriving: Flow { batch: 1, period: 7s },
    leaving: Flow { batch: 7, period: 40s },
  }

  expect slow.reading_at(239s * 160) == reading(38_240, 15_462, 6692)
  expect slow.reading_at(239s * 161) == reading(38_479, 15_497, 6727)
  expect slow.forecasts(239s, 161).last() == :not_draining
  expect slow.advised_gap() > 239s
}

test "readings at the advised gap or more each give a time, at any regular rates" (
  one: Side,
  other: Side,
  delays: List<u8>,
  window: Positive,
) {
  // The faster side is the consumer.
  tick = each(1ms, 1s, 1m)
  lead = Int(one.batch) * other.period - Int(other.batch) * one.period
  if lead == 0 { return }
  (slower, faster) = if lead > 0 { (other, one) } else { (one, other) }
  var queue = Schedule { waiting: 0, arriving: slower.flow(tick), leaving: faster.flow(tick) }

  // Most gaps are the shortest that's advised, and the backlog outlasts them all.
  gaps = (List.filled(50, u8(0)) + delays).map(delay => queue.advised_gap() + tick * Int(delay))
  queue.waiting = queue.leaving.total_by(gaps.sum(gap => gap.micros()) * 1us) + 1

  var time = 0s, tracker = Tracker.new(queue.reading_at(0s), window: window * 10s)
  for gap in gaps {
    time += gap
    tracker.record(queue.reading_at(time))

    // If it only fell by one in a long gap, the end may be further off than a Duration holds.
    may_be_too_long = i128(tracker.backlog()) * (gap + tick * 255).micros() > longest_micros
    expect tracker.forecast() is :clears_in(_)
      or (tracker.forecast() is :barely_draining and may_be_too_long)
  }
}

// ## Ruling out a time for a backlog that isn't falling

test "a consumer that falls further behind with every batch gets no clearing time" {
  growing = Schedule {
    waiting: 50_000,
    arriving: Flow { batch: 100, period: 1s },
    leaving: Flow { batch: 2900, period: 30s },
  }

  gap = each(1s, 7s, 10s, 15s, 45s)
  expect growing.forecasts(gap, 1h / gap).all(shows_no_progress)
}

test "a consumer that isn't catching up gets no time, if the window spans its batches" (
  rate: Positive,
  readings_per_batch: Positive,
  gap: Positive,
  shortfall: u8,
  slack: u8,
  began: u8,
) {
  period = readings_per_batch * gap
  batch = max(rate * period - shortfall, 0)
  queue = Schedule {
    waiting: 1,
    arriving: Flow { batch: rate, period: 1s },
    leaving: Flow { batch, period: period * 1s },
  }

  window = (period + slack) * 1s
  forecasts = queue.forecasts(gap * 1s, 5 * readings_per_batch, window, start: Int(began) * 1s)

  // A tracker that starts partway through a batch hasn't seen a dip to compare its first with.
  too_soon = if began % period == 0 { 0 } else { readings_per_batch - 1 }
  expect forecasts[too_soon..].all(shows_no_progress)
}

test "a growing backlog can still get a time if the window misses the dip before" {
  arriving = Flow { batch: 100, period: 1s }
  rare = Schedule { waiting: 1, arriving, leaving: Flow { batch: 50_000, period: 10m } }
  expect rare.forecasts(10s, 1h / 10s, window: 5m).any(gives_time)
  expect not rare.forecasts(10s, 1h / 10s, window: 10m).any(gives_time)

  // Readings 28s apart drift against the batches.
  frequent = Schedule { waiting: 1, arriving, leaving: Flow { batch: 2900, period: 30s } }
  expect frequent.forecasts(28s, 1h / 28s, window: 5m).any(gives_time)
  expect not frequent.forecasts(15s, 1h / 15s, window: 5m).any(gives_time)
}

test "an hourly producer's growing backlog gets times, until the window spans its cycle" {
  hourly = Schedule {
    waiting: 400_000,
    arriving: Flow { batch: 400_000, period: 1h },
    leaving: each(
      Flow { batch: 1, period: 10ms },
      Flow { batch: 100, period: 1s },
      Flow { batch: 1000, period: 10s },
    ),
  }

  expect hourly.reading_at(7190s) == reading(7190, 800_000, 719_000)
  expect hourly.forecasts(10s, 719).last() == clears_in(810s, 810s)
  expect hourly.forecasts(10s, 8640).count(gives_time) == 7949

  // The forecast at 3600s is the 360th.
  day = hourly.forecasts(10s, 8640, window: hourly.cycle())
  expect day[359..].all(shows_no_progress)
  expect hourly.cycle() == 1h
}

test "a regular backlog that isn't falling gets no time, once the window has spanned its cycle" (
  producer: Side,
  consumer: Side,
  readings_per_cycle: Positive,
  slack: u8,
) {
  // Any whole number of these ticks divides into that many readings.
  tick = readings_per_cycle * 1ms

  // The producer keeps up with the consumer, either only just or with its own batch to spare.
  enough = (Int(consumer.batch) * producer.period).ceil_div(consumer.period)
  arriving = Flow { ..producer.flow(tick), batch: enough + each(0, Int(producer.batch)) }
  leaving = consumer.flow(tick)
  queue = Schedule { waiting: arriving.batch + leaving.batch + 1, arriving, leaving }

  gap = queue.cycle() / readings_per_cycle
  window = queue.cycle() + tick * Int(slack)
  for index, forecast in queue.forecasts(gap, 5 * readings_per_cycle, window) {
    if gap * (index + 1) >= queue.cycle() { expect shows_no_progress(forecast) }
  }
}

test "if both sides work in batches, the cycle is longer than the time between either's" {
  growing = Schedule {
    waiting: 10_000,
    arriving: Flow { batch: 2001, period: 20m },
    leaving: Flow { batch: 3000, period: 30m },
  }

  // These are the forecasts from the end of the first hour on.
  expect growing.forecasts(1m, 600, window: 30m)[59..].any(gives_time)
  expect not growing.forecasts(1m, 600, window: 1h)[59..].any(gives_time)
  expect growing.cycle() == 1h
}

test "a reading that's missed can let a time through, though the window spans the cycle" {
  growing = Schedule {
    waiting: 360_500,
    arriving: Flow { batch: 360_500, period: 1h },
    leaving: Flow { batch: 1, period: 10ms },
  }

  var tracker = Tracker.new(growing.reading_at(0s), window: growing.cycle())
  for second in 10..=7190 by 10 {
    if second != 3590 { tracker.record(growing.reading_at(second * 1s)) }
  }

  expect tracker.forecast() is :clears_in(_)
}
