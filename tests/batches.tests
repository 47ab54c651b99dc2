// What README.md says about the forecast for a consumer or a producer that works in batches.
import backlog { Forecast, Reading, Tracker }
import ./helpers { clears_in, reading }

type Positive = Int where 1 <= it <= 200

// A `batch` of items moves each `period`. At time 0, it's `phase` since the last one.
data Flow { batch: Int, period: Duration, phase: Duration = 0s }

fn Flow.total_by(self, time: Duration) -> Int {
  (time + @phase).micros() / @period.micros() * @batch
}

// A regular queue, with `waiting` items in it at time 0.
data Schedule { waiting: Int, arriving: Flow, leaving: Flow }

fn Schedule.reading_at(self, time: Duration) -> Reading {
  Reading {
    at: Moment.epoch() + time,
    arrivals: @waiting + @arriving.total_by(time),
    departures: @leaving.total_by(time),
  }
}

// Returns the forecast at each of `count` readings after the one at time 0.
fn Schedule.forecasts(self, gap: Duration, count: Int, window: Duration = 5m) -> List<Forecast> {
  var tracker = Tracker.new(@reading_at(0s), window: window), results = List<Forecast>()
  for number in 1..=count {
    tracker.record(@reading_at(gap * number))
    results.push(tracker.forecast())
  }

  results
}

// Returns the shortest gap between readings that README.md says keeps the forecast steady.
fn Schedule.advised_gap(self) -> Duration {
  // A gap can hold almost a batch more than its share of arrivals, and almost a batch less than its
  // share of departures.
  fall = @leaving.batch + @arriving.batch

  // The backlog falls by `net` in the product of the two periods.
  (period_in, period_out) = (@arriving.period.micros(), @leaving.period.micros())
  net = @leaving.batch * period_in - @arriving.batch * period_out
  micros = (fall * period_in).mul_div(period_out, net, :ceiling) else panic("it's too long")
  micros * 1us
}

const example = Schedule {
  waiting: 1_000_000,
  arriving: Flow { batch: 1, period: 10ms },
  leaving: Flow { batch: 3600, period: 30s },
}

test "readings that are only a little rarer than batches give a forecast that comes and goes" {
  for index, forecast in example.forecasts(45s, 40) {
    expect if index % 2 == 0 { forecast is :not_draining } else { forecast is :clears_in(_) }
  }
}

test "readings every three minutes or so keep that forecast steady" {
  lumpy = Schedule { ..example, arriving: Flow { batch: 100, period: 1s } }
  expect example.advised_gap() == 180.05s and lumpy.advised_gap() == 185s
  expect each(example, lumpy).forecasts(each(180..240) * 1s, 40).all(each => each is :clears_in(_))
}

test "readings every 15s are too close for a slow queue, and the advised gap is steady" {
  var slow = Schedule {
    waiting: 100,
    arriving: Flow { batch: 1, period: 45s },
    leaving: Flow { batch: 1, period: 10s },
  }

  expect slow.forecasts(15s, 4)[1..]
    == [clears_in(727.5s, 970s), Forecast.not_draining, clears_in(712.5s, 1140s)]
  expect slow.advised_gap() > 15s

  slow.waiting = 10_000
  gap = slow.advised_gap().micros().ceil_div(1_000_000) * 1s
  expect gap == 26s and slow.forecasts(gap, 600).all(each => each is :clears_in(_))
}

test "a gap in which the backlog falls by just over a batch of departures can be too short" {
  slow = Schedule {
    waiting: 10_000,
    arriving: Flow { batch: 1, period: 7s },
    leaving: Flow { batch: 7, period: 40s },
  }

  expect slow.reading_at(239s * 160) == reading(38_240, 15_462, 6692)
  expect slow.reading_at(239s * 161) == reading(38_479, 15_497, 6727)
  expect slow.forecasts(239s, 161).last() == :not_draining
  expect slow.advised_gap() > 239s
}

// One side of a queue, in ticks. A batch of 1 is an item that moves by itself.
data Side { batch: u8, period: Positive, phase: u8 }

fn Side.flow(self, tick: Duration) -> Flow {
  Flow { batch: @batch, period: tick * @period, phase: tick * (@phase % @period) }
}

test "readings at the advised gap or more each give a time, at any regular rates" (
  one: Side,
  other: Side,
  delays: List<u8>,
  window: Positive,
) {
  // The faster side is the consumer.
  tick = each(1ms, 1s, 1m)
  lead = Int(one.batch) * other.period - Int(other.batch) * one.period
  if lead == 0 { return }
  (slower, faster) = if lead > 0 { (other, one) } else { (one, other) }
  var queue = Schedule { waiting: 0, arriving: slower.flow(tick), leaving: faster.flow(tick) }

  // Most gaps are the shortest that's advised, and the backlog outlasts them all.
  gaps = (List.filled(50, u8(0)) + delays).map(delay => queue.advised_gap() + tick * Int(delay))
  queue.waiting = queue.leaving.total_by(gaps.sum(gap => gap.micros()) * 1us) + 1

  var time = 0s, tracker = Tracker.new(queue.reading_at(0s), window: window * 10s)
  for gap in gaps {
    time += gap
    tracker.record(queue.reading_at(time))

    // If it only fell by one in a long gap, the end may be further off than a Duration holds.
    may_be_too_long = i128(tracker.backlog()) * (gap + tick * 255).micros() > 1 << 60
    expect tracker.forecast() is :clears_in(_)
      or (tracker.forecast() is :barely_draining and may_be_too_long)
  }
}

test "a consumer that falls further behind with every batch gets no clearing time" {
  // Each 30s brings 3,000 items and takes away 2,900.
  gap = each(1, 7, 10, 15, 45)
  var tracker = Tracker.new(reading(0, 50_000, 0))
  for second in gap..=3600 by gap {
    tracker.record(reading(second, 50_000 + second * 100, second / 30 * 2900))
    expect tracker.forecast() is :not_draining | :just_turned
  }
}

test "a consumer that isn't catching up gets no time, if the window spans its batches" (
  rate: Positive,
  readings_per_batch: Positive,
  gap: Positive,
  shortfall: u8,
  slack: u8,
  began: u8,
) {
  period = readings_per_batch * gap
  batch = max(rate * period - shortfall, 0)
  first = reading(began, 1 + began * rate, began / period * batch)
  var tracker = Tracker.new(first, window: (period + slack) * 1s)
  for second in began + gap..=began + 5 * period by gap {
    tracker.record(reading(second, 1 + second * rate, second / period * batch))

    // A tracker that starts partway through a batch hasn't seen a dip to compare its first with.
    if began % period == 0 or second >= began + period {
      expect tracker.forecast() is :not_draining | :just_turned
    }
  }
}

// Whether any reading in an hour gives a time, if 100 items a second arrive and too few leave.
fn is_ever_clearing(batch: Int, period: Int, gap: Int, window: Duration) -> Bool {
  var tracker = Tracker.new(reading(0, 1, 0), window: window)
  for second in gap..=3600 by gap {
    tracker.record(reading(second, 1 + second * 100, second / period * batch))
    if tracker.forecast() is :clears_in(_) { return true }
  }

  false
}

test "a growing backlog can still get a time if the window misses the dip before" {
  expect is_ever_clearing(50_000, period: 600, gap: 10, window: 5m)
  expect not is_ever_clearing(50_000, period: 600, gap: 10, window: 10m)
  expect is_ever_clearing(2900, period: 30, gap: 28, window: 5m)
  expect not is_ever_clearing(2900, period: 30, gap: 15, window: 5m)
}

// Returns the time that README.md says the window has to span, and the gap has to divide, to rule
// out a time for a growing backlog.
fn Schedule.cycle(self) -> Duration {
  if @arriving.batch == 1 { return @leaving.period }
  if @leaving.batch == 1 { return @arriving.period }
  (period_in, period_out) = (@arriving.period.micros(), @leaving.period.micros())
  period_in / period_in.gcd(period_out) * period_out * 1us
}

test "an hourly producer's growing backlog gets times, until the window spans its cycle" {
  hourly = Schedule {
    waiting: 400_000,
    arriving: Flow { batch: 400_000, period: 1h },
    leaving: each(
      Flow { batch: 1, period: 10ms },
      Flow { batch: 100, period: 1s },
      Flow { batch: 1000, period: 10s },
    ),
  }

  expect hourly.reading_at(7190s) == reading(7190, 800_000, 719_000)
  expect hourly.forecasts(10s, 719).last() == clears_in(810s, 810s)
  expect hourly.forecasts(10s, 8640).count(each => each is :clears_in(_)) == 7949

  // The forecast at 3600s is the 360th.
  day = hourly.forecasts(10s, 8640, window: hourly.cycle())
  expect day[359..].all(each => each is :not_draining | :just_turned)
  expect hourly.cycle() == 1h
}

test "a regular backlog that isn't falling gets no time, once the window has spanned its cycle" (
  producer: Side,
  consumer: Side,
  readings_per_cycle: Positive,
  slack: u8,
) {
  // Any whole number of these ticks divides into that many readings.
  tick = readings_per_cycle * 1ms

  // The producer keeps up with the consumer, either only just or with its own batch to spare.
  enough = (Int(consumer.batch) * producer.period).ceil_div(consumer.period)
  arriving = Flow { ..producer.flow(tick), batch: enough + each(0, Int(producer.batch)) }
  leaving = consumer.flow(tick)
  queue = Schedule { waiting: arriving.batch + leaving.batch + 1, arriving, leaving }

  gap = queue.cycle() / readings_per_cycle
  window = queue.cycle() + tick * Int(slack)
  for index, forecast in queue.forecasts(gap, 5 * readings_per_cycle, window) {
    if gap * (index + 1) >= queue.cycle() { expect forecast is :not_draining | :just_turned }
  }
}

test "if both sides work in batches, the cycle is longer than the time between either's" {
  growing = Schedule {
    waiting: 10_000,
    arriving: Flow { batch: 2001, period: 20m },
    leaving: Flow { batch: 3000, period: 30m },
  }

  // These are the forecasts from the end of the first hour on.
  expect growing.forecasts(1m, 600, window: 30m)[59..].any(each => each is :clears_in(_))
  expect not growing.forecasts(1m, 600, window: 1h)[59..].any(each => each is :clears_in(_))
  expect growing.cycle() == 1h
}

test "a reading that's missed can let a time through, though the window spans the cycle" {
  growing = Schedule {
    waiting: 360_500,
    arriving: Flow { batch: 360_500, period: 1h },
    leaving: Flow { batch: 1, period: 10ms },
  }

  var tracker = Tracker.new(growing.reading_at(0s), window: growing.cycle())
  for second in 10..=7190 by 10 {
    if second != 3590 { tracker.record(growing.reading_at(second * 1s)) }
  }

  expect tracker.forecast() is :clears_in(_)
}
