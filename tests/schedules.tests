// A queue whose producer and consumer are both regular, and what README.md advises for one.
import backlog { Forecast, Reading, Tracker }

// A `batch` of items moves each `period`. At time 0, it's `phase` since the last one.
pub data Flow { batch: Int, period: Duration, phase: Duration = 0s }

pub fn Flow.total_by(self, time: Duration) -> Int {
  (time + @phase).micros() / @period.micros() * @batch
}

// A regular queue, with `waiting` items in it at time 0.
pub data Schedule { waiting: Int, arriving: Flow, leaving: Flow }

pub fn Schedule.reading_at(self, time: Duration) -> Reading {
  Reading {
    at: Moment.epoch() + time,
    arrivals: @waiting + @arriving.total_by(time),
    departures: @leaving.total_by(time),
  }
}

// Returns the forecast at each of `count` readings after the first, which is at `start`.
pub fn Schedule.forecasts(
  self,
  gap: Duration,
  count: Int,
  window: Duration = 5m,
  start: Duration = 0s,
) -> List<Forecast> {
  var tracker = Tracker.new(@reading_at(start), window: window), results = List<Forecast>()
  for number in 1..=count {
    tracker.record(@reading_at(start + gap * number))
    results.push(tracker.forecast())
  }

  results
}

// Returns the shortest gap between readings that README.md says keeps the forecast steady.
pub fn Schedule.advised_gap(self) -> Duration {
  // A gap can hold almost a batch more than its share of arrivals, and almost a batch less than its
  // share of departures.
  fall = @leaving.batch + @arriving.batch

  // The backlog falls by `net` in the product of the two periods.
  (period_in, period_out) = (@arriving.period.micros(), @leaving.period.micros())
  net = @leaving.batch * period_in - @arriving.batch * period_out
  micros = (fall * period_in).mul_div(period_out, net, :ceiling) else panic("it's too long")
  micros * 1us
}

// Returns the time that README.md says the window has to span, and the gap has to divide, to rule
// out a time for a growing backlog.
pub fn Schedule.cycle(self) -> Duration {
  if @arriving.batch == 1 { return @leaving.period }
  if @leaving.batch == 1 { return @arriving.period }
  (period_in, period_out) = (@arriving.period.micros(), @leaving.period.micros())
  period_in / period_in.gcd(period_out) * period_out * 1us
}

pub type Positive = Int where 1 <= it <= 200

// One side of a queue, in ticks. A batch of 1 is an item that moves by itself.
pub data Side { batch: u8, period: Positive, phase: u8 }

pub fn Side.flow(self, tick: Duration) -> Flow {
  Flow { batch: @batch, period: tick * @period, phase: tick * (@phase % @period) }
}
