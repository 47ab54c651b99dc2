// How long items that have left had waited, added up so that their mean can be bounded.
import bytes { Bytes }
import ./bounds { Bounds }
import ./curve { Curve }
import ./readings { Reading }
import ./truth {
  Truth, is_causal, is_true_reading, total_is_at_least, total_is_at_most, total_wait, wait_of,
}

// No two Moments are more microseconds apart than this.
const longest_wait = 1 << 60

// Bounds on the sum of the waits of `count` items, in microseconds. As in Bounds, there's no
// `at_most` if one of those items has no earliest time of arrival. A save that leaves out a field
// is read with its default, so a bound's default has to be true of any items. saved/0002 records
// a change to the default of `at_most`, and AGENTS.md says why old saves still open.
pub type Waits { pub readonly count: Int = 0, at_least: i128 = 0, at_most: i128? = none }
  claim 0 <= @at_least <= @count * longest_wait
  claim if @at_most is some(most) { @at_least <= most <= @count * longest_wait }

pub Waits is Bytes

// Returns the sum of no items' waits, which is exactly 0. `Waits {}` isn't the same: it has no
// upper end, and nor would any sum that began with it.
pub fn no_waits() -> Waits { Waits { count: 0, at_least: 0, at_most: 0 } }

// Bounds the waits of the items that left between two readings. The curve has to reach `now`.
pub fn between(previous: Reading, now: Reading, curve: Curve) -> Waits {
  proved require 0 <= previous.departures <= now.departures <= curve.newest().arrivals
  proved require previous.at <= now.at and curve.newest().at == now.at
  claim result.count == now.departures - previous.departures
  claim result.is_unbounded()
    == (previous.departures < min(curve.points[0].arrivals, now.departures))
  claim every truth: Truth {
    if is_true_step(previous, now, curve, truth) {
      result.covers(total_wait(truth, previous.departures, now.departures))
    }
  }

  claim every width: Int {
    if is_narrow_step(previous, now, curve, width) { result.no_wider_than(width) }
  }

  var total = no_waits(), done = previous.departures
  while done < now.departures {
    invariant total.count == done - previous.departures

    // The total so far covers the true waits of the items that are done.
    invariant every truth: Truth {
      if is_true_step(previous, now, curve, truth) {
        total.covers(total_wait(truth, previous.departures, done))
      }
    }

    decreases now.departures - done

    // Items that arrived between the same two checkpoints are taken together. They left somewhere
    // between the two readings, which for a quick item may be as soon as it arrived.
    arrival = curve.arrival_of(done + 1)
    count = min(arrival.last_item, now.departures) - done
    wait = Bounds {
      at_least: max(previous.at - arrival.latest, 0s),
      at_most: arrival.earliest.map(time => now.at - time),
    }

    batch = repeated(count, wait)
    prove every truth: Truth {
      if is_true_step(previous, now, curve, truth) {
        batch.covers(total_wait(truth, done, done + count))
      }
    } by {
      if is_true_step(previous, now, curve, truth) {
        // Each item's wait is within `wait`, so their sum is within `count` times it.
        total_is_at_least(truth, done, done + count, wait.at_least.micros())
        if wait.at_most is some(most) { total_is_at_most(truth, done, done + count, most.micros()) }
      }
    }

    total = total.plus(batch)
    done += count
  }

  total
}

fn repeated(count: Int, wait: Bounds) -> Waits {
  proved require count >= 0 and wait.at_least >= 0s
  proved require if wait.at_most is some(most) { most >= wait.at_least }
  claim every width: Int {
    if wait.at_most is some(most) and most.micros() - wait.at_least.micros() <= width {
      result.no_wider_than(width)
    }
  }

  Waits {
    count,
    at_least: i128(count) * wait.at_least.micros(),
    at_most: wait.at_most.map(most => i128(count) * most.micros()),
  }
}

pub fn Waits.plus(self, other: Waits) -> Waits {
  proved require @count + other.count <= Int.max_value()
  claim every width: Int {
    if @no_wider_than(width) and other.no_wider_than(width) { result.no_wider_than(width) }
  }

  Waits {
    count: @count + other.count,
    at_least: @at_least + other.at_least,
    at_most: if @at_most is some(a) and other.at_most is some(b) { a + b } else { none },
  }
}

// Returns bounds on the mean wait, or none if there are no items. Each end is rounded outward.
pub fn Waits.mean(self) -> Bounds? {
  claim every width: Int {
    if @no_wider_than(width) and result is some(mean) and mean.at_most is some(most) {
      most.micros() - mean.at_least.micros() <= width + 1
    }
  }

  if @count == 0 { return none }
  Bounds {
    at_least: Int(@at_least / @count) * 1us,
    at_most: @at_most.map(most => Int((most + @count - 1) / @count) * 1us),
  }
}

pub spec fn Waits.covers(self, total: Int) -> Bool {
  @at_least <= total and if @at_most is some(most) { total <= most }
}

pub spec fn Waits.is_unbounded(self) -> Bool { @at_most is none }

// Whether the items' ranges are at most `width` microseconds wide on average.
pub spec fn Waits.no_wider_than(self, width: Int) -> Bool {
  if @at_most is some(most) { most - @at_least <= @count * width }
}

// Whether `width` covers both the doubt about when an item left, and about when it came.
spec fn is_narrow_step(previous: Reading, now: Reading, curve: Curve, width: Int) -> Bool {
  gap = now.at.micros() - previous.at.micros()
  gap <= width and curve.no_wider_than(width - gap)
}

spec fn is_true_step(previous: Reading, now: Reading, curve: Curve, truth: Truth) -> Bool {
  is_causal(truth)
    and is_true_reading(previous, truth)
    and is_true_reading(now, truth)
    and curve.agrees_with(truth.arrived)
}
