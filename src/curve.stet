// The arrival curve: how many items had arrived by each of some times.
//
// Items are numbered from 1 in the order that they arrived. Each checkpoint is copied from a real
// reading, and is never moved or averaged, so whatever it says about an item is certain.

import ./truth { is_true_count }

pub data Checkpoint { at: Moment, arrivals: Int }

// When an item can have arrived. There's no earliest time for one that came before any checkpoint.
// The same times hold for the items behind it, up to `last_item`.
pub data Arrival { earliest: Moment?, latest: Moment, last_item: Int }

pub type Curve { pub readonly points: List<Checkpoint> }
  claim @points.size >= 1
  claim is_rising(@points)

// A save is read through this, since testing `is_rising` as it's written would compare every pair.
pub Curve is StandIn {
  is_lossless = true

  fn stand_in(self) -> List<Checkpoint> { @points }

  fn from_stand_in(take points: List<Checkpoint>) -> Curve? {
    if points.is_empty() { return none }
    for index in 1..points.size {
      invariant is_rising(points[..index])

      before = points[index - 1]
      if points[index].at < before.at or points[index].arrivals < before.arrivals { return none }
    }

    Curve { points }
  }
}

pub fn Curve.new(first: Checkpoint) -> Curve { Curve { points: [first] } }

pub fn Curve.push(edit self, point: Checkpoint) {
  proved require precedes(@newest(), point)
  claim @points == old @points + [point]
  claim every item: Int {
    if item <= (old self).newest().arrivals { @arrival_of(item) == (old self).arrival_of(item) }
  }

  claim every item: Int {
    if (old self).newest().arrivals < item <= point.arrivals {
      @arrival_of(item).earliest == (old self).newest().at and @arrival_of(item).latest == point.at
    }
  }

  claim every width: Int {
    if (old self).no_wider_than(width) and (point.at - (old self).newest().at).micros() <= width {
      @no_wider_than(width)
    }
  }

  @points.push(point)
}

// Drops the checkpoints that only describe items that have left.
pub fn Curve.forget(edit self, departures: Int) {
  claim @newest() == (old self).newest()
  claim @points.size == needed_for(old @points, departures)
  claim @points == (old @points)[old @points.size - @points.size..]
  claim if @points.size > 1 { @points[1].arrivals > departures }
  claim @points[0] == old @points[0] or @points[0].arrivals <= departures
  claim every item: Int {
    if departures < item <= @newest().arrivals { @arrival_of(item) == (old self).arrival_of(item) }
  }

  claim every width: Int {
    if (old self).no_wider_than(width) { @no_wider_than(width) }
  }

  passed = @points.partition_point(point => point.arrivals <= departures)
  if passed > 1 { @points.remove_range(0, passed - 1) }
}

// Drops the checkpoint that matters least. The first two always stay, since after `forget` they're
// what bounds the oldest item's age, and so does the newest.
pub fn Curve.thin(edit self) {
  require @points.size >= 4
  claim @points.size == old @points.size - 1 and @newest() == (old self).newest()
  claim @points[0] == old @points[0] and @points[1] == old @points[1]
  claim any dropped in 2..old @points.size - 1 {
    @points == (old @points).without(dropped) and every other in 2..old @points.size - 1 {
      cost_of_dropping(old @points, dropped) <= cost_of_dropping(old @points, other)
    }
  }

  claim every point in @points { (old @points).has(point) }
  claim every item: Int {
    if item <= old @points[1].arrivals { @arrival_of(item) == (old self).arrival_of(item) }
  }

  // The ranges that could be made cover `span` at most twice, so the cheapest is within its share.
  spec span = (old self).newest().at.micros() - old @points[1].at.micros()
  claim every width: Int {
    if (old self).no_wider_than(width) and 2 * span < (width + 1) * (old @points.size - 3) {
      @no_wider_than(width)
    }
  }

  var cheapest = 2, lowest_cost = cost_of_dropping(@points, 2)
  for index in 3..@points.size - 1 {
    invariant 2 <= cheapest < index and lowest_cost == cost_of_dropping(@points, cheapest)
    invariant every other in 2..index { lowest_cost <= cost_of_dropping(@points, other) }
    invariant lowest_cost.micros() * (index - 2)
      <= @points[index].at.micros() + @points[index - 1].at.micros() - 2 * @points[1].at.micros()

    cost = cost_of_dropping(@points, index)
    if cost < lowest_cost {
      cheapest = index
      lowest_cost = cost
    }
  }

  _ = @points.remove(cheapest)
}

// Returns how wide the ranges that depend on a checkpoint would be without it, or 0s if none do.
// The number of items in those ranges is left out on purpose. A lone item in a quiet hour can
// become the oldest too, and its age matters no less then.
fn cost_of_dropping(points: [Checkpoint], index: Int) -> Duration {
  require 1 <= index < points.size - 1

  before = points[index - 1]
  point = points[index]
  after = points[index + 1]
  gives_latest = before.arrivals < point.arrivals and point.at < after.at
  gives_earliest = point.arrivals < after.arrivals and before.at < point.at
  if gives_latest or gives_earliest { after.at - before.at } else { 0s }
}

pub fn Curve.arrival_of(self, item: Int) -> Arrival {
  proved require item <= @newest().arrivals
  claim (result.earliest is none) == (item <= @points[0].arrivals)

  // This lets `stet add`, which doesn't run the full proofs, see that `waits.between` ends.
  claim result.last_item >= item

  counted = @points.partition_point(point => point.arrivals < item)
  earliest: Moment? = if counted > 0 { @points[counted - 1].at } else { none }
  Arrival { earliest, latest: @points[counted].at, last_item: @points[counted].arrivals }
}

pub spec fn Curve.newest(self) -> Checkpoint { @points[@points.size - 1] }

// Whether every checkpoint is true of items that really arrived at these times.
pub spec fn Curve.agrees_with(self, arrived: [Moment]) -> Bool {
  every point in @points { is_true_count(point.at, point.arrivals, arrived) }
}

// Whether each item that came between two checkpoints has a range of at most `width` microseconds.
pub spec fn Curve.no_wider_than(self, width: Int) -> Bool {
  every index in 1..@points.size {
    if @points[index - 1].arrivals < @points[index].arrivals {
      @points[index].at.micros() - @points[index - 1].at.micros() <= width
    }
  }
}

// How many of these checkpoints describe items that are waiting: those that count one of them, and
// the last that doesn't, if there is one.
pub spec fn needed_for(points: [Checkpoint], departures: Int) -> Int {
  min(points.count(point => point.arrivals > departures) + 1, points.size)
}

spec fn precedes(a: Checkpoint, b: Checkpoint) -> Bool { a.at <= b.at and a.arrivals <= b.arrivals }

spec fn is_rising(points: [Checkpoint]) -> Bool {
  every j in 0..points.size {
    every i in 0..j { precedes(points[i], points[j]) }
  }
}
