// The arrival curve: how many items had arrived by each of some times.
//
// Items are numbered from 1 in the order that they arrived. Each checkpoint is copied from a real
// reading, and is never moved or averaged, so whatever it says about an item is certain.

part curve/thinning, curve/shrinking

import ./chains { Chain, ranks_step }
import ./truth { is_true_count }

pub data Checkpoint { at: Moment, arrivals: Int }

// When an item can have arrived. There's no earliest time for one that came before any checkpoint.
// The same times hold for the items behind it, up to `last_item`.
pub data Arrival { earliest: Moment?, latest: Moment, last_item: Int }

pub type Curve { pub readonly points: List<Checkpoint> }
  claim @points.size >= 1
  claim is_rising(@points)

// A save is read through this, since testing `is_rising` as it's written would compare every pair.
pub Curve is StandIn {
  is_lossless = true

  fn stand_in(self) -> List<Checkpoint> { @points }

  fn from_stand_in(take points: List<Checkpoint>) -> Curve? {
    if points.is_empty() { return none }
    for index in 1..points.size {
      before = points[index - 1]
      if points[index].at < before.at or points[index].arrivals < before.arrivals { return none }
    }

    Curve { points }
  }
}

pub fn Curve.new(first: Checkpoint) -> Curve { Curve { points: [first] } }

// Returns when an item can have arrived, from the checkpoints on either side of it.
pub fn Curve.arrival_of(self, item: Int) -> Arrival {
  proved require item <= @newest().arrivals
  claim (result.earliest is none) == (item <= @points[0].arrivals)

  // This lets `stet add`, which doesn't run the full proofs, see that `waits.between` ends.
  claim result.last_item >= item

  counted = @points.partition_point(point => point.arrivals < item)
  earliest: Moment? = if counted > 0 { @points[counted - 1].at } else { none }
  Arrival { earliest, latest: @points[counted].at, last_item: @points[counted].arrivals }
}

pub fn Curve.push(edit self, point: Checkpoint) {
  proved require precedes(@newest(), point)
  claim @points == old @points + [point]
  claim every item: Int {
    if item <= (old self).newest().arrivals { @arrival_of(item) == (old self).arrival_of(item) }
  }

  claim every item: Int {
    if (old self).newest().arrivals < item <= point.arrivals {
      @arrival_of(item).earliest == (old self).newest().at and @arrival_of(item).latest == point.at
    }
  }

  claim every width: Int {
    if (old self).no_wider_than(width) and (point.at - (old self).newest().at).micros() <= width {
      @no_wider_than(width)
    }
  }

  @points.push(point)
}

// Drops the checkpoints that only describe items that have left.
pub fn Curve.forget(edit self, departures: Int) {
  claim @newest() == (old self).newest()
  claim @points.size == needed_for(old @points, departures)
  claim @points == (old @points)[old @points.size - @points.size..]
  claim if @points.size > 1 { @points[1].arrivals > departures }
  claim @points[0] == old @points[0] or @points[0].arrivals <= departures
  claim every item: Int {
    if departures < item <= @newest().arrivals { @arrival_of(item) == (old self).arrival_of(item) }
  }

  claim every width: Int {
    if (old self).no_wider_than(width) { @no_wider_than(width) }
  }

  passed = @points.partition_point(point => point.arrivals <= departures)
  if passed > 1 { @points.remove_range(0, passed - 1) }
}

// ## Words for claims about a curve

pub spec fn Curve.newest(self) -> Checkpoint { @points[@points.size - 1] }

// Whether every checkpoint is true of items that really arrived at these times.
pub spec fn Curve.agrees_with(self, arrived: [Moment]) -> Bool {
  every point in @points { is_true_count(point.at, point.arrivals, arrived) }
}

// Whether each item that came between two checkpoints has a range of at most `width` microseconds.
pub spec fn Curve.no_wider_than(self, width: Int) -> Bool {
  every index in 1..@points.size {
    if @points[index - 1].arrivals < @points[index].arrivals {
      @points[index].at.micros() - @points[index - 1].at.micros() <= width
    }
  }
}

// How many of these checkpoints describe items that are waiting: those that count one of them, and
// the last that doesn't, if there is one.
pub spec fn needed_for(points: [Checkpoint], departures: Int) -> Int {
  min(points.count(point => point.arrivals > departures) + 1, points.size)
}

spec fn precedes(a: Checkpoint, b: Checkpoint) -> Bool { a.at <= b.at and a.arrivals <= b.arrivals }

spec fn is_rising(points: [Checkpoint]) -> Bool {
  every j in 0..points.size {
    every i in 0..j { precedes(points[i], points[j]) }
  }
}
