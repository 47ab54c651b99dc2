// Which checkpoint matters least, and dropping it when a reading has overfilled the curve.
part of curve

// The rule for both `thin` and `thin_to`: the checkpoint with the lowest cost goes first. Returns
// how wide the ranges that depend on a checkpoint would be without it, or 0s if none do.
//
// The number of items in those ranges is left out on purpose. A lone item in a quiet hour can
// become the oldest too, and its age matters no less then.
fn cost_of_dropping(points: [Checkpoint], index: Int) -> Duration {
  require 1 <= index < points.size - 1

  before = points[index - 1]
  point = points[index]
  after = points[index + 1]
  gives_latest = before.arrivals < point.arrivals and point.at < after.at
  gives_earliest = point.arrivals < after.arrivals and before.at < point.at
  if gives_latest or gives_earliest { after.at - before.at } else { 0s }
}

// Drops the checkpoint that matters least. The first two always stay, since after `forget` they're
// what bounds the oldest item's age, and so does the newest.
pub fn Curve.thin(edit self) {
  require @points.size >= 4
  claim @points.size == old @points.size - 1 and @newest() == (old self).newest()
  claim @points[0] == old @points[0] and @points[1] == old @points[1]
  claim any dropped in 2..old @points.size - 1 {
    @points == (old @points).without(dropped) and every other in 2..old @points.size - 1 {
      cost_of_dropping(old @points, dropped) <= cost_of_dropping(old @points, other)
    }
  }

  claim every point in @points { (old @points).has(point) }
  claim every item: Int {
    if item <= old @points[1].arrivals { @arrival_of(item) == (old self).arrival_of(item) }
  }

  // The ranges that could be made cover `span` at most twice, so the cheapest is within its share.
  spec span = (old self).newest().at.micros() - old @points[1].at.micros()
  claim every width: Int {
    if (old self).no_wider_than(width) and 2 * span < (width + 1) * (old @points.size - 3) {
      @no_wider_than(width)
    }
  }

  var cheapest = 2, lowest_cost = cost_of_dropping(@points, 2)
  for index in 3..@points.size - 1 {
    invariant 2 <= cheapest < index and lowest_cost == cost_of_dropping(@points, cheapest)
    invariant every other in 2..index { lowest_cost <= cost_of_dropping(@points, other) }
    invariant lowest_cost.micros() * (index - 2)
      <= @points[index].at.micros() + @points[index - 1].at.micros() - 2 * @points[1].at.micros()

    cost = cost_of_dropping(@points, index)
    if cost < lowest_cost {
      cheapest = index
      lowest_cost = cost
    }
  }

  _ = @points.remove(cheapest)
}
