// Whether any item's times of arrival would be less exact without a checkpoint.
fn says_something_new(points: [Checkpoint], index: Int) -> Bool {
  whole = Curve { points }
  rest = Curve { points: points[..index] + points[index + 1..] }
  any item in 1..=points[points.size - 1].arrivals {
    before = whole.arrival_of(item)
    after = rest.arrival_of(item)
    before.earliest != after.earliest or before.latest != after.latest
  }
}

// Small steps make for many ties, in both the times and the totals.
type Rise = Int where 0 <= it <= 3

fn points_after(rises: [(Rise, Rise)]) -> List<Checkpoint> {
  var point = Checkpoint { at: Moment.epoch(), arrivals: 1 }, points: List<Checkpoint> = [point]
  for (seconds, items) in rises {
    point = Checkpoint { at: point.at + seconds * 1s, arrivals: point.arrivals + items }
    points.push(point)
  }

  points
}

test "a checkpoint is free to drop just if no item needs it" (rises: List<(Rise, Rise)>) {
  points = points_after(rises)
  for index in 1..points.size - 1 {
    cost = cost_of_dropping(points, index)
    if says_something_new(points, index) {
      expect cost > 0s and cost == points[index + 1].at - points[index - 1].at
    } else {
      expect cost == 0s
    }
  }
}

test "thinning to a capacity is like thinning one at a time" (rises: List<(Rise, Rise)>) {
  whole = Curve { points: points_after(rises + rises.reversed() + rises) }
  var slow = copy whole
  while slow.points.size > 3 {
    slow.thin()
    var fast = copy whole
    fast.thin_to(slow.points.size)
    expect fast.points == slow.points
  }
}
