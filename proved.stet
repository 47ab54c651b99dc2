// Laws about a whole run of readings. This file is only here for its proofs, and the package's
// users can't import it.
import ./backlog { Bounds, Capacity, Reading, Refusal, Tracker }
import ./src/readings { is_true_count }

// Whatever the capacity, and whenever the items really arrived, true readings give true ages.
pub fn ages_are_true(
  arrived: [Moment],
  first: Reading,
  later: [Reading],
  capacity: Capacity,
) -> Tracker fails Refusal {
  proved require is_true_count(first.at, first.arrivals, arrived)
  proved require every each in later { is_true_count(each.at, each.arrivals, arrived) }

  claim if succeeds and result.backlog() > 0 {
    result.oldest_age() is some(bounds)
      and holds(bounds, result.latest.at - arrived[result.latest.departures])
  }

  claim if succeeds {
    every place in 0..result.backlog() {
      result.age_at(place) is some(bounds)
        and holds(bounds, result.latest.at - arrived[result.latest.departures + place])
    }
  }

  var tracker = Tracker.new(first, capacity)
  for reading in later {
    invariant tracker.agrees_with(arrived)

    tracker.record(reading) catch _ { continue }
  }

  tracker
}

spec fn holds(bounds: Bounds, time: Duration) -> Bool {
  bounds.at_least <= time and if bounds.at_most is some(most) { time <= most }
}
