import backlog { Refusal, Tracker }
import ./helpers { reading }

test "the backlog is arrivals minus departures" {
  var tracker = Tracker.new(reading(0, 7, 2))
  expect tracker.backlog() == 5
  tracker.record(reading(10, 50_009, 9))
  expect tracker.backlog() == 50_000
  tracker.record(reading(20, 50_009, 50_009))
  expect tracker.backlog() == 0
}

test "an impossible first reading is refused" {
  expect Tracker.new(reading(0, 3, 4)) fails :negative_backlog
  expect Tracker.new(reading(0, 3, -1)) fails :negative_total
  expect Tracker.new(reading(0, -1, 0)) fails :negative_total
}

test "a refused reading says why, and changes nothing" {
  (bad, why) = each(
    (reading(11, 20, 21), "more items have left than have arrived"),
    (reading(11, 20, -1), "a total is negative"),
    (reading(9, 20, 5), "the reading is older than the last one"),
    (reading(11, 19, 5), "the total of arrivals has fallen"),
    (reading(11, 20, 4), "the total of departures has fallen"),
  )

  var tracker = Tracker.new(reading(10, 20, 5)), message = ""
  tracker.record(bad) catch refusal { message = "{refusal}" }
  expect message == why
  expect tracker.latest == reading(10, 20, 5)
}

test "a reading that's wrong in several ways is refused for the first of them" {
  (bad, why) = each(
    (reading(9, -1, 4), Refusal.negative_total),
    (reading(9, 3, 4), Refusal.negative_backlog),
    (reading(9, 19, 4), Refusal.time_went_back),
    (reading(11, 19, 4), Refusal.arrivals_went_back),
  )

  var tracker = Tracker.new(reading(10, 20, 5))
  expect tracker.record(bad) fails refusal and refusal == why
  expect tracker.backlog() == 15
}

test "a reading may repeat the last one, or share its time" {
  var tracker = Tracker.new(reading(10, 20, 5))
  tracker.record(reading(10, 20, 5))
  tracker.record(reading(10, 22, 6))
  expect tracker.backlog() == 16
}
