import backlog { Tracker }
import ./helpers { between, reading, tracker_of }
import ./queue { SmallCapacity, long_run }
import ./runs { Run }

test "true ages stay in bounds as checkpoints are dropped" (seed: Int, capacity: SmallCapacity) {
  var run = Run.new(long_run(seed), capacity)
  while run.read_next() {
    expect run.tracker.checkpoint_count() <= capacity
    run.expect_true_ages()
  }
}

test "thinning only widens a range by its share of the age" (seed: Int, capacity: SmallCapacity) {
  var run = Run.new(long_run(seed), capacity)
  while run.read_next() { run.expect_narrow_answers() }
}

test "a stuck item's range never widens" {
  var tracker = Tracker.new(reading(0, 0, 0), capacity: each(3, 4, 16))
  for second in 1..=1000 {
    tracker.record(reading(second, second * 10, 0))
    expect tracker.oldest_age() == between((second - 1) * 1s, second * 1s)
  }
}

test "an item that becomes the oldest in a full tracker keeps its range" {
  history = [reading(0, 0, 0), reading(10, 1, 0), reading(20, 2, 0), reading(30, 3, 1)]
  expect tracker_of(history, capacity: 3).oldest_age() == between(10s, 20s)
}

test "checkpoints that say nothing new go first, so quiet spells cost no accuracy" {
  // Ten items arrive just before seconds 1, 1001 and 2001, and each reading comes twice.
  var tracker = Tracker.new(reading(0, 0, 0), capacity: 7)
  for second in 1..=3000 {
    for _ in 0..2 {
      tracker.record(reading(second, second.ceil_div(1000) * 10, 0))
    }
  }

  expect tracker.age_at(9) == between(2999s, 3000s)
  expect tracker.age_at(10) == between(1999s, 2000s)
  expect tracker.age_at(29) == between(999s, 1000s)
}

test "the checkpoint between the closest neighbors is dropped" {
  var tracker = Tracker.new(reading(0, 0, 0), capacity: 5)
  for item, second in [10, 40, 42, 44, 90] { tracker.record(reading(second, item + 1, 0)) }
  expect tracker.age_at(1) == between(50s, 80s)
  expect tracker.age_at(2) == between(46s, 50s) and tracker.age_at(3) == between(46s, 50s)
  expect tracker.age_at(4) == between(0s, 46s)
}

test "of two checkpoints that tie, the older goes, both on a reading and on restoring" {
  history = List.filled_by(5, index => reading(10 * index, 10 * index, 0))
  restored = Tracker.restore(tracker_of(history).save("orders"), "orders", capacity: 4)
  tracker = each(tracker_of(history, capacity: 4), restored)
  expect tracker.oldest_age() == between(30s, 40s)
  expect tracker.age_at(10) == between(10s, 30s) and tracker.age_at(29) == between(10s, 30s)
  expect tracker.age_at(30) == between(0s, 10s)
}

test "checkpoints go when their items have left" {
  var tracker = Tracker.new(reading(0, 0, 0))
  for second in 1..=100 { tracker.record(reading(second, second, 0)) }
  expect tracker.checkpoint_count() == 101
  tracker.record(reading(101, 100, 98))
  expect tracker.checkpoint_count() == 4
  tracker.record(reading(102, 100, 100))
  expect tracker.checkpoint_count() == 1
}

test "a tracker fills up before it thins, and by default that's at 256 checkpoints" {
  first = reading(0, 0, 0)
  (fresh, capacity) = each((Tracker.new(first), 256), (Tracker.new(first, capacity: 1000), 1000))
  var tracker = fresh
  for second in 1..=capacity + 10 {
    tracker.record(reading(second, second, 0))
    expect tracker.checkpoint_count() == min(second + 1, capacity)
    is_exact = every place in 0..second {
      tracker.age_at(place) == between((second - place - 1) * 1s, (second - place) * 1s)
    }

    expect is_exact == (second < capacity)
  }
}
