// Restoring with a new capacity or window.
import backlog { Tracker }
import ./helpers { between, clears_in, draining_save, reading, tracker_of }
import ./queue { SmallCapacity, long_run }
import ./runs { Run, short_window }

// The save of a stalled queue, with six checkpoints.
fn stalled_save() -> List<u8> {
  seconds = [0, 10, 20, 25, 40, 60]
  history = List.filled_by(seconds.size, index => reading(seconds[index], 10 * index, 0))
  tracker_of(history).save("orders")
}

test "giving the saved value is like giving none" {
  tracker = Tracker.restore(draining_save(), "orders", each(none, some(256)), each(none, some(20s)))
  expect tracker.save("orders") == draining_save()
}

test "a smaller capacity drops checkpoints by the usual rule" {
  four = Tracker.restore(stalled_save(), "orders", capacity: 4)
  expect four.capacity == 4 and four.checkpoint_count() == 4
  expect four.oldest_age() == between(50s, 60s) and four.age_at(40) == between(0s, 20s)
  expect four.age_at(10) == between(20s, 50s) and four.age_at(39) == between(20s, 50s)

  three = Tracker.restore(stalled_save(), "orders", capacity: 3)
  expect three.oldest_age() == between(50s, 60s)
  for place in 10..50 { expect three.age_at(place) == between(0s, 50s) }
}

test "a smaller capacity leaves the typical wait and the forecast" {
  tracker = Tracker.restore(draining_save(), "orders", capacity: 3)
  expect tracker.checkpoint_count() == 3 and tracker.oldest_age() == between(20s, 30s)
  expect tracker.typical_wait() == between(5s, 25s) and tracker.forecast() == clears_in(25s, 25s)
}

test "a larger capacity keeps every checkpoint, and has room for more" {
  small = Tracker.restore(stalled_save(), "orders", capacity: 3).save("orders")
  var tracker = Tracker.restore(small, "orders", capacity: 5)
  expect tracker.checkpoint_count() == 3
  for each in [reading(70, 60, 0), reading(80, 70, 0)] { tracker.record(each) }
  expect tracker.checkpoint_count() == 5 and tracker.oldest_age() == between(70s, 80s)
  expect tracker.age_at(10) == between(20s, 70s) and tracker.age_at(50) == between(10s, 20s)
}

test "a different window starts afresh at the latest reading" {
  var tracker = Tracker.restore(draining_save(), "orders", window: 60s)
  expect tracker.oldest_age() == between(20s, 30s)
  expect tracker.window_start() == reading(30, 1100, 600) and tracker.previous is none
  expect tracker.typical_wait() is none and tracker.forecast() == :too_early
  tracker.record(reading(40, 1200, 1000))
  expect tracker.typical_wait() == between(17.5s, 37.5s)
  expect tracker.forecast() == clears_in(6_666_667us, 6_666_667us)
}

test "a new window gives no clearing time until time passes" {
  var tracker = Tracker.restore(draining_save(), "orders", capacity: 3, window: each(1us, 60s))
  tracker.record(reading(30, 1100, 900))
  expect tracker.typical_wait() == between(20s, 30s) and tracker.forecast() == :too_early
}

test "a new window forgets the readings before it, but starts from an empty queue's low point" {
  saved = tracker_of([reading(0, 0, 0), reading(10, 5, 5)]).save("orders")
  var tracker = Tracker.restore(saved, "orders", window: 60s)
  expect tracker.forecast() == :empty and tracker.typical_wait() is none
  tracker.record(reading(10, 8, 5))
  expect tracker.forecast() == :too_early and tracker.oldest_age() == between(0s, 0s)
  tracker.record(reading(20, 8, 6))
  expect tracker.forecast() == :just_turned and tracker.oldest_age() == between(10s, 10s)
  expect tracker.typical_wait() == between(0s, 10s)
}

test "answers stay true and narrow as the options change" (
  seed: Int,
  options: List<(SmallCapacity?, u8?)>,
) {
  var run = Run.new(long_run(seed), capacity: 12, window: 20s, before: [:arrive(seed.floor_mod(3))])
  while run.read_next() {
    // Each pair of options lasts for 25 steps.
    if options.get((run.steps_played - 1) / 25) is some((capacity, window)) {
      run.restart(capacity, window.map(short_window))
    }

    run.expect_true_ages()
    run.expect_true_wait()
    run.expect_narrow_answers()
  }
}
