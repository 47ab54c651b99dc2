import backlog { Reading, Tracker }
import ./helpers { at_least, between, clears_in, draining, draining_save, reading }
import ./queue { SmallCapacity, long_run }
import ./runs { Run, short_window }

// Gives the draining queue's tracker its next reading, and checks the answers that follow.
fn expect_to_go_on_draining(edit tracker: Tracker) {
  tracker.record(reading(40, 1200, 1000))
  expect tracker.oldest_age() == between(10s, 20s)
  expect tracker.typical_wait() == between(14_285_714us, 34_285_715us)
  expect tracker.forecast() == clears_in(6_666_667us, 8s)
}

test "a restored tracker carries on where it stopped" {
  var tracker = Tracker.restore(draining_save(), "orders")
  expect tracker.backlog() == 500 and tracker.oldest_age() == between(20s, 30s)
  expect tracker.typical_wait() == between(5s, 25s) and tracker.forecast() == clears_in(25s, 25s)
  expect tracker.record(reading(29, 1100, 600)) fails :time_went_back
  expect tracker.record(reading(40, 50, 0)) fails :arrivals_went_back
  expect tracker.save("orders") == draining_save()

  expect_to_go_on_draining(edit tracker)
}

test "the time spent down is a gap between two readings" {
  var tracker = Tracker.restore(draining_save(), "orders")
  tracker.record(reading(3630, 5000, 600))
  expect tracker.backlog() == 4400 and tracker.oldest_age() == between(3620s, 3630s)
  expect tracker.age_at(500) == between(0s, 3600s)
  expect tracker.typical_wait() is none and tracker.forecast() == :not_draining
}

test "an earlier save undoes a reading that was far ahead" {
  saved = draining_save()
  var tracker = Tracker.restore(saved, "orders")
  tracker.record(reading(1_000_000, 1100, 600))
  expect tracker.record(reading(40, 1200, 1000)) fails :time_went_back
  tracker = Tracker.restore(saved, "orders")
  expect_to_go_on_draining(edit tracker)
}

test "a check that exits each minute still sees a day-long stall" {
  var unbroken = Tracker.new(reading(0, 500, 0)), saved = unbroken.save("orders")
  for minute in 1..=1440 {
    totals = reading(60 * minute, 500 + 100 * minute, 0)
    var tracker = Tracker.restore(saved, "orders")
    tracker.record(totals)
    saved = tracker.save("orders")
    unbroken.record(totals)
  }

  last = Tracker.restore(saved, "orders")
  expect last.backlog() == 144_500 and last.checkpoint_count() == 256
  expect last.oldest_age() == at_least(24h)
  expect saved.size - "orders".size <= 20_384 and saved == unbroken.save("orders")
}

test "restarts change no answer and no save" (seed: Int, capacity: SmallCapacity, window: u8) {
  var run =
    Run.new(long_run(seed), capacity, short_window(window), before: [:arrive(seed.floor_mod(10))])
  var restarted = copy run.tracker
  while run.read_next() {
    restarted = Tracker.restore(restarted.save("orders"), "orders")
    restarted.record(run.queue.reading())

    unbroken = run.tracker
    expect restarted.save("orders") == unbroken.save("orders")
    expect restarted.typical_wait() == unbroken.typical_wait()
    expect restarted.forecast() == unbroken.forecast()
    for place in 0..run.queue.size() { expect restarted.age_at(place) == unbroken.age_at(place) }
  }
}

test "a save opens under its own name, whatever that is, and no other" (name: Text, other: Text) {
  saved = Tracker.new(reading(0, 7, 2)).save(name)
  expect Tracker.restore(saved, name).backlog() == 5
  if other == name { return }
  expect Tracker.restore(saved, other) fails :wrong_queue(given) and given == name
}

test "the wrong queue's reason gives the saved name" {
  name = each("Orders", "", "orders ")
  expect Tracker.restore(draining_save(), name) fails :wrong_queue("orders")
}

test "an accent is part of a name, and so is the way that it's written" {
  name = "caf\u{e9}"
  saved = draining().save(name)
  expect Tracker.restore(saved, name).backlog() == 500
  other = each("cafe", "cafe\u{301}")
  expect Tracker.restore(saved, other) fails :wrong_queue(given) and given == name
}

test "a save that's cut short or lengthened is unreadable" {
  name = each("orders", "other")
  saved = draining_save()
  for size in 0..saved.size {
    expect Tracker.restore(saved[..size], name) fails :unreadable
  }

  for byte in 0..256 {
    expect Tracker.restore(saved + [u8(byte)], name) fails :unreadable
  }
}

test "a save with any one byte changed is unreadable" {
  name = each("orders", "other")
  saved = draining_save()
  for at in 0..saved.size {
    for flip in 1..256 {
      var damaged = copy saved
      damaged[at] ^= u8(flip)
      expect Tracker.restore(damaged, name) fails :unreadable
    }
  }
}

test "both reasons print" {
  (saved, why) = each(
    (List<u8>(), "the save is unreadable"),
    (draining_save(), `the save is of another queue, "orders"`),
  )

  var message = ""
  _ = Tracker.restore(saved, "other") catch error { message = "{error}" }
  expect message == why
}

test "the largest numbers are saved, in 4,000 bytes and 64 for each checkpoint" {
  // The window has all nine marks, and each number takes as many bytes as it can.
  capacity = each(3, Int.max_value())
  most = Int.max_value()
  first = Moment.from_seconds(-576_460_752_303)
  last = Moment.from_seconds(576_460_752_303)
  var tracker =
    Tracker.new(Reading { at: first, arrivals: 1 << 60, departures: 1 << 60 }, capacity, 1_000_000h)
  for left in reverse 0..1000 {
    at = if left == 999 { first } else { last - left * 1250h }
    departures = (1 << 60) + (999 - left) * (1 << 52)
    tracker.record(Reading { at, arrivals: most - left, departures })
    saved = tracker.save("")
    expect saved.size <= 4000 + 64 * tracker.checkpoint_count()
    expect Tracker.restore(saved, "").typical_wait() == tracker.typical_wait()
  }
}
