// Saves from another program that leaves some of the fields out.
import backlog { Tracker }
import bytes { Tree }
import random
import ./format { body_of, head, save_of }
import ./helpers { at_least, between, draining_save, reading }
import ./queue { SmallCapacity, Step, long_run }
import ./runs { Run, short_window }

// Writes a value as another program might, with only the fields whose names pass a test.
fn written(value: Tree, keeps: fn(u16) -> Bool) -> List<u8> {
  match value {
    :absent => head(:absent, 0)
    :int(number) => head(:integer, number)
    :raw(text) => head(:text, text.size) + text
    :list(items) => head(:list, items.size) + items.flat_map(item => written(item, keeps))
    :record(fields) => {
      kept = fields.filter(field => keeps(field.0))
      head(:record, kept.size)
        + kept.flat_map(field => copy field.0.le_bytes()[..])
        + kept.flat_map(field => written(field.1, keeps))
    }
    else => panic("a save has no such value")
  }
}

fn rewritten(saved: [u8], keeps: fn(u16) -> Bool) -> List<u8> {
  save = Tree.read(body_of(saved)) else panic("it isn't in the binary format")
  save_of(written(save, keeps))
}

// Returns a save without any of the fields that have this name.
fn without_field(saved: [u8], name: Str) -> List<u8> {
  rewritten(saved, field => field != bytes.number_of_name(name))
}

test "a save that's rewritten with every field opens as it was" {
  saved = rewritten(draining_save(), _ => true)
  expect Tracker.restore(saved, "orders").save("orders") == draining_save()
}

test "a sum of waits that leaves out one of its bounds keeps the other" {
  (name, wait) = each(("at_most", at_least(5s)), ("at_least", between(0s, 25s)))
  expect Tracker.restore(without_field(draining_save(), name), "orders").typical_wait() == wait
}

test "an upper end that was left out comes back once the window has passed those marks" {
  var tracker = Tracker.restore(without_field(draining_save(), "at_most"), "orders")
  tracker.record(reading(40, 1200, 1000))
  expect tracker.typical_wait() == at_least(14_285_714us)
  tracker.record(reading(50, 1200, 1200))
  expect tracker.typical_wait() == at_least(13_333_333us)
  tracker.record(reading(60, 1200, 1200))
  expect tracker.typical_wait() == between(5s, 25s)
}

test "a save can only leave out `previous` if it's none, and `count` if it's 0" {
  name = each("previous", "count")
  expect Tracker.restore(without_field(draining_save(), name), "orders") fails :unreadable

  fresh = Tracker.new(reading(0, 5, 0)).save("orders")
  expect Tracker.restore(without_field(fresh, name), "orders").save("orders") == fresh
}

test "a save that leaves out any other field is unreadable" {
  of_save = "name tracker latest capacity curve window length marks"
  of_marks = "reading at arrivals departures lowest_backlog waits_since"
  for name in "{of_save} {of_marks}".words() {
    expect Tracker.restore(without_field(draining_save(), name), "orders") fails :unreadable
  }
}

test "whichever fields a true save leaves out, it opens with true bounds or is unreadable" (
  seed: Int,
  capacity: SmallCapacity,
  window: u8,
) {
  before: List<Step> = [:arrive(seed.floor_mod(10)), :wait(9)]
  var run = Run.new(long_run(seed), capacity, short_window(window), before), rng = random.new(seed)
  while run.read_next() {
    // The run carries on from each save that opens, since a loss may only show in a later answer.
    saved = rewritten(run.tracker.save("orders"), _ => rng.below(50) > 0)
    run.tracker = Tracker.restore(saved, "orders") catch :unreadable { copy run.tracker }
    expect run.tracker.latest == run.queue.reading()
    run.expect_true_ages()
    run.expect_true_wait()
  }
}
