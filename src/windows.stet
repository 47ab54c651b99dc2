// Remembers where the queue stood about one window ago, how short it has been since, and how long
// the items that have left since then had waited, without keeping every reading.
import bytes { Bytes }
import ./readings { Reading, backlog_at, in_order, is_possible }
import ./waits { Waits, no_waits }

// Marks are at least an eighth of a window apart, so there are at most nine: the one that the
// window starts at, and eight that are less than a window old.
//
// The claims spell out 8 and 9 on purpose. README.md promises those numbers, and every save is
// tested against them, so a change to this constant has to fail a proof and not move the rules.
const steps_per_window = 8

pub type WindowLength = Duration where it > 0s

// A reading that the window starts from, or will later. `lowest_backlog` is the lowest of its own
// and those that have been noted since.
pub data Mark { reading: Reading, waits_since: Waits, lowest_backlog: Int }

fn Mark.new(reading: Reading) -> Mark {
  proved require is_possible(reading)

  Mark { reading, waits_since: no_waits(), lowest_backlog: backlog_at(reading) }
}

pub type Window { pub readonly length: WindowLength, pub readonly marks: List<Mark> }
  claim 1 <= @marks.size <= 9
  claim are_spaced(@marks, @length)
  claim every index in 1..@marks.size { in_order(@marks[index - 1].reading, @marks[index].reading) }

pub Window is Bytes

pub fn Window.new(length: WindowLength, first: Reading) -> Window {
  proved require is_possible(first)

  Window { length, marks: [Mark.new(first)] }
}

// Returns the newest mark that's at least a window old, or the first if none is.
pub fn Window.start(self) -> Mark { @marks[0] }

// Takes the backlog of the last reading of its time, as one with a later time comes in.
pub fn Window.note_backlog(edit self, backlog: Int) {
  for edit mark in @marks { mark.lowest_backlog = min(mark.lowest_backlog, backlog) }
}

// Takes a new reading, and the waits of the items that have left since the last one.
pub fn Window.advance(edit self, reading: Reading, waits: Waits) {
  proved require every mark in @marks { mark.waits_since.count + waits.count <= Int.max_value() }
  proved require is_possible(reading) and every mark in @marks { in_order(mark.reading, reading) }
  claim every mark in @marks {
    mark == Mark.new(reading) or any kept in old @marks {
      mark == Mark { ..kept, waits_since: kept.waits_since.plus(waits) }
    }
  }

  claim @length == old @length and @is_up_to_date(reading.at)
  claim @start().reading == (old self).start().reading
    or reading.at - @start().reading.at >= @length
  claim every before: Moment {
    every gap: Duration {
      if (old self).keeps_up(before, gap) and reading.at - before <= gap {
        @keeps_up(reading.at, gap)
      }
    }
  }

  claim every width: Int {
    if (old self).no_wider_than(width) and waits.no_wider_than(width) { @no_wider_than(width) }
  }

  for edit mark in @marks { mark.waits_since = mark.waits_since.plus(waits) }

  since_last_mark = reading.at - @marks[@marks.size - 1].reading.at
  if since_last_mark * steps_per_window >= @length { @marks.push(Mark.new(reading)) }

  while @marks.size > 1 and reading.at - @marks[1].reading.at >= @length { _ = @marks.remove(0) }

  // All but the first are less than a window old, and only eight fit in that time.
  proof if @marks.size > 9 { spacing_adds_up(@marks, @length, 1, 9) }
}

// Whether no new mark is due by `now`, and none is left that a newer one could replace.
pub spec fn Window.is_up_to_date(self, now: Moment) -> Bool {
  (now.micros() - @marks[@marks.size - 1].reading.at.micros()) * 8 < @length.micros()
    and if @marks.size > 1 { now - @marks[1].reading.at < @length }
}

// Whether the window has moved on as it should have by `now`, and no mark is missing, if no two
// readings in a row were more than `gap` apart.
pub spec fn Window.keeps_up(self, now: Moment, gap: Duration) -> Bool {
  @is_up_to_date(now) and every index in 1..@marks.size {
    (time_between(@marks, index - 1, index) - gap.micros()) * 8 < @length.micros()
  }
}

pub spec fn Window.is_fresh_at(self, first: Reading) -> Bool {
  is_possible(first) and @marks == [Mark.new(first)]
}

pub spec fn Window.no_wider_than(self, width: Int) -> Bool {
  every mark in @marks { mark.waits_since.no_wider_than(width) }
}

// Whether `lowest_backlog` is the lowest of the mark's own reading, and of these from its time on.
pub spec fn Mark.is_lowest_of(self, readings: [Reading]) -> Bool {
  none_is_lower = every each in readings {
    if each.at >= @reading.at { @lowest_backlog <= each.arrivals - each.departures }
  }

  one_is_as_low = any each in readings {
    each.at >= @reading.at and @lowest_backlog == each.arrivals - each.departures
  }

  none_is_lower and (one_is_as_low or @lowest_backlog == @reading.arrivals - @reading.departures)
}

// Whether each mark is at least an eighth of a window after the one before.
spec fn are_spaced(marks: [Mark], length: Duration) -> Bool {
  every index in 1..marks.size { time_between(marks, index - 1, index) * 8 >= length.micros() }
}

spec fn time_between(marks: [Mark], from: Int, to: Int) -> Int {
  require 0 <= from <= to < marks.size

  marks[to].reading.at.micros() - marks[from].reading.at.micros()
}

proof fn spacing_adds_up(marks: [Mark], length: Duration, from: Int, to: Int) {
  require are_spaced(marks, length), 0 <= from <= to < marks.size
  claim time_between(marks, from, to) * 8 >= (to - from) * length.micros()

  if from < to { spacing_adds_up(marks, length, from, to - 1) }
}
