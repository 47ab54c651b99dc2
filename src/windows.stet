// Remembers where the queue stood about one window ago, without keeping every reading since.
import ./readings { Reading }

// Marks are at least this fraction of a window apart, which limits how many there are.
const steps_per_window = 8

pub type WindowLength = Duration where it > 0s

pub type Window { pub readonly length: WindowLength, pub readonly marks: List<Reading> }
  claim @marks.size >= 1

pub fn Window.new(length: WindowLength, first: Reading) -> Window {
  Window { length, marks: [first] }
}

// Returns the newest mark that's at least a window old, or the first reading if none is.
pub fn Window.start(self) -> Reading { @marks[0] }

pub fn Window.advance(edit self, reading: Reading) {
  since_last_mark = reading.at - @marks[@marks.size - 1].at
  if since_last_mark * steps_per_window >= @length { @marks.push(reading) }
  while @marks.size > 1 and reading.at - @marks[1].at >= @length { _ = @marks.remove(0) }
}
