// A length of time that's only known to lie in a range.

// Both ends are included. There's no `at_most` if the answer depends on an item that was already
// waiting at the first reading, since that could have arrived at any time before.
pub data Bounds { at_least: Duration, at_most: Duration? }

pub Bounds is Shown {
  fn text(self) -> Text {
    most = @at_most else return "at least {@at_least}"
    "{@at_least} to {most}"
  }
}

pub fn Bounds.contains(self, time: Duration) -> Bool {
  @at_least <= time and (@at_most is not some(most) or time <= most)
}

// Returns bounds on the longer of two times. Where the ranges overlap, either time may be the
// longer, so the two ends needn't come from the same range.
pub fn of_longer(a: Bounds, b: Bounds) -> Bounds {
  Bounds {
    at_least: max(a.at_least, b.at_least),
    at_most: if a.at_most is some(x) and b.at_most is some(y) { max(x, y) } else { none },
  }
}
