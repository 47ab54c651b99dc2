// A length of time that's only known to lie in a range.

// Both ends are included. There's no `at_most` if the answer depends on an item that was already
// waiting at the first reading, since that could have arrived at any time before.
pub data Bounds { at_least: Duration, at_most: Duration? }

pub Bounds is Shown {
  fn text(self) -> Text {
    most = @at_most else return "at least {@at_least}"
    "{@at_least} to {most}"
  }
}

pub fn Bounds.contains(self, time: Duration) -> Bool {
  @at_least <= time and (@at_most is not some(most) or time <= most)
}
