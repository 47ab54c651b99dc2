fn idle_at(at: Moment) -> Reading { Reading { at, arrivals: 0, departures: 0 } }

test "a window starts just over its length ago, and keeps few marks" (gaps: List<u8>, size: u8) {
  length = (Int(size) + 1) * 4us
  var now = Moment.epoch(), window = Window.new(length, idle_at(now)), longest_gap = 0s
  for _ in 0..20 {
    for gap in gaps {
      now += Int(gap) * 1us
      longest_gap = max(longest_gap, Int(gap) * 1us)
      window.advance(idle_at(now), no_waits())
      covered = now - window.start().reading.at
      expect covered >= min(length, now - Moment.epoch())
      expect covered <= length + length / 8 + longest_gap
      expect window.marks.size <= 9
    }
  }
}
