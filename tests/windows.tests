import backlog { Reading, Tracker }
import ./helpers { reading }

test "the window is five minutes by default" {
  var tracker = Tracker.new(reading(0, 0, 0))
  tracker.record(reading(100, 1, 1))
  tracker.record(Reading { at: Moment.from_seconds(400) - 1us, arrivals: 1, departures: 1 })
  expect tracker.window_start() == reading(0, 0, 0) and tracker.typical_wait() is not none
  tracker.record(reading(400, 1, 1))
  expect tracker.window_start() == reading(100, 1, 1) and tracker.typical_wait() is none
}

test "the window follows a long run of frequent readings" {
  var tracker = Tracker.new(reading(0, 0, 0), window: 80s)
  for second in 1..=1000 {
    tracker.record(reading(second, second, second))
    start = max(second - 80, 0) / 10 * 10
    expect tracker.window_start() == reading(start, start, start)
  }
}

test "the shortest and the longest window both work over the longest time" {
  ages = 576_460_752_303
  (window, start) = each((1us, 0), (Duration.from_seconds(2 * ages), -ages))
  var tracker = Tracker.new(reading(-ages, 0, 0), window: window)
  for second in [0, ages] { tracker.record(reading(second, 0, 0)) }
  expect tracker.window_start() == reading(start, 0, 0)
}
