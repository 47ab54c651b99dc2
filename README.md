# backlog
A consumer that's fifty thousand messages behind may be a second late or a day late. This package tells you which, from nothing but running totals of what has entered and left a first-in, first-out queue. It keeps a bounded set of checkpoints, and answers with ranges that hold the truth.

Add it with `stet add DIR you/backlog`, where DIR is this folder.

```stet
import you/backlog { Reading, Tracker }

fn main() {
  start = Clock.now()
  var tracker = Tracker.new(Reading { at: start, arrivals: 0, departures: 0 }, window: 20s)
  tracker.record(Reading { at: start + 10s, arrivals: 900, departures: 0 })
  tracker.record(Reading { at: start + 20s, arrivals: 1000, departures: 300 })
  tracker.record(Reading { at: start + 30s, arrivals: 1100, departures: 600 })

  // A glitch in the totals is refused, and the tracker carries on as it was.
  tracker.record(Reading { at: start + 40s, arrivals: 1100, departures: 1101 }) catch refusal {
    Console.print("skipped: {refusal}")  // skipped: more items have left than have arrived
  }

  Console.print("{tracker.backlog()} waiting")  // 500 waiting
  if tracker.oldest_age() is some(age) { Console.print("oldest: {age}") }  // oldest: 20s to 30s
  if tracker.typical_wait() is some(wait) { Console.print("wait: {wait}") }  // wait: 5s to 25s
  Console.print("{tracker.forecast()}")  // clears in 25s to 25s
}
```
demo/main.stet follows a two-hour outage, and prints the true age beside the bounds. Build it with `stet build demo/main.stet -o tmp/demo`.

## Calls
Every answer is as of the latest reading, which is `tracker.latest`.

| Call | What it does |
|-|-|
| `Tracker.new(first, capacity: 256, window: 5m)` | Starts from a reading. `capacity` is the most checkpoints to keep, at least 3. `window` is how far back the typical wait and the forecast look. |
| `record(reading)` | Takes new totals. It fails with a `Refusal` if a total or the backlog is negative, or if the time or a total has gone back. |
| `backlog()` | Arrivals minus departures. |
| `oldest_age()` | `Bounds` on the oldest item's age, or none if the queue is empty. |
| `age_at(place)` | The same for the item with `place` others ahead of it. The median age is at `backlog() / 2`. |
| `typical_wait()` | `Bounds` on the mean time from arrival to departure of the items that left during the window, or none if none did. |
| `forecast()` | `:clears_in(Clearing { soonest, latest })`, or why there's no such time. |
| `window_start()`, `checkpoint_count()` | The reading that the window is measured from, and how many checkpoints are kept. |

**Bounds** have an `at_least` and an `at_most`. There's no `at_most` if the answer depends on an item that was already waiting at the first reading. If you know a time when nothing had arrived yet, make that the first reading, with totals of 0.

**The forecast** gives the time that's left at two paces: over the window, and since the previous reading. It isn't a bound, since the pace can change. In place of a time it may be `:empty`, `:too_early` (no time has passed), `:not_draining` (the backlog hasn't fallen since the previous reading), `:just_turned` (it has, but not yet over the window) or `:barely_draining` (over 36,000 years).

**Batches.** If your consumer works in batches, a reading only gives a time if the batches since the previous one outweigh the arrivals. So the forecast can come and go even when readings are rarer than batches. With 100 arrivals a second, a batch of 3,600 every 30s and a reading every 45s, every other gap holds 4,500 arrivals and only one batch. If arrivals and batches are regular, it stays steady once readings are far enough apart for the backlog to fall by a whole batch, on average, between them. In that example it falls by 20 a second, so take them at least 3 minutes apart. Rarer readings also widen the bounds, so you may want a second tracker just for the forecast.

**Thinning.** A full tracker drops a checkpoint that says nothing new, or else the one whose neighbors are closest in time. It never drops the two around the oldest item. An age's range is no wider than the longest gap between readings, or than 2 / (capacity − 2) of the greatest age that any item has reached, whichever is more. By default that's under 1%. A reading takes time in proportion to the capacity, and a month of them at one a second takes about a second in all.

**Your part.** The bounds are only as true as the readings. Take both totals and the time together, from a clock that doesn't jump. Count both totals from a moment when the queue was empty, as a log's offsets do, and count an item that's discarded as a departure. If the counters are reset, start a new tracker.

## What's proved
- The backlog is exactly arrivals minus departures, and is never negative. A reading is refused just when the table above says, and then changes nothing.
- For any run of true readings and any capacity, the true age of the oldest item, and of every other, lies within its bounds. So does the true mean wait of the items that have left since `window_start()`. Both laws are in proved.stet.
- A clearing time is offered only if more items left than arrived, both since the previous reading and since `window_start()`, which is always a real reading. If they did and items are waiting, the forecast is a time or `:barely_draining`.
- A tracker never holds more checkpoints than its capacity after a call, and none of its calls panics, given a capacity and a window that are in range.

## What's only tested
- How narrow the bounds are: that they're as tight as the readings allow until a checkpoint is thinned, that `at_most` is only missing when it has to be, and all of "Thinning" above. Most of this is checked against a simulated queue that remembers every item.
- That the window starts about one `window` ago, and takes a fixed amount of memory.
- That `soonest` and `latest` are the times at those two paces, and when it's `:barely_draining` instead. The arithmetic for one pace is proved.
- Which `Refusal` is given, and how answers print.
