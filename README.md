# backlog
A consumer that's fifty thousand messages behind may be a second late or a day late. This package tells you which, from nothing but running totals of what has entered and left a first-in, first-out queue. It gives ranges that hold the oldest item's age and the typical wait, and forecasts when the backlog will clear.

## A first use
Add the package with `stet add DIR you/backlog`, where DIR is this folder. Then give a tracker *readings*, each of which is a time and the queue's two totals.

```stet
import you/backlog { Reading, Tracker }

fn main() {
  start = Clock.now()
  var tracker = Tracker.new(Reading { at: start, arrivals: 0, departures: 0 }, window: 20s)
  tracker.record(Reading { at: start + 10s, arrivals: 900, departures: 0 })
  tracker.record(Reading { at: start + 20s, arrivals: 1000, departures: 300 })
  tracker.record(Reading { at: start + 30s, arrivals: 1100, departures: 600 })

  // Totals that no queue could have are refused, and the tracker carries on as it was.
  tracker.record(Reading { at: start + 40s, arrivals: 1100, departures: 1101 }) catch refusal {
    Console.print("skipped: {refusal}")  // skipped: more items have left than have arrived
  }

  Console.print("{tracker.backlog()} waiting")  // 500 waiting
  if tracker.oldest_age() is some(age) { Console.print("oldest: {age}") }  // oldest: 20s to 30s
  if tracker.typical_wait() is some(wait) { Console.print("wait: {wait}") }  // wait: 5s to 25s
  Console.print("{tracker.forecast()}")  // clears in 25s to 25s
}
```

For a longer example, demo/main.stet follows a two-hour outage, and prints the true age beside the bounds. Build it with `stet build demo/main.stet -o tmp/demo`.

## Your part
The answers are only as true as your readings.
- **Take both totals and the time together.**
- **Use a clock that doesn't jump.** `Clock.now()` can jump, so call it once for `start`, keep `began = Clock.monotonic()`, and time each reading as `start + (Clock.monotonic() - began)`.
- **Count both totals from a moment when the queue was empty,** as a log's offsets do. Count an item that's discarded as a departure.
- **Start from totals of 0 if you can.** An item that was already waiting at the first reading could be any age. If you know a time when nothing had arrived yet, make that the first reading.
- **Start a new tracker if the counters are reset,** or if readings keep being refused. A saved tracker can't carry on after a reset either.
- **Beware of a time or a total that's wrongly far ahead.** It's accepted and saved like any other. True readings are then refused until they pass it, and the ages that follow can be false. Restoring an earlier save undoes it, so keep a few.

## Calls
Every answer is as of the latest reading, which is `tracker.latest`.

| Call | What it does |
|-|-|
| `Tracker.new(first, capacity: 256, window: 5m)` | Starts from a reading. |
| `record(reading)` | Takes new totals. It fails with a `Refusal`, and changes nothing, if a total or the backlog is negative, or if the time or a total has gone back. Readings may share a time. |
| `backlog()` | Returns arrivals minus departures. |
| `oldest_age()` | Returns `Bounds` on the oldest item's age, or none if the queue is empty. |
| `age_at(place)` | Does the same for the item with `place` others ahead of it. The median age is at `backlog() / 2`. |
| `typical_wait()` | Returns `Bounds` on the mean time from arrival to departure of the items that left during the window, or none if none did. It doesn't show a stall, so alert on `oldest_age()`. |
| `forecast()` | Says when the backlog will clear, or why it can't say. |
| `window_start()` | Returns the reading that the window starts at. |
| `checkpoint_count()` | Returns how many checkpoints are kept. |

`Bounds` have an `at_least` and an `at_most`. There's no `at_most` if the answer depends on an item that was already waiting at the first reading.

**`capacity`** is the most *checkpoints* to keep. Each is a past reading's time and total of arrivals, and the ages are worked out from them. A capacity under 3 panics.

**`window`** is how far back the typical wait and the forecast look. A window that isn't positive panics. The window starts at the first reading, and later moves on to readings that are at least `window` old. It never reaches back further than `window`, plus an eighth of that, plus the longest gap between readings.

## The forecast
The forecast compares the backlog with two earlier ones.
- The *previous reading* is the last one with an earlier time than the latest. There's none until time has passed since the window's start.
- The *low point* is the lowest backlog at `window_start()`, or at any reading since whose time is before the latest one's. Of readings that share a time, only the last counts, except that `window_start()` always does.

The answer is the first of these that applies.

| Answer | When it's given |
|-|-|
| `:empty` | Nothing is waiting. |
| `:too_early` | There's no previous reading. |
| `:not_draining` | The backlog hasn't fallen since the previous reading. |
| `:just_turned` | It has fallen, but not below the low point. |
| `:barely_draining` | It's below the low point, but one of the two times in the next row is too long for a Duration, which holds some 36,000 years. |
| `:clears_in(Clearing { soonest, latest })` | It's below the low point. The two times are what's left at the pace over the window and at the pace since the previous reading, rounded up to a microsecond. |

A clearing time isn't a bound, since the pace can change. If your producer or your consumer works in batches, read "Batches" before you rely on one.

## Saving and restoring
A watcher that restarts with a new tracker forgets how long the queue has been stuck, so save the tracker and restore it. The time spent down is then just a gap between two readings.

`tracker.save(name)` returns the tracker as bytes, under any name that you give its queue. It never fails, and changes nothing. `Tracker.restore(saved, name)` returns the tracker that was saved. The package touches no file or clock, so where the bytes go is up to you.

This check is run each minute with the queue's two totals, and exits. Its limits in package.stet need `may edit orders.tracker`.

```stet
import io
import you/backlog { Reading, Tracker }

const file = "orders.tracker"

fn main() -> u8 {
  [arrivals, departures] = Env.args().map(total => total.to_int() else -1) else {
    Log.line("usage: check ARRIVALS DEPARTURES")
    return 2
  }

  reading = Reading { at: Clock.now(), arrivals, departures }

  // Only a missing file starts a new tracker. A bad save or a refused reading fails the check,
  // since starting afresh would clear the alert on a queue that may still be stuck.
  var tracker = Tracker.new(reading)
  if io.exists(file) { tracker = Tracker.restore(io.read(file), "orders") }
  tracker.record(reading)
  io.save(file, tracker.save("orders"))

  Console.print("{tracker.backlog()} waiting")
  if tracker.oldest_age() is some(age) { Console.print("oldest: {age}") }
  0
}
```

### Why restoring can fail
It fails with a `RestoreError`, which you can print.
- `:unreadable` means that the save is empty, cut short, lengthened, damaged, of an unknown version, or against a tracker's rules. Any one changed byte is caught, and other accidents almost always are, but a deliberate forgery may not be.
- `:wrong_queue(saved_name)` means that the save is readable, but the name isn't exactly the saved one.

### Time across a restart
A monotonic clock means nothing to the next process, so each process has to take its own `start` from `Clock.now()`. Don't carry on from the saved time, which would leave out the time spent down.

If the wall clock jumped or drifted in between, ages are off by that much. So keep it in sync, or use the queue's own clock if it has one. If the clock is behind `tracker.latest.at`, readings are refused until it catches up.

### New options
`restore` also takes `capacity` and `window`. Leaving one out is like giving its saved value.
- A smaller `capacity` drops checkpoints one at a time, by the rule under "Thinning", until they fit. The oldest item's bounds, the typical wait and the forecast stay as they were. A larger one keeps every checkpoint, and has room for more.
- A different `window` starts afresh at the latest saved reading, as in a new tracker. There's no previous reading until time passes, and no typical wait until an item leaves. Every age keeps its bounds, and later waits are worked out from them.

## One summary for a topic
Give each of a topic's partitions its own tracker, and `summarize` makes one `Summary` of them all. It never fails, and changes nothing. The trackers may have different options or have been restored, and one that's listed twice counts twice.

```stet
import you/backlog { Reading, Tracker, summarize }

fn main() {
  start = Clock.now()
  var partitions = List.filled(3, Tracker.new(Reading { at: start, arrivals: 0, departures: 0 }))
  Console.print("{summarize(partitions)}")  // empty

  partitions[0].record(Reading { at: start + 25s, arrivals: 0, departures: 0 })
  partitions[0].record(Reading { at: start + 30s, arrivals: 5000, departures: 0 })
  partitions[1].record(Reading { at: start + 10s, arrivals: 900, departures: 0 })
  partitions[1].record(Reading { at: start + 30s, arrivals: 1100, departures: 600 })

  summary = summarize(partitions)
  Console.print("{summary}")  // 5500 waiting, oldest 20s to 30s, queue 1 furthest behind
}
```

| Field | What it holds |
|-|-|
| `backlog` | The sum of the backlogs. It's an `i128`, since an Int might not hold it. |
| `oldest_age` | `Bounds` on the age of the oldest item in any of the queues, or none if nothing is waiting. |
| `furthest_behind` | The position in the list, from 0, of the queue whose oldest age has the greatest lower end, or none if nothing is waiting. A tie goes to the first. |

The summary's age has the greatest lower end and the greatest upper end of any queue's, and no upper end if one of them has none. So it can be wider than that of the queue that's furthest behind. If one queue's age is 20s to 30s and another's is 0s to 45s, the first is furthest behind, but the oldest item may be in either, and the summary says 20s to 45s.

Each tracker counts as of its own latest reading. One that's no longer being read stops aging, and the summary doesn't show that.

## Batches
Batches can mislead the forecast in two ways. The advice for both needs each side of the queue to be *regular*, with batches of one size that are evenly spaced. Items that come or go singly count as batches of one.

### A forecast that comes and goes
A reading only gives a time if the departures since the previous one outweigh the arrivals. Suppose that 100 items arrive each second, 3,600 leave every 30s, and you take a reading every 45s. Readings are rarer than batches, yet every other gap holds 4,500 arrivals and only one batch, and gives no time.

**Take readings far enough apart for the backlog to fall between them, on average, by a batch of departures plus a batch of arrivals.** This works at any rate, however slow. While the window holds only such readings, each after the first gives a time until the queue runs out, or `:barely_draining` if that time is too long.

The backlog above falls by 20 a second, and has to fall by 3,601, so take readings at least 181s apart. If each second's 100 items arrive together, it has to fall by 3,700, which takes 185s. Rarer readings also widen the bounds, so you may want a second tracker just for the forecast.

### A time for a backlog that's growing
The backlog dips just after a consumer's batch, and just before a producer's. If the window's readings missed the last dip, the next one looks like progress. Suppose that 400,000 items arrive at the start of each hour, and 100 leave each second. The backlog grows by 40,000 an hour, yet with the default window and a reading every 10s, over nine in ten give a time.

That can happen when batches are further apart than `window`, when the two sides' batches are out of step, or when the tracker has only just started. It can also happen when readings drift against the batches, as one every 28s does against a batch every 30s.

**Make `window` at least one cycle, and take readings at a fixed gap that divides the cycle.** The *cycle* is the time between batches. If both sides work in batches, it's a common multiple of their two times, such as an hour for batches every 20 and every 30 minutes.

Once a whole window of those readings has passed, a backlog that isn't falling from one cycle to the next gets no time. So for the hourly producer, use `window: 1h`, and ignore the first hour's times. A reading that's late or missed can still let one through.

## Thinning
A tracker that would go over its capacity drops one checkpoint. It never drops the newest, or the two oldest, which hold the bounds of the oldest item. Of the rest, it drops one that says nothing new, or else the one whose neighbors are closest in time.

An age's range is never wider than the greater of these:
- the longest gap between accepted readings
- 2 / (capacity − 2) of the greatest age that any item has reached, which by default is under 1%

That goes by the smallest capacity that the tracker has had. The typical wait's range may be wider by one more gap, and a microsecond.

## Speed
A reading takes time in proportion to the capacity. With the default capacity, a month of readings at one a second takes a second or two in all. A million checkpoints are saved and restored in a twentieth of a second, or in two seconds if nearly all have to be dropped. A million trackers are summarized in a fortieth of a second.

## The format of a save
The same name, options and readings always give the same bytes. Apart from the name, they take at most 4,000 bytes, plus 64 for each checkpoint. Later releases will open version 1, which is laid out as follows.

| Bytes | What they hold |
|-|-|
| 4 | `BKLG`, in ASCII |
| 1 | The version, which is 1 |
| Any number | A Save, in Stet's binary format (`stet doc BYTES.binary`) |
| 4 | The CRC-32 of all the bytes before these, as gzip computes it, least significant byte first |

| Record | Its fields |
|-|-|
| Save | `name` is text, and `tracker` is a Tracker. |
| Tracker | `latest` is a Reading, `previous` is a Reading or none, and `capacity` is an integer. `curve` is a list of Checkpoints, oldest first, and `window` is a Window. |
| Reading | `at`, in microseconds since 1970 began in UTC, `arrivals` and `departures`. |
| Checkpoint | The `at` and `arrivals` of a reading. |
| Window | `length`, in microseconds, and `marks`, a list of one to nine Marks, oldest first. The window starts at the first. |
| Mark | `reading` is a Reading. `lowest_backlog` is the low point, as under "The forecast", of a window that starts at that reading. `waits_since` is the Waits of the items that have left since. |
| Waits | The `count` of items, and bounds on the sum of their waits in microseconds: `at_least`, and `at_most` or none. Those two have 128 bits (`stet doc BYTES.values`). |

A save has to keep a tracker's rules, which are the claims under the types Tracker, Curve, Window and Waits.

`save` writes every field, but another program may leave out four of them. A missing `previous` or `at_most` is read as none, and a Waits's missing `count` or `at_least` as 0. The save still has to keep the rules with those values. Without `at_most`, the typical wait has no upper end while the window starts at that mark. A save that leaves out any other field is unreadable.

## What's proved
These hold for any capacity and window, through any number of saves, restores and changes of options. Most of the claims are in backlog.stet and proved.stet.

An answer that's called true is true as of its tracker's latest reading, however long ago that was. The proofs of that assume that items leave in the order they came, that each reading's time and totals are exact, and that each save is one that `save` wrote.
- **The backlog is exact,** and is never negative. A reading is refused just when "Calls" says, and then changes nothing.
- **The bounds are true.** They hold the true age of every waiting item, and the true mean wait of the items that have left since `window_start()`.
- **The bounds are narrow.** They keep to the widths under "Thinning", and lack an `at_most` just when "Calls" says.
- **Only a full tracker thins.** Until it does, each item's bounds come from the two readings that it arrived between. Thinning never widens the oldest item's range, though it may have done while that item was further back.
- **The window moves on** as "Calls" says, from the first reading or from where `window` was last changed.
- **The forecast follows its table,** in both the answer and the two times. It doesn't see what happened between readings.
- **What's kept is bounded.** After any call, a tracker holds at most `capacity` checkpoints, and at most nine marks for its window. The proof counts those, and not bytes.
- **Every save opens under its own name.** With its options unchanged, the tracker is identical to the one that was saved, so it gives the same answers, refusals and saves from then on. Under any other name it's the wrong queue, and the reason gives the saved name. With any one byte changed it's unreadable, whatever the name.
- **New options keep the latest reading,** and keep or change the rest as "New options" says. The exception is which checkpoints go, which is only tested.
- **A summary's three fields are as its section says.** Its bounds hold the true age of the oldest item of all, and are no wider than the widest of the trackers'. A list of one tracker gives its own backlog and oldest age, and an empty queue at the end of the list changes nothing. The compiler only lets `summarize` read the trackers.
- **No call panics** if its options are in range, whatever bytes a tracker was restored from. `record`, `save`, `restore` and `summarize` always end.

Only two things are left to a check at run time: that the options you pass are in range, and that a save that's read keeps a tracker's rules.

## What's only tested
- The defaults of 256 checkpoints and 5 minutes.
- Which checkpoint is thinned. That it has the lowest cost of those that may go is proved, but that the cost follows the rule under "Thinning" is only tested. So is that a smaller capacity drops the same ones as thinning one at a time.
- That a save is unreadable if it's cut short, lengthened, of an unknown version or against a tracker's rules.
- What becomes of a save that leaves out a field, and that its bounds are still true if it opens.
- How many bytes a save takes, that they're laid out as above, and that stored saves of version 1 still open.
- That until a checkpoint is thinned, the typical wait's bounds are exactly the means of each item's. This is checked against a simulated queue that remembers every item, as are the ages and the forecast.
- The advice on readings under "Batches".
- Which `Refusal` is given, `Bounds.contains`, and how answers, summaries and reasons print.
- That the three examples above do what they say, that the check can be released with no other step, and that `stet add` warns of no loop or panic (slow/new_user.sh, which is run by hand).

Speed is only measured by hand, with test/long_run.stet, test/large_save.stet and test/large_topic.stet.
