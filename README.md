# backlog
A consumer that's fifty thousand messages behind may be a second late or a day late. This package tells you which, from nothing but running totals of what has entered and left a first-in, first-out queue. It keeps a bounded set of checkpoints, and answers with ranges that hold the truth.

Add it with `stet add DIR you/backlog`, where DIR is this folder.

```stet
import you/backlog { Reading, Tracker }

fn main() {
  start = Clock.now()
  var tracker = Tracker.new(Reading { at: start, arrivals: 0, departures: 0 }, window: 20s)
  tracker.record(Reading { at: start + 10s, arrivals: 900, departures: 0 })
  tracker.record(Reading { at: start + 20s, arrivals: 1000, departures: 300 })
  tracker.record(Reading { at: start + 30s, arrivals: 1100, departures: 600 })

  // Totals that no queue could have are refused, and the tracker carries on as it was.
  tracker.record(Reading { at: start + 40s, arrivals: 1100, departures: 1101 }) catch refusal {
    Console.print("skipped: {refusal}")  // skipped: more items have left than have arrived
  }

  Console.print("{tracker.backlog()} waiting")  // 500 waiting
  if tracker.oldest_age() is some(age) { Console.print("oldest: {age}") }  // oldest: 20s to 30s
  if tracker.typical_wait() is some(wait) { Console.print("wait: {wait}") }  // wait: 5s to 25s
  Console.print("{tracker.forecast()}")  // clears in 25s to 25s
}
```
demo/main.stet follows a two-hour outage, and prints the true age beside the bounds. Build it with `stet build demo/main.stet -o tmp/demo`.

## Calls
Every answer is as of the latest reading, which is `tracker.latest`.

| Call | What it does |
|-|-|
| `Tracker.new(first, capacity: 256, window: 5m)` | Starts from a reading. `capacity` is the most checkpoints to keep, at least 3. `window` is how far back the typical wait and the forecast look. |
| `record(reading)` | Takes new totals. It fails with a `Refusal` if a total or the backlog is negative, or if the time or a total has gone back. |
| `backlog()` | Arrivals minus departures. |
| `oldest_age()` | `Bounds` on the oldest item's age, or none if the queue is empty. |
| `age_at(place)` | The same for the item with `place` others ahead of it. The median age is at `backlog() / 2`. |
| `typical_wait()` | `Bounds` on the mean time from arrival to departure of the items that left during the window, or none if none did. It doesn't show a stall, so alert on `oldest_age()`. |
| `forecast()` | `:clears_in(Clearing { soonest, latest })`, or why there's no such time. |
| `window_start()`, `checkpoint_count()` | The reading that the window is measured from, and how many checkpoints are kept. |
| `save(name)` | The tracker as bytes, under any name that you give its queue. It never fails, and changes nothing. |
| `Tracker.restore(saved, name, capacity: none, window: none)` | The tracker that was saved, with its saved options unless you give new ones. It fails with a `RestoreError`. |
| `summarize(trackers)` | One `Summary` of a list of trackers: their `backlog`, their `oldest_age`, and which is `furthest_behind`. It never fails, and changes nothing. |

**Bounds** have an `at_least` and an `at_most`. There's no `at_most` if the answer depends on an item that was already waiting at the first reading. If you know a time when nothing had arrived yet, make that the first reading, with totals of 0.

**The forecast** gives the time that's left at two paces: over the window, and since the previous reading. It isn't a bound, since the pace can change. A time is only given while the backlog is below the window's low point. That's the lowest backlog at `window_start()`, or at any reading since whose time is before the latest one's. Of readings that share a time, only the last counts, except that `window_start()` always does. So the previous reading is the last one with an earlier time. In place of a time the forecast may be `:empty`, `:too_early` (no time has passed), `:not_draining` (the backlog hasn't fallen since the previous reading), `:just_turned` (it has, but not below the low point) or `:barely_draining` (over 36,000 years).

**Batches.** A reading only gives a time if the departures since the previous one outweigh the arrivals. So if your consumer or your producer works in batches, the forecast can come and go, even when readings are rarer than batches. With 100 arrivals a second, a batch of 3,600 every 30s and a reading every 45s, every other gap holds 4,500 arrivals and only one batch.

To keep it steady, take readings far enough apart for the backlog to fall between them, on average, by a batch of departures plus a batch of arrivals. Items that come or go singly count as batches of one. This works at any rate, however slow, so long as each side is regular, with batches of one size that are evenly spaced. While the window holds only such readings, each after the first gives a time until the queue runs out, or `:barely_draining` if that time is too long. In the example the backlog falls by 20 a second, and has to fall by 3,601, so take readings at least 181s apart. If each second's 100 items arrive together, it's 3,700, and 185s. Rarer readings also widen the bounds, so you may want a second tracker just for the forecast.

Batches on either side can also give a time for a backlog that's growing, if the window's readings missed the dip before. The backlog dips just after a consumer's batch, and just before a producer's. If 400,000 items arrive at the start of each hour and 100 leave each second, it grows by 40,000 an hour, yet with the default window and a reading every 10s, over nine in ten give a time. That can happen when batches are further apart than `window`, when the two sides' batches are out of step, when the tracker has only just started, or when readings drift against the batches, as one every 28s does against a batch every 30s.

If each side is regular, you can rule such a time out. The queue's cycle is the time between batches, or if both sides work in batches, a common multiple of their two times: an hour, for batches every 20 and every 30 minutes. Make `window` at least one cycle, and take readings at a fixed gap that divides the cycle. Once a whole window of those readings has passed, a backlog that isn't falling from one cycle to the next gets no time. So for the hourly producer, use `window: 1h`, and ignore the first hour's times. A reading that's late or missed can still let one through.

**Thinning.** A tracker that would go over its capacity drops one checkpoint. It never drops the two oldest, which hold the bounds of the oldest item, or the newest. Of the rest, it drops one that says nothing new, or else the one whose neighbors are closest in time. An age's range is no wider than the longest gap between accepted readings, or than 2 / (capacity − 2) of the greatest age that any item has reached, whichever is more. That goes by the smallest capacity that the tracker has had, and by default the share is under 1%. The typical wait's range may be wider by one more gap, and a microsecond. A reading takes time in proportion to the capacity. With the default capacity, a month of them at one a second takes a second or two in all.

**Your part.** The bounds are only as true as the readings. Take both totals and the time together, from a clock that doesn't jump. `Clock.now()` can, so call it once for `start`, keep `began = Clock.monotonic()`, and time each reading as `start + (Clock.monotonic() - began)`. Count both totals from a moment when the queue was empty, as a log's offsets do, and count an item that's discarded as a departure. If the counters are reset, start a new tracker. Do the same if readings keep being refused. A time or a total that's wrongly far ahead is accepted, and then true ones are refused until they pass it, and the ages that follow can be false. Restoring a save from before that reading undoes it.

## Saving and restoring
A watcher that restarts with a new tracker forgets how long the queue has been stuck. So save the tracker, and restore it. The time spent down is just a gap between two readings. The package touches no file or clock, so where the bytes go is up to you. This check is run each minute with the queue's two totals, and exits. Its limits in package.stet need `may edit orders.tracker`.

```stet
import io
import you/backlog { Reading, Tracker }

const file = "orders.tracker"

fn main() -> u8 {
  [arrivals, departures] = Env.args().map(total => total.to_int() else -1) else {
    Log.line("usage: check ARRIVALS DEPARTURES")
    return 2
  }

  reading = Reading { at: Clock.now(), arrivals, departures }

  // Only a missing file starts a new tracker. A bad save or a refused reading fails the check,
  // since starting afresh would clear the alert on a queue that may still be stuck.
  var tracker = Tracker.new(reading)
  if io.exists(file) { tracker = Tracker.restore(io.read(file), "orders") }
  tracker.record(reading)
  io.save(file, tracker.save("orders"))

  Console.print("{tracker.backlog()} waiting")
  if tracker.oldest_age() is some(age) { Console.print("oldest: {age}") }
  0
}
```

**Why it can fail.** A save is `:unreadable` if it's empty, cut short, lengthened, damaged, of an unknown version, or describes something that breaks a tracker's rules. Any one changed byte is caught, and other accidents almost always are, but a deliberate forgery may not be. If it's readable and the name isn't exactly the saved one, the reason is `:wrong_queue(saved_name)`. Both reasons print.

**New options.** Giving the saved value is like giving none.
- A smaller `capacity` drops checkpoints one at a time, by the rule under "Thinning", until they fit. The oldest item's bounds, the typical wait and the forecast stay as they were. A larger one keeps them all, and has room for more.
- A different `window` starts afresh at the latest saved reading, as in a new tracker. There's no previous reading, no typical wait until an item leaves, and no clearing time until time passes. Every age keeps its bounds, and later waits are worked out from them.

**Time across a restart.** A monotonic clock means nothing to the next process, so each one has to take its own `start` from `Clock.now()`, and time its readings from that as under "Your part". Don't carry on from the saved time, which would leave out the time spent down. If the wall clock jumped or drifted in between, ages are off by that much, so keep it in sync, or use the queue's own clock if it has one. If it's behind `tracker.latest.at`, readings are refused until it catches up.

**What a save can't mend.** Counters that were reset still need a new tracker, since their totals can't be compared with the saved ones. A reading that was wrongly far ahead is saved like any other, but restoring an earlier save undoes it, so keep a few.

**The format.** The same name, options and readings always give the same bytes. Apart from the name, they take at most 4,000 bytes, plus 64 for each checkpoint. Later releases will open version 1, which is:

| Bytes | What they hold |
|-|-|
| 4 | `BKLG`, in ASCII |
| 1 | The version, which is 1 |
| Any number | A Save, in Stet's binary format (`stet doc BYTES.binary`) |
| 4 | The CRC-32 of all the bytes before these, as gzip computes it, least significant byte first |

| Record | Its fields |
|-|-|
| Save | `name` is text, and `tracker` is a Tracker. |
| Tracker | `latest` is a Reading, `previous` is a Reading or none, and `capacity` is an integer. `curve` is a list of Checkpoints, oldest first, and `window` is a Window. |
| Reading | `at`, in microseconds since 1970 began in UTC, `arrivals` and `departures`. |
| Checkpoint | The `at` and `arrivals` of a reading. |
| Window | `length`, in microseconds, and `marks`, a list of one to nine Marks, oldest first. The window starts at the first. |
| Mark | `reading` is a Reading. `lowest_backlog` is the low point, as under "The forecast", of a window that starts at that reading. `waits_since` is the Waits of the items that have left since. |
| Waits | The `count` of items, and bounds on the sum of their waits in microseconds: `at_least`, and `at_most` or none. Those two have 128 bits (`stet doc BYTES.values`). |

`save` writes every field. In a save from another program, a `previous` or an `at_most` that's left out is none, and a Waits's `count` or `at_least` is 0. So without `at_most`, the typical wait has no upper end while the window starts at that mark. A save that leaves out any other field is unreadable, and so is one that breaks a tracker's rules with those values.

The rules that a save has to keep are the claims under the types Tracker, Curve, Window and Waits.

## One summary for a topic
Give each of a topic's partitions its own tracker, and `summarize` makes one line of them all.

```stet
import you/backlog { Reading, Tracker, summarize }

fn main() {
  start = Clock.now()
  var partitions = List.filled(3, Tracker.new(Reading { at: start, arrivals: 0, departures: 0 }))
  Console.print("{summarize(partitions)}")  // empty

  partitions[0].record(Reading { at: start + 25s, arrivals: 0, departures: 0 })
  partitions[0].record(Reading { at: start + 30s, arrivals: 5000, departures: 0 })
  partitions[1].record(Reading { at: start + 10s, arrivals: 900, departures: 0 })
  partitions[1].record(Reading { at: start + 30s, arrivals: 1100, departures: 600 })

  summary = summarize(partitions)
  Console.print("{summary}")  // 5500 waiting, oldest 20s to 30s, queue 1 furthest behind
}
```

| Field | What it holds |
|-|-|
| `backlog` | The sum of the backlogs. It's an `i128`, since an Int might not hold it. |
| `oldest_age` | `Bounds` on the age of the oldest item in any of the queues, or none if nothing is waiting. |
| `furthest_behind` | The position in the list, from 0, of the queue whose oldest age has the greatest lower end, or none if nothing is waiting. A tie goes to the first. |

The age has the greatest lower end and the greatest upper end of any queue's, and no upper end if one of them has none. So it can be wider than that of the queue that's furthest behind. If one queue's is 20s to 30s and another's is 0s to 45s, the first is furthest behind, but the oldest item may be in either, and the summary says 20s to 45s.

Each tracker counts as of its own latest reading, so one that's no longer being read stops aging, and the summary doesn't show that. Trackers may have different options or have been restored, and one that's listed twice counts twice.

## What's proved
These hold for any capacity of 3 or more and any positive window, through any number of saves, restores and changes of options. Most of the claims are in backlog.stet and proved.stet.

Where an answer is called true, that's as of its tracker's latest reading, however long ago that was. It assumes that items leave in the order they came, that each reading's time and totals are exact, and that each save is one that `save` wrote.
- **Readings.** The backlog is exactly arrivals minus departures, and is never negative. A reading is refused just when the table under "Calls" says, and then changes nothing.
- **The bounds are true.** The true age of the oldest item, and of every other, lies within its bounds. So does the true mean wait of the items that have left since `window_start()`.
- **The bounds are narrow.** Ages and the typical wait keep to the widths under "Thinning". An `at_most` is missing just when the answer depends on an item that was waiting at the first reading.
- **Only a full tracker thins.** Until it does, each item's bounds come from the two readings that it arrived between. Thinning never widens the oldest item's range, though it may have done while that item was further back.
- **The window moves on.** It starts at a reading that's at least `window` old, unless it's still where it began: at the first reading, or where `window` was last changed. It never reaches back further than `window`, plus an eighth of that, plus the longest gap between readings.
- **The forecast.** A clearing time is offered just when items are waiting, time has passed, and the backlog is below the window's low point: lower than at `window_start()`, and than at the last reading of each time from then on, before the latest one's. A time that's too long is `:barely_draining` instead. What happened between readings isn't seen (see "Batches"). `soonest` and `latest` are the times at the two paces, rounded up to a microsecond. The other answers are given just when "The forecast" says.
- **What's kept is bounded.** After any call, a tracker holds at most `capacity` checkpoints, and at most nine records for its window. The proof counts those, and not bytes.
- **Restoring.** Every save opens under its own name. With its options unchanged, the tracker is identical to the one that was saved, so it gives the same answers, refusals and saves from then on. Under any other name it's the wrong queue, and the reason gives the saved name. With any one byte changed it's unreadable, whatever the name.
- **New options.** They leave the latest reading and the oldest item's bounds as they were. A new capacity keeps as many checkpoints as fit, and if they all do, every age keeps its bounds. If the window is unchanged, so are the typical wait and the forecast. A different window starts at the latest reading, with no previous reading and no typical wait.
- **Summaries.** The backlog is the exact sum, and the age and the position are as "One summary for a topic" says. The true age of the oldest item of all lies within the summary's bounds, though that item may not be in the queue that's named. The bounds are no wider than the widest of the trackers', and only lack an upper end if one of theirs does. A list of one tracker gives its own backlog and oldest age, and an empty queue at the end of the list changes nothing. The compiler only lets `summarize` read the trackers.
- **No call panics,** whatever bytes a tracker was restored from, and `record`, `save`, `restore` and `summarize` always end.

## What's only tested
- The defaults of 256 checkpoints and 5 minutes.
- Which checkpoint is thinned. That it has the lowest cost of those that may go is proved, but that the cost follows the rule under "Thinning" is only tested. So is that a smaller capacity drops the same ones as thinning one at a time.
- That a save is unreadable if it's cut short, lengthened, of an unknown version or against a tracker's rules.
- What becomes of a save that leaves out a field, and that its bounds are still true if it opens.
- How many bytes a save takes, that they're laid out as above, and that a stored save of version 1 still opens.
- That until a checkpoint is thinned, the typical wait's bounds are exactly the means of each item's. This is checked against a simulated queue that remembers every item, as are the ages and the forecast.
- The advice on readings under "Batches".
- Which `Refusal` is given, `Bounds.contains`, and how answers, summaries and reasons print.
- That the three examples above do what they say, that the check can be released with no other step, and that `stet add` warns of no loop or panic (slow/new_user.sh, which is run by hand).

Speed is only measured by hand, with test/long_run.stet, test/large_save.stet and test/large_topic.stet. A million checkpoints are saved and restored in a twentieth of a second, or in two seconds if nearly all have to be dropped. A million trackers are summarized in a fortieth of a second. No rule is left to a check at run time, except that a tracker's rules are checked on every save that's read, and that a capacity under 3, or a window that isn't positive, panics in the caller.
