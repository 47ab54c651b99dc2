# Reviews

## 2027-01-07, at e600e5a
**No bug found.** A reading below is (seconds, arrivals, departures).

### What was tried
- 20,000 simulated queues, with 3 million readings in all, many ties, and saves restored with new options along the way. Every age, typical wait and summary held the known truth. The ages also matched a brute-force version of the rule under "Thinning", and the kind of forecast matched one worked out from every reading.
- The largest totals and capacity, times 36,000 years apart, and windows from a microsecond to 36,000 years. Nothing panicked, and a tracker with 3 checkpoints never took more than 878 bytes to save.
- Names that are empty, are 50 MB long, hold quotes and newlines, or look like the header, and a save joined to itself.
- Speed. A month of readings at one a second takes under 2s. Three million checkpoints are saved and restored in 0.2s, and thinned to 3 in under 3s, even if every cost ties.
- The README's examples, in a new project. Its check was also run 40 times at once, with bad arguments, and with a save that's empty, cut short, behind a link, a broken link or a folder. It never started afresh.

### For the owner to decide
These follow the tickets or NOTES.md, but could mislead whoever is on call. Each has the default options.
1. **A partition that's no longer read hides in a summary.** One tracker has (0, 0, 0), (10, 100, 0), and then its readings fail for a day. Another has (0, 0, 0), (86370, 0, 0), (86380, 5, 0), (86400, 5, 0). The summary is "105 waiting, oldest 20s to 30s, queue 1 furthest behind", though queue 0's items may be a day old. Should a summary give the time of its stalest reading?
2. **A partition with a new tracker can be passed over.** Put (86400, 900000, 0), (86410, 900000, 0) in the first tracker's place. The summary is "900005 waiting, oldest at least 20s, queue 1 furthest behind". That names the queue whose 5 items are at most 30s old, and not the one whose 900,000 may be any age. Should it say which queue has no upper end?
3. **A low point is forgotten if the next reading has the same time.** (0, 100, 0), (10, 100, 100), (10, 190, 100) gives "clears in 90s to 90s", though the backlog has just gone from 0 to 90. NOTES.md allows it under "Other rules", but its rule 5 and "The forecast" in README.md both say "every earlier reading". It takes a clock that's coarser than the readings.

The owner has already settled these, and they still behave as README.md warns:
- With 100 arrivals a second, a batch of 50,000 every 10 minutes and a reading every 10s, the backlog grows without end. Yet each batch gives a time, such as "clears in 12.245103s to 1066.684445s" after an hour.
- A burst of 24,000 into an empty queue, which then drains at a steady 100 a second, never gets a clearing time. It has still "just turned" 10s before it's gone, since the empty queue is in the window.
- With 10 arrivals a second, one wrong total of 14,100 at 10s gets the next 1,399 readings refused. Then an item of 5s is said to be 1400s to 1410s old.

## 2027-01-07, a second review, at 7ec9bc9
**One small bug, in README.md's advice.** No wrong age, wait, summary or save was found.

### The bug
**A slow, regular queue's forecast comes and goes where README.md says that it's steady.**
- **Input.** One item arrives every 45s, a batch of one leaves every 10s, and there's a reading every 15s, with the default options: (0, 100, 0), (15, 100, 1), (30, 100, 3), (45, 101, 4), (60, 101, 6).
- **The right answer, by README.md.** A clearing time at each reading after the first. "Batches" says that the forecast "stays steady once readings are far enough apart for the backlog to fall by a whole batch, on average, between them", and here it falls by 1.17.
- **What it did.** It says "clears in 727.5s to 970s" at 30s, "not draining" at 45s, and "clears in 712.5s to 1140s" at 60s. With a backlog of 10,000, one reading in six is "not draining". One item every 7s, a batch of 7 every 40s and a reading every 239s does it too, at (239, 10034, 35) after (0, 10000, 0).
- **How much it matters.** It took under one arrival a second, and happened in 4 of 10,785 such schedules that meet the advice. The answer does follow "The forecast", so the two paragraphs disagree.

### What was tried
- A second tracker and a writer of saves, in Python. Its bytes matched the package's after each of 127,500 steps, with ties, new options, times before 1970 and sums of waits over 64 bits.
- The same steps in builds for JavaScript and Wasm. Every answer and save matched the native build's.
- 90 saves written by hand with a right checksum: nesting millions deep, counts up to 2^64, unknown fields, 300,000 marks, 2 million equal checkpoints, and names that aren't UTF-8. None crashed, or took a second.
- `stet release` of the package, and of the README's check in a new project. That check was killed 1,700 times at random moments, and run with no room to write. It never lost its save or left a stray file.
- 60 trackers filled in tasks, saved, restored and summarized in other orders, and writing to a tracker's fields from outside, which doesn't compile.
- The advice on ruling out a time for a growing backlog held for 1,170 schedules with under one arrival a second.

### For the owner to decide
1. **A producer that works in batches gets a time for a backlog that grows without end.** 400,000 items arrive at the start of each hour, 100 leave each second, and there's a reading every 10s, with the default options. In a day, 7,949 of 8,640 readings give a time, such as "clears in 410s to 410s" at (3590, 400000, 359000), while the backlog grows by 40,000 an hour. That follows the rule, but "Batches" only warns of consumers, and these arrivals are "regular". With a window of an hour, there's no time after the first hour. Should README.md say so?
2. **A large capacity is slow even if it's never reached.** With a capacity of a million, a month of readings at one a second takes 99s if the consumer stays a day behind, against 1.5s by default. README.md does say that a reading's time goes with the capacity, and at 40 microseconds each it only matters when replaying history. Is that a use to support?
3. **A save written by another program can turn "no upper end" into 0s.** Stet's binary format says that an optional field can be left out, and README.md gives a Waits's `at_most` as optional, with no default. Write the save of (0, 5, 0), (10, 5, 2) without that field, and it opens with a typical wait of "0s to 0s" in place of "at least 0s". The package's own saves always write it. Is the format meant for other writers?

Also, README.md says that Stet counts a save's types among "your program's saved types". In a project made with `stet add`, `stet accept` says that there are none to record. That does no harm.
