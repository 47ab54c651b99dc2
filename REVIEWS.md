# Reviews

## 2027-01-07, at e600e5a
**No bug found.** A reading below is (seconds, arrivals, departures).

### What was tried
- 20,000 simulated queues, with 3 million readings in all, many ties, and saves restored with new options along the way. Every age, typical wait and summary held the known truth. The ages also matched a brute-force version of the rule under "Thinning", and the kind of forecast matched one worked out from every reading.
- The largest totals and capacity, times 36,000 years apart, and windows from a microsecond to 36,000 years. Nothing panicked, and a tracker with 3 checkpoints never took more than 878 bytes to save.
- Names that are empty, are 50 MB long, hold quotes and newlines, or look like the header, and a save joined to itself.
- Speed. A month of readings at one a second takes under 2s. Three million checkpoints are saved and restored in 0.2s, and thinned to 3 in under 3s, even if every cost ties.
- The README's examples, in a new project. Its check was also run 40 times at once, with bad arguments, and with a save that's empty, cut short, behind a link, a broken link or a folder. It never started afresh.

### For the owner to decide
These follow the tickets or NOTES.md, but could mislead whoever is on call. Each has the default options.
1. **A partition that's no longer read hides in a summary.** One tracker has (0, 0, 0), (10, 100, 0), and then its readings fail for a day. Another has (0, 0, 0), (86370, 0, 0), (86380, 5, 0), (86400, 5, 0). The summary is "105 waiting, oldest 20s to 30s, queue 1 furthest behind", though queue 0's items may be a day old. Should a summary give the time of its stalest reading?
2. **A partition with a new tracker can be passed over.** Put (86400, 900000, 0), (86410, 900000, 0) in the first tracker's place. The summary is "900005 waiting, oldest at least 20s, queue 1 furthest behind". That names the queue whose 5 items are at most 30s old, and not the one whose 900,000 may be any age. Should it say which queue has no upper end?
3. **A low point is forgotten if the next reading has the same time.** (0, 100, 0), (10, 100, 100), (10, 190, 100) gives "clears in 90s to 90s", though the backlog has just gone from 0 to 90. NOTES.md allows it under "Other rules", but its rule 5 and "The forecast" in README.md both say "every earlier reading". It takes a clock that's coarser than the readings.

The owner has already settled these, and they still behave as README.md warns:
- With 100 arrivals a second, a batch of 50,000 every 10 minutes and a reading every 10s, the backlog grows without end. Yet each batch gives a time, such as "clears in 12.245103s to 1066.684445s" after an hour.
- A burst of 24,000 into an empty queue, which then drains at a steady 100 a second, never gets a clearing time. It has still "just turned" 10s before it's gone, since the empty queue is in the window.
- With 10 arrivals a second, one wrong total of 14,100 at 10s gets the next 1,399 readings refused. Then an item of 5s is said to be 1400s to 1410s old.
