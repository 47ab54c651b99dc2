# Notes

## Open questions about the spec
None.

## Rules that must always hold
1. The backlog is exactly arrivals minus departures.
2. A reading whose totals or backlog are negative, or whose time or totals go backward, is refused and changes nothing. All others are accepted.
3. Every item's true age, and the true typical wait, lie within the reported bounds. That holds however many checkpoints were dropped, and through any number of saves, restores and changes of options.
4. The bounds are never wider than README.md says, going by the smallest capacity that the tracker has had. They only lack an upper end for items that were waiting at the first reading.
5. A clearing time is offered only while departures outpace arrivals: since the reading that the window starts at, and since the last reading of each time from then on, before the latest one's.
6. A user who follows README.md's advice under "Batches" gets what it promises.
7. A tracker never keeps more checkpoints than it was told to, and its window never grows past a fixed size. It only drops a checkpoint that's still of use when it's full, and never one that bounds the oldest item.
8. With its options unchanged, a restored tracker can't be told from one that never stopped: it gives the same answers, refusals and saves, after any later readings.
9. A save that's damaged, or is of another queue, is refused. One that an earlier release wrote still opens. One that another program wrote from true readings, as README.md describes it, either opens with true bounds or is refused.
10. No bytes whatever make the caller crash or hang, either on restoring or in any later call.
11. A summary never fails, changes no tracker, and is true of its queues, each as of its own latest reading:
    - Its backlog is the exact sum of theirs, however large.
    - Its bounds hold the true age of the oldest item of all. They're no wider than the widest of the trackers' oldest ages, and only lack an upper end if one of those does.
    - The queue that's furthest behind has items waiting, and is the first of those whose oldest age has the greatest lower end.
    - A list of one tracker gives that tracker's own backlog and oldest age, and an empty queue at the end of a list changes nothing.

## Other rules
- Repeating a reading doesn't change the forecast.
- A reading that's wrong in several ways is refused for the first of these: a negative total, a negative backlog, an older time, fewer arrivals, fewer departures.
- Of two checkpoints that are equally good to drop, the older goes.
- Bounds include both ends, and a mean's are rounded outward to a microsecond.
- A save is checked with its saved options, so a new option never makes a bad save readable.
- Names are compared byte for byte, with no folding of case, spaces or accents.
