# Notes

## Open questions about the spec
None.

## Rules that must always hold
1. The backlog is exactly arrivals minus departures.
2. Totals that would make the backlog negative, or that go backward, are refused and change nothing. All others are accepted.
3. The oldest item's true age lies within the reported bounds, however many checkpoints were dropped.
4. The true typical wait lies within the reported bounds too.
5. A clearing time is offered only while departures outpace arrivals: since the reading that the window starts at, and since the last reading of each time from then on, before the latest one's.
6. A tracker never keeps more checkpoints than it was told to, and its window never grows past a fixed size.
7. It only drops a checkpoint that's still of use when it's full, and never one that bounds the oldest item.
8. The bounds are never wider than README.md says, going by the smallest capacity that the tracker has had. They only lack an upper end for items that were waiting at the first reading.
9. With its options unchanged, a restored tracker can't be told from one that never stopped: it gives the same answers, refusals and saves, after any later readings.
10. True ages and the true typical wait stay within their bounds, through any number of saves, restores and changes of options.
11. No bytes whatever make the caller crash or hang, either on restoring or in any later call.
12. A save that's damaged, or is of another queue, is refused. One that an earlier release wrote still opens. One that another program wrote from true readings, as README.md describes it, either opens with true bounds or is refused.
13. A summary never fails. Its backlog is the exact sum of its trackers' backlogs, however large.
14. The true age of the oldest item in any of a summary's queues, each as of its own latest reading, lies within the summary's bounds. They're no wider than the widest of its trackers' oldest ages, and only lack an upper end if one of those does.
15. The queue that's furthest behind has items waiting, and is the first of those whose oldest age has the greatest lower end.
16. A summary of one tracker gives that tracker's own backlog and oldest age.
17. Adding an empty queue to the end of the list never changes a summary.
18. Asking for a summary changes no tracker.
19. A user who follows README.md's advice under "Batches" gets what it promises.

## Other rules
- Readings may share a time, and repeating one doesn't change the forecast.
- The window starts at a reading that's at least `window` old, or until there is one, at the first reading or the one where `window` was last changed. It may reach back further by an eighth of `window` and one gap between readings.
- Bounds include both ends. A mean's are rounded outward to a microsecond, and a clearing time is rounded up.
- Damage is reported before the name is looked at, and the saved capacity is checked before a new one is applied. So a new option never makes a bad save readable.
- Names are compared byte for byte, with no folding of case, spaces or accents.
