# Notes

## Open questions about the spec
- **What is "the typical wait"?** We take it to be the mean time from arrival to departure of the items that left recently. The median age of those that are still waiting is only half of that in a steady queue, so it would understate the wait.
- **Over what time must departures outpace arrivals?** We ask for it since every earlier reading in a recent window, so the backlog has to be at a new low. A consumer that has just stalled then gets no forecast, and nor does a dip in a growing backlog. But the forecast for one that works in batches, or only just outpaces noisy arrivals, can come and go, unless readings are far apart.
- **What about items that were waiting at the first reading?** The counts can't say when they came, so their age has no upper bound, and we report none.

## Rules that must always hold
1. The backlog is exactly arrivals minus departures.
2. Totals that would make the backlog negative, or that go backward, are refused and change nothing. All others are accepted.
3. The oldest item's true age lies within the reported bounds, however many checkpoints were dropped.
4. The true typical wait lies within the reported bounds too.
5. A clearing time is offered only while departures outpace arrivals, since every earlier reading in the window.
6. A tracker never keeps more checkpoints than it was told to, and its window never grows past a fixed size.
7. It only drops a checkpoint that's still of use when it's full, and never one that bounds the oldest item.
8. The bounds are never wider than README.md says, and only lack an upper end for items that were waiting at the first reading.

## Other rules
- Readings may share a time. "The previous reading" is the last one with an earlier time, so repeating a reading doesn't change the forecast. The window's low point is taken from the reading that it starts at, and from the last one of each earlier time.
- The window starts at a reading that's at least `window` old, or at the first reading until there is one. It may reach back further by an eighth of `window` and one gap between readings.
- Bounds include both ends. A mean's are rounded outward to a microsecond, and a clearing time is rounded up.
- A reading that's wrongly far ahead, in its time or its totals, can't be told from a true one. It's accepted, and later ones are refused until they pass it. Starting a new tracker is the way out.
