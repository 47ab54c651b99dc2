# Notes

## Open questions about the spec
- **What is "the typical wait"?** We take it to be the mean time from arrival to departure of the items that left recently. The median age of those that are still waiting is only half of that in a steady queue, so it would understate the wait. But ours doesn't show a stall: it can be 0s to 2s when the oldest item has waited 290s. Should it count the items that are still waiting?
- **Over what time must departures outpace arrivals?** We ask for it since every earlier reading in a recent window, so the backlog has to be at a new low. A consumer that has just stalled then gets no forecast, and nor does a dip in a growing backlog. But the forecast for one that works in batches, or only just outpaces noisy arrivals, can come and go, unless readings are far apart. And a growing backlog can still get a time if the window missed its last dip, as with batches every 10 minutes and the default window. Should a time wait for a full window, or for several new lows? That would give fewer false ones, and make true ones later.
- **What about items that were waiting at the first reading?** The counts can't say when they came, so their age has no upper bound, and we report none.
- **Which checkpoints "matter least"?** We go by time alone, so that a lone item's age is known as well as a burst's. A million items that came in one second of a day's outage can then have a range of 7 minutes. Weighing by items would sharpen the median and the typical wait, but give up the limit on every item's range.
- **Should a reading that's far ahead be refused?** We accept it, since the counts can't tell it from a burst, and true ones are then refused until they pass it. One total that was 140s of arrivals too high cost 139 readings, and then gave an age of 140s for an item of 5s. An optional limit on the rate and the gap would catch that, but would refuse a real burst that's over it.

## Rules that must always hold
1. The backlog is exactly arrivals minus departures.
2. Totals that would make the backlog negative, or that go backward, are refused and change nothing. All others are accepted.
3. The oldest item's true age lies within the reported bounds, however many checkpoints were dropped.
4. The true typical wait lies within the reported bounds too.
5. A clearing time is offered only while departures outpace arrivals, since every earlier reading in the window.
6. A tracker never keeps more checkpoints than it was told to, and its window never grows past a fixed size.
7. It only drops a checkpoint that's still of use when it's full, and never one that bounds the oldest item.
8. The bounds are never wider than README.md says, and only lack an upper end for items that were waiting at the first reading.

## Other rules
- Readings may share a time. "The previous reading" is the last one with an earlier time, so repeating a reading doesn't change the forecast. The window's low point is taken from the reading that it starts at, and from the last one of each earlier time.
- The window starts at a reading that's at least `window` old, or at the first reading until there is one. It may reach back further by an eighth of `window` and one gap between readings.
- Bounds include both ends. A mean's are rounded outward to a microsecond, and a clearing time is rounded up.
