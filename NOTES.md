# Notes

## Rules that must always hold
1. A reading or a turn that was confirmed is kept until the collector acknowledges it, even through a power cut or when storage is full.
2. Only the batches that the collector hasn't acknowledged are sent again, and a batch never changes.
3. Turning a pile restarts its credit from zero, by when things happened and not by when the messages came.
4. Duplicate readings, cold spells, long silences and readings above 100.0 degrees never add credit.
5. A pile gets credit for all the unbroken time at heat that its readings show, since it was turned, had a record dropped to make room, or had a cold reading refused that isn't stored yet.
6. No answer gives credit across a pile's latest refused turn or its latest refused cold reading, unless that's dated over a minute ahead or the server has restarted since. Neither kind makes the server forget the other.
7. A pile passes only if `--periods` periods in a row each had the required unbroken time at heat, and no period ends at a repeat, whatever order the reports came in.
8. Dropping or refusing a record never makes a pile pass. A refused report that's no longer remembered counts as one that hasn't come yet.
9. With `since` 0, the last period's stretch and `met` agree with `longest` and `met` in an ordinary answer at the same moment.
10. A stranger can't make up a reading, a turn or an ack, and the server never runs with a yard's key that can acknowledge batches.
11. A flood of queries of either kind doesn't shut out reports, acks or forwarding, and repeating one query doesn't keep a different one from being answered.
12. Old reports sent again never cost the piles' credit and histories more than a hundredth of the capacity, rounded up, in newer records, even through a collector's outage. The exception is that dropping a record cuts off its pile's others of the same second, even beyond the hundredth. While the collector keeps up, a flood of old reports doesn't keep fresh ones from being confirmed or forwarded.
13. A real backlog, however old, all reaches the collector if the probe keeps sending and the collector keeps acknowledging. But it may wait for as long as fresh readings keep a hundredth of the capacity unacknowledged.

## Other rules
- A query is a copy of another if its kind, id, pile and any `since` are the same.
- A duplicate is confirmed and not forwarded again, unless the first copy has been dropped to make room. So the collector may get one record in two batches.
- A refused turn is forwarded only once it has been reported again and stored. If it was refused for the capacity, or held back as an old report, it moves `turned_at` for good, and a restart doesn't undo that.
- The hundredth that limits old reports is always of `--capacity` as it's now set, even when memory holds far fewer records.
- A backlog of old reports has no places of its own, so it competes with any replays.
- Data from a version that didn't track old reports is treated as having one, until the collector has acknowledged everything.
- A turning's length has no limit, so a pile that's really turned at least once in every `--turn-window` has one long turning.
- Starting with a lower `--capacity` drops acknowledged records down to it, and no others. If that can't be saved, or some are spared after an old report, the server starts anyway, and keeps them.
- An IPv4-mapped address, such as `[::ffff:127.0.0.1]`, counts as IPv4 in `--listen` and `--collector`, and so does a `--listen` with no host.
