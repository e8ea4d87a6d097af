# Notes

## Open questions
- **Should a pile's records of one second count as one toward the hundredth in rule 7?** They do. Dropping one cuts off the rest of that second, which may be cold, so the last place that an old report takes can cost a reading from each of the pile's probes. The next fresh report would have done the same. Refusing the old report instead would strand a backlog in a quiet yard, against rule 8.
- **Should the newest records be spared even when there's been no old report?** They aren't, since the ticket names only old reports. So in a full store, a lost batch or a late backlog can still leave a new record as the oldest acknowledged one, and dropping it cuts off its pile's earlier readings. Sparing it would give fresh reports outcome 1 instead, until the collector catches up.

## Rules that must always hold
1. A reading or a turn that was confirmed is kept until the collector acknowledges it, even through a power cut or when storage is full.
2. Only the batches that the collector hasn't acknowledged are sent again, and a batch never changes.
3. Turning a pile restarts its credit from zero, by when things happened and not by when the messages came.
4. Duplicate readings, cold spells and long silences never add credit.
5. A pile gets credit for all the unbroken time at heat that its readings show, since it was turned, had a record dropped to make room, or had a cold reading refused that isn't stored yet.
6. A stranger can't make up a reading, a turn or an ack, or shut them out by repeating a query.
7. Old reports sent again never cost the piles' credit and histories more than a hundredth of the capacity, rounded up, in newer records, even through a collector's outage. While the collector keeps up, a flood of them doesn't keep fresh ones from being confirmed or forwarded.
8. A real backlog, however old, all reaches the collector if the probe keeps sending and the collector keeps acknowledging. But it may wait for as long as fresh readings keep a hundredth of the capacity unacknowledged.
9. A reading above 100.0 degrees never adds credit.
10. The server never runs with a yard's key that can acknowledge batches.
11. No answer gives credit across a pile's latest refused turn or its latest refused cold reading, unless that's dated over a minute ahead or the server has restarted since. A cold reading never makes the server forget a refused turn, nor a turn a refused cold reading.
12. A pile passes only if `--periods` periods in a row each had the required unbroken time at heat, whatever order the reports came in.
13. Dropping or refusing a record never makes a pile pass. A refused report that's no longer remembered counts as one that hasn't come yet.
14. With `since` 0, the last period's stretch and `met` agree with `longest` and `met` in an ordinary answer at the same moment.
15. A flood of history queries doesn't keep reports from being confirmed or forwarded.
16. No period ends at a repeat, whatever order the reports came in. A repeat is a stored turn whose pile has an earlier stored turn at most `--turn-window` before it.
17. Without `--turn-window`, no turn is a repeat, so each stored turn after a history's beginning ends a period.
18. Repeating one query doesn't keep a different one from being answered.

## Other rules
- A query is a copy of another if its kind, id, pile and any `since` are the same, whoever sends it. Only the sender of the one that's waiting gets the reply.
- A pile that had its required time stays met when it cools or goes silent. A turn takes that away, and so does late news of a cold reading inside the stretch, or dropping its readings to make room.
- A refused cold reading hides the credit before it until it's stored, even a stretch that was met. Remembering only each pile's latest of each kind, until a restart, is enough, for a history too.
- Any probe's cold reading breaks a stretch, and any probe's hot reading fills a gap. A dead probe isn't noticed.
- A reading exactly at the threshold is hot, and a gap of exactly `--max-gap` is tolerated.
- A reading in the same second as a turn doesn't count, since it may have been taken before the turn. Nor does a hot reading in the same second as a cold one, even from the same probe.
- A hot reading that's dated a little ahead counts once its time has come. A cold reading or a turn takes effect at once.
- A pile that was never turned counts from its first reading that's dated after second 0, and one that was never heard of has no credit. To use a pile's number again, report a turn, and ask for its history since then.
- Restarting with another threshold, duration or gap applies it to the stored readings too.
- A refused turn is forwarded only once it has been reported again and stored. If it was refused for the capacity, a restart doesn't undo what it did to the pile's credit.
- A duplicate is confirmed and not forwarded again, unless the first copy has been dropped to make room. So the collector may get one record in two batches.
- An old report that's held back is refused like any other, so an old turn still moves `turned_at`.
- Old reports are held back below the capacity too, so raising `--capacity` gives replays only a hundredth of the new one.
- The collector has caught up when no record is unacknowledged. Data from a version that didn't track old reports is treated as having one until then.
- The hundredth is always of `--capacity`, even when memory holds far fewer records.
- A backlog has no places of its own, so it competes with any replays.
- Dropping a faulty reading to make room cuts its pile's credit and history, as dropping any record does.
- A stretch with a cold reading after it isn't going, even if that's dated ahead. If it's over `--max-gap` later, the stretch ended by silence.
- A history's `periods`, `streak` and `passed` count from its own beginning, so the demo client gives the verdict of the first packet.
- A repeat can fail a period that had no time to spare, since the readings between a turn and its last repeat count in neither period.
- A turning's length has no limit, so a pile that's really turned at least once in every `--turn-window` has one long turning.
- Starting with a lower `--capacity` drops acknowledged records down to it, and no others. If that can't be saved, or some are spared after an old report, the server starts anyway, and keeps them.
- An IPv4-mapped address, such as `[::ffff:127.0.0.1]`, counts as IPv4 in `--listen` and `--collector`, and so does a `--listen` with no host.
