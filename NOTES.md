# Notes

## Open questions
- **Should old reports be held back below the capacity too?** The ticket says only at capacity, and that's what is done. So after `--capacity` is raised, replays can fill the new room, and then keep out more than rule 7 allows until they're acknowledged.
- **Should the hundredth shrink when memory holds far fewer records than `--capacity`?** It doesn't, as the ticket says. If memory holds 100,000 and the capacity is a million, replays can take a tenth of the places.
- **Should a backlog have places of its own?** It has none, since the ticket counts unacknowledged records of any kind. So rule 8 needs the count to dip below the hundredth now and then. A backlog waits while fresh readings keep it up, and competes with any replays, which look just the same.
- **Should dropping a faulty reading leave the credit before it alone?** It doesn't. A fault breaks no stretch, but rule 5 has credit count from any record that was dropped to make room, and that was kept.

## Rules that must always hold
1. A reading or a turn that was confirmed is kept until the collector acknowledges it, even through a power cut or when storage is full.
2. Only the batches that the collector hasn't acknowledged are sent again, and a batch never changes.
3. Turning a pile restarts its credit from zero, by when things happened and not by when the messages came.
4. Duplicate readings, cold spells and long silences never add credit.
5. A pile gets credit for all the unbroken time at heat that its readings show, since it was turned, had a record dropped to make room, or had a cold reading refused that isn't stored yet.
6. A stranger can't make up a reading, a turn or an ack, or shut them out by repeating a query.
7. Old reports sent again, however many, never keep out more than a hundredth of the capacity, rounded up, in records newer than they are. A flood of them doesn't keep fresh ones from being confirmed or forwarded.
8. A real backlog, however old, all reaches the collector if the probe keeps sending and the collector keeps acknowledging.
9. A reading above 100.0 degrees never adds credit.
10. The server never runs with a yard's key that can acknowledge batches.
11. No answer gives credit across a pile's latest refused turn or cold reading, unless that's dated over a minute ahead or the server has restarted since.

## Other rules
- A pile that had its required time stays met when it cools or goes silent. A turn takes that away, and so does late news of a cold reading inside the stretch, or dropping its readings to make room.
- A refused cold reading hides the credit before it until it's stored, even a stretch that was met. Remembering only each pile's latest, until a restart, is enough.
- Any probe's cold reading breaks a stretch, and any probe's hot reading fills a gap. A dead probe isn't noticed.
- A reading exactly at the threshold is hot, and a gap of exactly `--max-gap` is tolerated.
- A reading in the same second as a turn doesn't count, since it may have been taken before the turn. Nor does a hot reading in the same second as a cold one, even from the same probe.
- A hot reading that's dated a little ahead counts once its time has come. A cold reading or a turn takes effect at once.
- A pile that was never turned counts from its first reading that's dated after second 0, and one that was never heard of has no credit. To use a pile's number again, report a turn.
- Restarting with another threshold, duration or gap applies it to the stored readings too.
- A refused turn is forwarded only once it has been reported again and stored. If it was refused for the capacity, a restart doesn't undo what it did to the pile's credit.
- A duplicate is confirmed and not forwarded again, unless the first copy has been dropped to make room. So the collector may get one record in two batches.
- An old report that's held back is refused like any other, so an old turn still moves `turned_at`.
- Starting with a lower `--capacity` drops acknowledged records down to it, and no others. If that can't be saved, the server starts anyway, and keeps them.
