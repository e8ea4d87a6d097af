# Reviews

## 2027-01-06, at ae6f178
**No bug found.** These were tried on the built server:
- 25,600 random reports, out of order and with duplicates, ties, second 0, the highest and lowest temperatures, small capacities, kills, and restarts with another policy or `--turn-window`. Every receipt, answer, history and forwarded record matched a separate model.
- Two senders of the same 20,000 records, through five kills and five shutdowns, with a collector that loses a fifth of the batches and acks. Each record arrived in just one batch.
- A million readings in one pile and a million turns in another. Each query took under a tenth of a second, and a restart 1.3 seconds.
- 640,000 readings through 16 MB of memory, and history queries while it was nearly short. All were forwarded, and the queries caused no drop.
- Odd flags and keys, the server as its own collector, and a second server on the same port or data, also through a link.
- Data that was removed or replaced while in use, a data file that was cut, damaged or missing, and writes that failed for a while.

Not tried: a real power cut, a really full disk, and a step in the server's clock.

### For the owner to decide
Each of these was seen, and could hurt a user, but none breaks a written rule. Times are seconds ago, with `--threshold 55 --duration 1h --max-gap 30m`.

1. **A repeat can still fail a period.** With `--turn-window 10m`, a turn at 4000 and hot readings at 3900, 2100 and 300 pass. After a repeat at 3760 they don't. This is the open question in NOTES.md.
2. **A chain of repeats can hide a cold spell.** Use `--turn-window 50m --periods 2`, with a met period before 36000 and another after 6000. In between, report a turn every 3000 and readings of 20 degrees. The pile passes with streak 2, and its history shows nothing of those eight cold hours. It takes a window as long as the time between real turnings. Should a turning's length have a limit?
3. **A stranger can shut out queries.** One overheard history query, about a pile with 86,400 readings, was sent 1,000 times a second. A report was still confirmed at once, but of two runs of the demo client's `credit`, one gave up after 10 seconds and the other took 9. Rules 6 and 15 don't cover queries.
4. **A backlog waits for as long as fresh readings keep coming.** With `--capacity 100`, a full store and a collector that keeps up, an old report that was sent just after each of ten fresh ones got outcome 1 every time. It got in once they paused. Rule 8 promises more than the note on it further down NOTES.md.
5. **A pass can be lost with no warning.** With `--capacity 3`, acknowledged hot readings at 3900, 2100 and 300 pass. Another pile's reading then takes the pass away for good, and nothing is logged, since the dropped record is older than `--periods` times `--duration`.
6. **A new pile inherits the pass of an old one with its number,** if `since` is left out, as the demo client does by default. After a met hour yesterday, a turn at 4000 and one cold reading, the history says passed.
7. **A turn from a fast clock leaves the pile met.** One dated an hour ahead gets outcome 3. The pile keeps its credit meanwhile, and nothing is logged.
8. **A data file that's cut short after a crash is taken as whole,** as it might be by a bad copy. After 50 confirmed readings, a kill, and halving the contents of data/state.1, the server started with 5 of them. It logged only that it removed 35 bytes. After a clean shutdown, the same cut exits with code 4. This is the store's behavior.
9. **With too little memory for its data, the server starts but hardly answers.** With 300,000 records and `STET_MEMORY=16M`, reports and queries often got no reply, even about a pile with 6,000 readings. Restarting with `--capacity 100000` didn't help, since dropping records needs memory too. The log says why, and with 18M it worked.

Two more are as the owner has already settled them:
- A pile is met and passes across a refused cold reading after a restart, or once a later refused one has been stored, until the first is sent again.
- A pile is met on one probe's readings, though another read cold just before them and then died.

## 2027-01-06, at 0b2455f
**One bug found.** Times are seconds ago, with `--threshold 55 --duration 1h --max-gap 30m` and readings of 60 degrees, unless a case says otherwise.

### Bug: old reports that are replayed during a collector's outage can erase piles' credit for good
It takes no key. It needs an outage that fills the store, and probes that then send what they were holding.

**Input,** on the built server with `--capacity 10000`:
1. Report 10,000 readings of pile 9, a second apart from 200,000 on, and acknowledge them. Go on with one reading per batch, acknowledging each, until the last batch's number is one less than a multiple of 32 (127 here). The first reading has now been dropped.
2. Stop acknowledging. Report pile 1 a second apart from 20,000 on, one reading per batch, until 32 batches are unacknowledged.
3. **Send pile 9's first report again, once.** It gets outcome 0.
4. Go on with pile 1 through 10,002, which fills the store. It has longest 9998, is met and has passed.
5. Acknowledge the 32 batches, and the 32 that follow. Before acknowledging more, go on with pile 1 through 6,802. All 3,200 get outcome 0.

**Right answer:** pile 1 has longest 9999 and `forgotten_through` 16,802, and is met and passed. That's what the same run gives without step 3. Rule 7 lets replays cost a hundredth of the capacity, which is 100 records here. The ticket behind that rule (81bad3b) calls it a fault that "old reports sent again erase credit".

**What it did:** longest 3231, `forgotten_through` 10,034, **not met and not passed,** with no warning about the capacity. It's the same after acknowledging the rest and restarting. One replay took 6,768 readings out of the pile's credit and history. They still reached the collector. Rule 7 can be read as being only about places in the store, but this is the harm that it was written against.

**At the default capacity it needs no particular batch number.** With `--duration 72h --max-gap 1h`, 200 probes in 50 piles each had a reading every 10 minutes. As the outage began, 10,000 dropped reports were replayed, and then 1,030,000 readings were reported. When the collector came back it acknowledged every batch at once. Each probe sent its refused readings in order, trying again every 3 seconds. **42 of the 50 piles lost their pass,** and pile 1's longest went from 34 days to 2 seconds. The log advised raising `--capacity`. Without the replays, all 50 kept their pass, and pile 1 its 34 days.

### Also tried, with no bug found
On the built server:
- Syncs that take 20, 100 and 500 ms, and 40 seconds each of failing syncs, writes with no space, sends and receives, injected by strace. It recovered by itself, and every confirmed record was forwarded.
- Data from the first version (4bd0c45), with a kill at each of 15 writes, syncs and truncations while it was upgraded and shrunk. It reopened with the same credit each time. After restoring an older copy of the data, new records were forwarded, and no epoch and number named two different batches.
- About half a million readings through 16 MB, spread over 50 piles and over 65,536, with kills. A few reports got no receipt, but every confirmed one was forwarded. Filling 16, 32 and 64 MB from many piles during an outage, and draining it.
- IPv6, `localhost`, a 40-second pause of the process while busy, and the retry times up to a minute.

Steps in the server's clock were tried in a simulation only. A real power cut and a really full disk still haven't been tried.

### For the owner to decide
These were seen too, the second and third in a simulation. None clearly breaks a written rule.

1. **A probe's fast clock carries heat across a turn.** With `--duration 20s --max-gap 10s`, readings dated 70, 80 and 90 seconds ahead get outcome 3, and then the pile is turned. Sent again later, as README.md says to, they're stored. The pile is then met and passes, on readings that the server first saw before the turn.
2. **A turn that's stored while the server's clock is ahead can't be undone.** With the clock 30 days fast, report a turn by that clock, and then set it right. An hour at heat gives credit 0, even after a restart, since `turned_at` is 30 days ahead. The history says passed.
3. **A refused turn is forgotten if it ties with a refused cold reading.** Store readings at 3700, 1900 and 100. On a full disk, report 20 degrees at 50 and then a turn at 50. `turned_at` stays 0, and once the cold reading is stored the pile is met again, until the turn is sent again. It's the edge of remembering only each pile's latest.
4. **A collector that can't ever be reached isn't refused at startup.** With `--listen` on 127.0.0.1 and `--collector` on [::1], or the reverse, nothing is forwarded. The log says only that the collector isn't acknowledging batches.
