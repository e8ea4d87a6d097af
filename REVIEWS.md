# Reviews

## 2027-01-06, at ae6f178
**No bug found.** These were tried on the built server:
- 25,600 random reports, out of order and with duplicates, ties, second 0, the highest and lowest temperatures, small capacities, kills, and restarts with another policy or `--turn-window`. Every receipt, answer, history and forwarded record matched a separate model.
- Two senders of the same 20,000 records, through five kills and five shutdowns, with a collector that loses a fifth of the batches and acks. Each record arrived in just one batch.
- A million readings in one pile and a million turns in another. Each query took under a tenth of a second, and a restart 1.3 seconds.
- 640,000 readings through 16 MB of memory, and history queries while it was nearly short. All were forwarded, and the queries caused no drop.
- Odd flags and keys, the server as its own collector, and a second server on the same port or data, also through a link.
- Data that was removed or replaced while in use, a data file that was cut, damaged or missing, and writes that failed for a while.

Not tried: a real power cut, a really full disk, and a step in the server's clock.

### For the owner to decide
Each of these was seen, and could hurt a user, but none breaks a written rule. Times are seconds ago, with `--threshold 55 --duration 1h --max-gap 30m`.

1. **A repeat can still fail a period.** With `--turn-window 10m`, a turn at 4000 and hot readings at 3900, 2100 and 300 pass. After a repeat at 3760 they don't. This is the open question in NOTES.md.
2. **A chain of repeats can hide a cold spell.** Use `--turn-window 50m --periods 2`, with a met period before 36000 and another after 6000. In between, report a turn every 3000 and readings of 20 degrees. The pile passes with streak 2, and its history shows nothing of those eight cold hours. It takes a window as long as the time between real turnings. Should a turning's length have a limit?
3. **A stranger can shut out queries.** One overheard history query, about a pile with 86,400 readings, was sent 1,000 times a second. A report was still confirmed at once, but of two runs of the demo client's `credit`, one gave up after 10 seconds and the other took 9. Rules 6 and 15 don't cover queries.
4. **A backlog waits for as long as fresh readings keep coming.** With `--capacity 100`, a full store and a collector that keeps up, an old report that was sent just after each of ten fresh ones got outcome 1 every time. It got in once they paused. Rule 8 promises more than the note on it further down NOTES.md.
5. **A pass can be lost with no warning.** With `--capacity 3`, acknowledged hot readings at 3900, 2100 and 300 pass. Another pile's reading then takes the pass away for good, and nothing is logged, since the dropped record is older than `--periods` times `--duration`.
6. **A new pile inherits the pass of an old one with its number,** if `since` is left out, as the demo client does by default. After a met hour yesterday, a turn at 4000 and one cold reading, the history says passed.
7. **A turn from a fast clock leaves the pile met.** One dated an hour ahead gets outcome 3. The pile keeps its credit meanwhile, and nothing is logged.
8. **A data file that's cut short after a crash is taken as whole,** as it might be by a bad copy. After 50 confirmed readings, a kill, and halving the contents of data/state.1, the server started with 5 of them. It logged only that it removed 35 bytes. After a clean shutdown, the same cut exits with code 4. This is the store's behavior.
9. **With too little memory for its data, the server starts but hardly answers.** With 300,000 records and `STET_MEMORY=16M`, reports and queries often got no reply, even about a pile with 6,000 readings. Restarting with `--capacity 100000` didn't help, since dropping records needs memory too. The log says why, and with 18M it worked.

Two more are as the owner has already settled them:
- A pile is met and passes across a refused cold reading after a restart, or once a later refused one has been stored, until the first is sent again.
- A pile is met on one probe's readings, though another read cold just before them and then died.
