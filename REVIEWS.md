# Reviews

## 2027-01-07, at 4536a53
One bug, which needs a small memory limit. No wrong answer was found.

### Bug: with a large book and little memory, the server crashes
- **Input.** Start on new data with `STET_MEMORY=160M`, which stands for a small container's limit. Stream a million adds, reading the acknowledgments. Add number i, from 1, has id i and quantity 5. If i is even it's a bid at 10,000 − i mod 1,000, and otherwise an ask at 10,001 + i mod 1,000. Wait a second, and send SIGTERM.
- **Right answer.** It keeps serving, and then stops cleanly. README.md allows a million orders, and NOTES.md says that a message gets status 8 when memory is short. The same input ends with exit code 0 at 32M (with status 8), 64M, 128M and 256M.
- **What it did.** It accepted them all, and then died with `task stopped: Memory`, a stack trace and exit code 101, which NOTES.md doesn't list. That was 7 runs of 7: four before the SIGTERM, and three after it.
- **It can also die in mid-feed.** With `STET_MEMORY=128M`, bids at i and asks at 4,294,967,295 − 3i, it died after about 580,000 acknowledgments in 5 runs of 11, with no status 8 first.
- No acknowledged event was lost, and a restart worked. It wasn't seen at 256M or more.

### Known gaps, for the owner to decide
Each is as README.md or NOTES.md describes it, and each was tried. "The opening" is TICKET.md's four adds.
1. **A clear during a pause carries the weights, even with carrying off.** After `carry off`, the opening, `pause`, a clear, `resume` and the opening, day 2's `mean_squared_error` is 98.01, where a day from zero has 100. Nothing in the score shows that. The ticket says that a clear zeroes them, with no exception. Should it? This is the open question in NOTES.md.
2. **With carrying off, README.md's way to test on a later day tests zero weights.** The training day's closing clear zeroes them before the `pause`, so the test day's `r_squared` is 0 and its `hit_rate` is null. Pausing before that clear would keep them, but only by gap 1. So settle the two together.
3. **After a crash, a log that has lost its end opens as if it were whole.** After the opening, `carry off`, a clear, the opening and a kill, a log cut just after event 4 opened at event 4 with carrying on, and printed no warning. A feed can resend its events, but that doesn't bring back a client's setting. Is that acceptable for a copy of the data that was cut short?
4. **A duplicate is known by its number alone.** A different day that's numbered from 1 again has its first messages ignored with status 6, including its opening clear, and the rest is applied to the old day's book. Only the statuses show it. Should a feed be stopped there?
5. **A stop that can't save its snapshot still exits with 0.** With a million orders and `STET_MEMORY=128M`, only a log line says so, and that another build will refuse the data. README.md says that a stop is what makes it safe to switch builds. Should that be a failure?
6. **Anyone on this machine can send `reset`, `carry off` or a clear,** and the lost weights can't be brought back. Is a token wanted?

### Tried, with no fault
- An independent Python model of README.md, against every acknowledgment and every kind of report, over 365,000 random events and 215 stops and kills. It had extreme ids, prices and quantities, duplicates, gaps, every client command and over 1,000 days.
- Three feeds racing the same 300,000 events with carrying off, through 29 kills and stops while busy. Every day's score matched an undisturbed run's.
- A million orders in rising, falling and random order, moved to two levels and canceled, and then 200,000 days. Ten million events took about 35 s and 200 MB.
- A disk that fills in mid-batch and then has room. Data files cut short, removed, replaced in use and reached through a link. A second server on the same data. The previous build's data, after a stop and after a kill.
- Odd spaces, numbers and line lengths in requests, HTTP sent to the client port, and README.md's four examples.

## 2027-01-07, second review, at 9a83e4a
No new bug was found. The code is the same as in the review above, so its crash and its six gaps are still open.

### More gaps, for the owner to decide
Each was seen. None gave a wrong answer, or lost an acknowledged event that was still on disk.
1. **Data that has been emptied opens as new.** After the opening and a clean stop, with both of the folder's files cut to 0 bytes, the server printed a warning and `ready`, and served zero weights from event 0. A mistyped `--data` does the same. With `DATA_THERE=1` the emptied folder is refused with exit code 2, but README.md doesn't mention that setting. Should it, or should new data have to be asked for?
2. **When memory is short, the book can't be emptied.** NOTES.md says that a clear then gets status 8. With a saved book of a million orders and `STET_MEMORY=32M`, the server started, and then refused a clear, a cancel and `pause`, and did so again after a restart. With more memory the clear was accepted. Should a clear be let through, since it frees the memory?
3. **Clients that stop reading can hold up the feed.** With a book of 20,000 levels, 200 clients each sent `book 10000` 100 times and read nothing. The server grew to about 300 MB. With `STET_MEMORY=256M`, the feed got status 8 until their connections timed out a minute later. At 512M it wasn't refused. Should unread replies have a limit in total?
4. **A feed that sends and closes without reading loses the rest of its day.** Of 50,000 adds that were sent in one write, 7,521 were applied, in 3 runs of 3. The sender saw no error, and the server logged nothing. README.md says to keep reading the acknowledgments, but only warns that the server stops reading. Should it warn of this too?

### Tried, with no fault
- 420 runs with a kill or an I/O error aimed at one write, sync, truncation or read, while starting, recovering, serving and stopping. Each restart had everything that was acknowledged, and no event or command half done.
- Two feeds racing 250,000 events while a client read, with syncs that failed once in a while or for good, reported a full disk, or took 1 or 35 s. No event was applied twice, and after a kill and a resend every day's score matched an undisturbed run's. A `reset` also waited out a sync of 70 s.
- A flipped bit and a cut at every byte of small data, after a stop and after a kill. Each gave the same state or exit code 4, apart from a crashed log's end, which is the earlier review's gap 3. A missing data file is refused too, though an empty one is made in its place.
- Real builds from before the move limit, the scores and the carry setting: opening their data, refusing their crashed logs, and their refusal of newer data, which they leave as it was.
- SIGTERM, two Ctrl-Cs and a kill while a million orders load, SIGHUP, and a suspension of 70 s in mid-feed.
- Ids chosen to collide in a hash table, 3 million events that slide or hollow out a large book, and churn at exactly a million orders. All ran at about 300,000 events a second.
- 200 clients polling `book 10000`, which slowed the feed about twelvefold. Clients that vanish with requests queued, whose places were free within 10 s. More connections than the limit on open files allows.
- One port given twice, each protocol sent to the other's port, odd `--data` paths, a data folder that holds other files, and one server's data inside another's.
