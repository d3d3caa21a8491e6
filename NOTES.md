# Notes

## Rules that must always hold
1. The best bid is always below the best ask. An event that would cross the book is rejected, and leaves it untouched.
2. Each window's imbalance is the sum of the contributions of the events inside that window.
3. Decoding an encoded feed message gives back the same message.
4. No event is applied twice or out of order, however often the feed reconnects and resends.
5. However the server ends, the same build restarts with exactly what it had after the last event or command that it saved: the book, the windows, the weights, the settings, the scores and the waiting predictions. That includes all that it acknowledged, and nothing is half applied, not even a clear.
6. A stop exits with 0 only if the data is ready for a later build, which opens it with the same book, weights, settings and scores.
7. While training is paused, the feed doesn't change the weights, with no exception. So a clear then keeps them and both counts, even with carrying off.
8. A move that's larger than the limit never changes the weights.
9. After a clear, nothing of the earlier orders or their flow affects the book, the windows or what's learned next, except through the weights. With carrying on, it keeps those and both counts.
10. Each prediction is counted exactly once, as scored, dropped or waiting. It's scored at the value that it had when it was made, never with weights that have seen its answer.
11. An ended day's score never changes while it's kept, whatever the feed, a client or a restart does.
12. At any memory limit from 32M up, a large book never kills the server, and a shortage never refuses a clear, a cancel or a client's command.

## Other rules

### The feed
- The server never matches orders itself. A trade may be against any resting order, not only one at the best price, and an id can be used again once its order is gone.
- A duplicate is recognized by its number alone. Its acknowledgment doesn't say whether the first copy was accepted or rejected.
- An event that was saved just before a crash stays applied even if its acknowledgment never arrived, and is a duplicate when it's sent again.
- When the disk is full, a clear gets status 8 as any other message does. Memory is short from about 70% of the limit, and then even an add or a modify that would have been rejected gets status 8.

### Training and scores
- A move during a pause counts as neither learned nor skipped. A pause in which the mid price doesn't move has no effect on what's learned.
- When a side of the book empties, or at a clear, the predictions since the last move are never trained on, and no move is counted as learned or skipped. Canceling the orders one by one in place of a clear counts as trading.
- Neither a reset nor a clear can be undone.
- The predictions that were waiting in data from before the scores are trained on, but are in no score, so they don't make a clear end day 1.

### Connections
- Each port takes 200 connections, and closes any more. A connection is closed after an hour of silence, or a minute of not reading its replies. The system reports reading in large steps, so under about 2 KB a second can count as not reading.
- Unread replies are limited for each connection and not in total, so many clients that stop reading can make memory short until they're closed.
- A request that's cut off by the end of its connection is malformed, so a client's last line needs its newline. A line has at most 256 bytes.
- After a malformed request, the server sends all the replies up to it, closes its own side and ignores any more input. The connection keeps its place until the peer closes too, or is silent for an hour.
- The warning that messages may be lost goes by how a feed's connection ended, even if nothing was lost. Its number is never a duplicate's, a gap's or that of a message with status 8. A feed that a stop gives up on counts as closed for not reading. One that's closed for silence, or because its port is full, gets no warning.

### Starting and stopping
- The exit code is 2 for a bad option or a log that another build left in a crash, 3 if the data is in use, 4 if it's damaged, and 1 for any other failure.
- At a stop, peers have two or three seconds to read their last replies.
- A stop always saves the data, and exits with 1 if that fails or takes over 20 s, even if nothing had changed. A signal that comes before `ready` ends the server as a kill does.
- Damaged data is left as it is, though a start after a crash may first copy its log.
- After a crash, damage to the very last write can't be told from a write that was cut off. Its events are dropped, with at most a line in the log, and the feed has to send them again.
