# Notes

## Rules that must always hold
1. The best bid is always below the best ask. An event that would cross the book is rejected, and leaves it untouched.
2. Each window's imbalance is the sum of the contributions of the events inside that window.
3. Decoding an encoded feed message gives back the same message.
4. After a restart, the book and the weights are exactly what they were after the last acknowledged event. No event is half applied.
5. No event is applied twice or out of order, however often the feed reconnects and resends.
6. While training is paused, the feed doesn't change my weights, with no exception. So a clear then keeps them and both counts, even with carrying off.
7. A move that's larger than my limit never changes the weights.
8. After a clear, nothing of the earlier orders or their flow affects the book, the windows or what's learned next, except through the weights.
9. A restart finds a clear either wholly done or not done, and keeps every clear, limit and carry setting that was acknowledged.
10. Each prediction is counted exactly once, as scored, dropped or waiting.
11. A prediction is scored at the value that it had when it was made, never with weights that have seen its answer.
12. An ended day's score never changes while it's kept, whatever the feed, a client or a restart does.
13. Scores survive a restart as the weights do, with the waiting predictions.
14. With carrying on, a clear keeps the weights and both counts, so everything is learned and scored as if there were no such setting.
15. However the server ends, the same build restarts with everything that it acknowledged, and nothing half applied.
16. Data that an earlier build saved at a clean stop opens with the same book, weights, settings and scores.
17. At any memory limit from 32M up, a large book never kills the server.
18. A shortage of memory never refuses a clear, a cancel or a client's command.
19. A stop exits with 0 only if the data is ready for a later build.

## Other rules
- The feed's format is this program's own, and a window counts accepted events, so the results don't depend on how fast the feed is replayed.
- An event that was saved just before a crash stays applied, whole, even if its acknowledgment never arrived, and is a duplicate when it's sent again. So under rule 4 a restart may be ahead of the last acknowledgment that the feed saw, and is never behind it.
- There's no token. Anyone on this machine may send events or commands, and neither a reset nor a clear can be undone.
- A locked book counts as crossed: a bid at the best ask's price is rejected. The server never matches orders itself.
- A trade may be against any resting order, not only one at the best price. An id can be used again once its order is gone.
- An accepted event away from the best prices takes a place in each window, and contributes 0. A rejected one takes no place.
- A side's first order contributes as an improvement of its price, and the loss of its last as a worsening.
- A duplicate is recognized by its number alone. Its acknowledgment doesn't say whether the first copy was accepted or rejected.
- A clear isn't a move, and takes no place in a window. The predictions that were waiting are never trained on. Canceling the orders one by one instead counts as trading.
- With carrying off, a clear while training is on also zeroes the weights, `moves_learned` and `moves_skipped`, even if it ends no day. It goes by the setting and the pause in force when it's handled, and a duplicate or a gap does nothing.
- Carrying is on in new data, and in data from before the setting. Only `carry off` and `carry on` change it, and they change nothing else, so the weights stay until the next clear. Sending one twice is harmless.
- During a pause, the book, the windows and the prediction stay current. Moves that happen then count as neither learned nor skipped.
- A second `pause` or `resume` changes nothing. Neither forgets the predictions since the last move, so a pause in which the mid price doesn't move has no effect on what's learned.
- A reset zeroes the weights, `moves_learned` and `moves_skipped`. It keeps the book, the windows, the sequence number, the limit, the carry setting and a pause. It drops the waiting predictions, and changes nothing else in any score.
- If a side of the book empties, the predictions since the last move aren't trained on. That counts as neither a learned move nor a skipped one.
- A prediction's tally goes by whether training is on when its move happens, and not when it was made. A move over the limit drops the waiting predictions even during a pause, when `moves_skipped` doesn't count it.
- A clear ends the day only if a prediction was made in it, even one that was dropped. The predictions that were waiting in data from before the scores are trained on, but are in no score, so they don't make a clear end day 1.
- When the disk is full, a clear gets status 8 as any other message does. When memory is short, which is from about 70% of the limit, only an add or a modify does, even one that would have been rejected.
- Each port takes 200 connections, and closes any more. A connection is closed after an hour of silence, or a minute of not reading its replies. The system reports reading in large steps, so under about 2 KB a second can count as not reading.
- At a stop, peers have two or three seconds to read their last replies.
- A stop always saves the data, and exits with 1 if that fails or takes over 20 s, even if nothing had changed. A signal that comes before `ready` ends the server as a kill does.
- The warning that messages may be lost goes by how a feed's connection ended, even if nothing was lost. Its number is that of the last message from that connection that was accepted or rejected, and never a duplicate's, a gap's or that of one with status 8. A feed that a stop gives up on counts as closed for not reading. One that's closed for silence, or because its port is full, gets no warning.
- After a malformed request, the server sends all the replies up to it, closes its own side and ignores any more input. The connection keeps its place until the peer closes too, or is silent for an hour.
- A request that's cut off by the end of its connection is malformed, so a client's last line needs its newline. A line has at most 256 bytes.
- The exit code is 2 for a bad option or a log that another build left in a crash, 3 if the data is in use, 4 if it's damaged, and 1 for any other failure. Damaged data is left as it is, though a start after a crash may first copy its log.
- After a crash, damage to the very last write, or the loss of any amount of the log's end, can't be told from a write that was cut off. Those events are dropped, with at most a line in the log, and the feed has to send them again.
