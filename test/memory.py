#!/usr/bin/env python3
"""Gives the built server a million orders under a limit on its memory."""
import time

from harness import ACCEPTED, GAP, UNAVAILABLE, MAX_ORDERS
from harness import ask, cancel, clear, feed, large_book, opening, wide_book
from harness import kill, start, start_on_new_data, stop


def stream_and_stop(frames, memory):
    """Returns the statuses that came, and `book 1` after a restart with no limit."""
    server = start_on_new_data(memory)
    acks = feed(frames)
    assert len(acks) == len(frames), f"it died in mid-feed at {memory}"
    time.sleep(1)
    assert server.poll() is None, f"it died after the feed at {memory}"
    before = ask("book 1")
    assert before["sequence"] == max(number for _, number in acks)
    assert stop(server) == 0, f"the stop failed at {memory}"

    server = start()
    assert ask("book 1") == before
    kill(server)
    return {status for status, _ in acks}, before


large, wide = large_book(), wide_book()

assert stream_and_stop(large, "32M")[0] == {ACCEPTED, UNAVAILABLE, GAP}
assert stream_and_stop(wide, "128M")[0] == {ACCEPTED}
for memory in ["160M", "256M"]:
    statuses, book = stream_and_stop(large, memory)
    assert statuses == {ACCEPTED} and book["sequence"] == MAX_ORDERS
    assert book["bids"] == [{"price": 10_000, "quantity": 5000}]
    assert book["asks"] == [{"price": 10_002, "quantity": 5000}]

# That book was saved, and doesn't fit in this limit. It can still be emptied.
server = start("32M")
last = MAX_ORDERS
assert feed([cancel(last + 1, 1)]) == [(ACCEPTED, last + 1)]
assert ask("book 1")["asks"] == [{"price": 10_002, "quantity": 4995}]
assert ask("pause")["is_training"] is False
assert feed([clear(last + 2)]) == [(ACCEPTED, last + 2)]
assert ask("book") == {"type": "book", "sequence": last + 2, "bids": [], "asks": []}
assert feed(opening(last + 3)) == [(ACCEPTED, last + 3 + i) for i in range(4)]
assert stop(server) == 0
