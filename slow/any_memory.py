#!/usr/bin/env python3
"""Whatever the limit from 32M up and whatever the book, the server answers every message, and comes
back with all that it acknowledged, under any other such limit. It can then be emptied, and used
again. This takes a few minutes:

    stet build && PROGRAM=tmp/main PORT=7001 slow/any_memory.py [SEED]
"""
import os
import random
import sys
import tempfile
import time

os.environ["PROGRAM"] = os.path.abspath(os.environ["PROGRAM"])
sys.path.append(os.path.join(os.path.dirname(os.path.abspath(__file__)), "..", "test"))

from harness import ACCEPTED, GAP, UNAVAILABLE, MAX_ORDERS, MAX_U32
from harness import add, ask, cancel, clear, feed, large_book, opening, reports, wide_book
from harness import kill, start, start_on_new_data, stop

seed = int(sys.argv[1]) if len(sys.argv) > 1 else random.randrange(1 << 32)
print("seed", seed)
draw = random.Random(seed)


def scattered_book():
    """Its ids, prices and quantities take as many bytes as they can, and come in no order."""
    frames = []
    for i in range(1, MAX_ORDERS + 1):
        side = draw.getrandbits(1)
        frames.append(add(i, draw.getrandbits(64), side, side << 31 | draw.getrandbits(31), MAX_U32))
    return frames


def any_limit():
    return round(32 * 8 ** draw.random())


def check(name, megabytes, is_killed):
    print(f"the {name} book at {megabytes}M")
    server = start_on_new_data(f"{megabytes}M")
    acks = feed(books[name])
    assert len(acks) == MAX_ORDERS, "it died in mid-feed"
    statuses = {status for status, _ in acks}
    assert statuses <= {ACCEPTED, UNAVAILABLE, GAP}
    assert statuses == {ACCEPTED} or megabytes < 128, "README.md says that 128M is enough"

    time.sleep(1)
    assert server.poll() is None, "it died after the feed"
    assert ask("book")["sequence"] == max(number for _, number in acks)
    before = reports()
    if is_killed:
        kill(server)
    else:
        assert stop(server) == 0

    for memory in [f"{any_limit()}M", None]:
        server = start(memory)
        assert reports() == before
        assert stop(server) == 0

    server = start(f"{any_limit()}M")
    last = ask("pause")["sequence"]
    ids = [int.from_bytes(frame[9:17], "big") for frame in books[name][: draw.randint(1, last)]]
    frames = [cancel(last + 1 + i, order) for i, order in enumerate(ids)]
    last += len(frames)
    frames += [clear(last + 1)] + opening(last + 2)
    assert {status for status, _ in feed(frames)} == {ACCEPTED}
    assert stop(server) == 0


books = {"large": large_book(), "wide": wide_book(), "scattered": scattered_book()}
with tempfile.TemporaryDirectory() as folder:
    os.chdir(folder)
    for name in books:
        for megabytes in [32, 96, 128, 160, 192]:
            check(name, megabytes, is_killed=False)
        for _ in range(5):
            check(name, any_limit(), is_killed=draw.random() < 0.5)
print("passed")
