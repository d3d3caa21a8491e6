#!/usr/bin/env python3
"""Fills the built server's book, checks it after a kill and after a clean stop, and clears it.
Then it pools as many days' scores as are kept, and clears another full book with carrying off.
"""
import json
import os
import struct
import subprocess
import time

from harness import ACCEPTED, BOOK_FULL, MALFORMED, WOULD_CROSS, MAX_DEPTH, MAX_ORDERS, MAX_U32
from harness import CLIENT_PORT, COMMAND, add, exchange, feed, reports, start

MAX_ENDED_DAYS = 1000


def price_of(order):
    """Each order has a level of its own and improves its side, so each one moves the mid price."""
    return MAX_U32 - 3 * order if order % 2 else order


server = start()
try:
    frames = [add(i + 1, i, i % 2, price_of(i), MAX_U32) for i in range(MAX_ORDERS)]
    began = time.monotonic()
    assert feed(frames) == [(ACCEPTED, i + 1) for i in range(MAX_ORDERS)]
    print(f"{MAX_ORDERS} adds in {time.monotonic() - began:.1f} s")

    last = MAX_ORDERS
    extra = [
        add(last + 1, last, 0, 1, 1),
        add(last + 2, last, 0, MAX_U32, 1),
        struct.pack(">BQQII", 2, last + 3, 0, 1, 7),
        struct.pack(">BQQI", 4, last + 4, 0, 3),
        struct.pack(">BQQ", 3, last + 5, 0),
    ]
    assert [status for status, _ in feed(extra)] == [BOOK_FULL, WOULD_CROSS] + [ACCEPTED] * 3
    assert feed([b"POST / HTTP/1.1\r\n\r\n", add(last + 6, last, 0, 1, 1)]) == [(MALFORMED, 0)]

    before = reports()
    book, imbalances, _, model, score = map(json.loads, before.splitlines())
    assert book["sequence"] == last + 5
    assert len(book["bids"]) == len(book["asks"]) == MAX_DEPTH
    assert book["asks"][0] == {"price": price_of(last - 1), "quantity": MAX_U32}
    assert [window["imbalance"] for window in imbalances["windows"]] == [-MAX_U32] * 3
    assert model["moves_learned"] == MAX_ORDERS - 2
    assert (score["training"]["moves"], score["training"]["predictions"]) == (MAX_ORDERS - 2,) * 2
    assert (score["dropped"], score["waiting"]) == (0, 3)

    # The largest replies, asked for all at once.
    assert exchange(CLIENT_PORT, b"book %d\n" % MAX_DEPTH * 100).count(b"\n") == 100
    assert subprocess.run(COMMAND, timeout=60).returncode == 3, "two servers shared the data"

    server.kill()
    server.wait()
    server = start()
    assert reports() == before, "a kill changed the state"

    server.terminate()
    assert server.wait(timeout=60) == 0
    server = start()
    assert reports() == before, "a clean stop changed the state"

    began = time.monotonic()
    next_day = [struct.pack(">BQ", 5, last + 7), add(last + 8, 1, 0, MAX_U32, 2)]
    assert feed([add(last + 6, last, 0, 1, 1)]) == [(ACCEPTED, last + 6)]  # It's full again.
    assert feed(next_day) == [(ACCEPTED, last + 7), (ACCEPTED, last + 8)]
    print(f"cleared in {time.monotonic() - began:.2f} s")

    cleared = reports()
    book, imbalances, _, kept, ended = map(json.loads, cleared.splitlines())
    assert (book["bids"], book["asks"]) == ([{"price": MAX_U32, "quantity": 2}], [])
    assert [(each["events"], each["imbalance"]) for each in imbalances["windows"]] == [(1, 2)] * 3
    assert kept == {**model, "sequence": last + 8}
    assert ended == dict(score, sequence=last + 8, ended_at=last + 7, dropped=4, waiting=0)

    server.kill()
    server.wait()
    server = start()
    assert reports() == cleared, "a kill undid the clear"

    # Each of these days has one move, and it's the largest that there can be on one side.
    assert b"move_limit" in exchange(CLIENT_PORT, b"limit %d\n" % MAX_U32)
    frames = [struct.pack(">BQ", 5, last + 9)]
    for at in range(last + 10, last + 10 + 4 * MAX_ENDED_DAYS, 4):
        frames += [add(at, 1, 0, 0, 1), add(at + 1, 2, 1, MAX_U32, 1), add(at + 2, 3, 1, 1, 1)]
        frames.append(struct.pack(">BQ", 5, at + 3))
    assert {status for status, _ in feed(frames)} == {ACCEPTED}

    all_days = b"score 2 %d\n" % (MAX_ENDED_DAYS + 2)
    began = time.monotonic()
    (pooled,) = set(exchange(CLIENT_PORT, all_days * 1000).splitlines())
    print(f"pooled every day 1000 times in {time.monotonic() - began:.2f} s")
    training = json.loads(pooled)["training"]
    assert training["moves"] == training["predictions"] == MAX_ENDED_DAYS
    assert 0 < training["r_squared"] < 1

    server.kill()
    server.wait()
    server = start()
    assert exchange(CLIENT_PORT, all_days + b"score 1\n").splitlines() == [
        pooled,
        b'{"error":"no_such_day"}',
    ]

    assert b'"carries_weights":false' in exchange(CLIENT_PORT, b"carry off\n")
    at = last + 10 + 4 * MAX_ENDED_DAYS
    frames = [add(at + i, i, i % 2, price_of(i), MAX_U32) for i in range(MAX_ORDERS)]
    assert {status for status, _ in feed(frames)} == {ACCEPTED}
    model = json.loads(exchange(CLIENT_PORT, b"model\n"))
    assert model["moves_learned"] > MAX_ORDERS and model["weights"]["bias"] != 0
    at += MAX_ORDERS
    assert feed([struct.pack(">BQ", 5, at)]) == [(ACCEPTED, at)]

    server.kill()
    server.wait()
    server = start()
    zero = {"bias": 0, "windows": [0, 0, 0]}
    zeroed = dict(model, sequence=at, moves_learned=0, moves_skipped=0, weights=zero)
    assert json.loads(exchange(CLIENT_PORT, b"model\n")) == zeroed

    for path in ["data"] + [f"data/{name}" for name in os.listdir("data")]:
        assert os.stat(path).st_mode & 0o077 == 0, f"other users can read {path}"
finally:
    server.kill()
    server.wait()
