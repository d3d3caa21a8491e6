#!/usr/bin/env python3
"""Gives the built server the largest book, replies and range of days that its limits allow.

The steps are listed at the end. Each one goes on from the data that the one before it left.
"""
import contextlib
import json
import os
import subprocess
import time

from harness import ACCEPTED, BOOK_FULL, MALFORMED, WOULD_CROSS, MAX_DEPTH, MAX_ORDERS, MAX_U32
from harness import CLIENT_PORT, COMMAND, ask, exchange, feed, reports
from harness import add, cancel, clear, modify, trade
from harness import kill, start, stop

MAX_ENDED_DAYS = 1000
SPARE_ID = MAX_ORDERS  # A full book has the ids below it.


@contextlib.contextmanager
def timed(what):
    began = time.monotonic()
    yield
    print(f"{what} in {time.monotonic() - began:.2f} s")


def kill_and_restart():
    global server
    kill(server)
    server = start()


def stop_and_restart():
    global server
    assert stop(server) == 0
    server = start()


def next_number():
    return ask("model")["sequence"] + 1


def send(first, frames):
    """They're numbered from `first`, and all have to be accepted."""
    assert feed(frames) == [(ACCEPTED, first + i) for i in range(len(frames))]


def parsed_reports():
    return map(json.loads, reports().splitlines())


def price_of(order):
    """Each order has a level of its own and improves its side, so each one moves the mid price."""
    return MAX_U32 - 3 * order if order % 2 else order


def fill_the_book():
    at = next_number()
    frames = [add(at + i, i, i % 2, price_of(i), MAX_U32) for i in range(MAX_ORDERS)]
    with timed(f"{MAX_ORDERS} adds"):
        send(at, frames)


def check_that_a_full_book_rejects_only_adds():
    at = next_number()
    adds = [add(at, SPARE_ID, 0, 1, 1), add(at + 1, SPARE_ID, 0, MAX_U32, 1)]
    others = [modify(at + 2, 0, 1, 7), trade(at + 3, 0, 3), cancel(at + 4, 0)]
    statuses = [status for status, _ in feed(adds + others)]
    assert statuses == [BOOK_FULL, WOULD_CROSS, ACCEPTED, ACCEPTED, ACCEPTED]


def check_that_http_is_refused():
    request = b"POST / HTTP/1.1\r\n\r\n"
    assert feed([request, add(next_number(), SPARE_ID, 0, 1, 1)]) == [(MALFORMED, 0)]


def check_the_reports_of_a_full_book():
    book, imbalances, _, model, score = parsed_reports()
    assert book["sequence"] == MAX_ORDERS + 5
    assert len(book["bids"]) == len(book["asks"]) == MAX_DEPTH
    assert book["asks"][0] == {"price": price_of(MAX_ORDERS - 1), "quantity": MAX_U32}
    assert [window["imbalance"] for window in imbalances["windows"]] == [-MAX_U32] * 3
    assert model["moves_learned"] == MAX_ORDERS - 2
    assert (score["training"]["moves"], score["training"]["predictions"]) == (MAX_ORDERS - 2,) * 2
    assert (score["dropped"], score["waiting"]) == (0, 3)


def check_many_of_the_largest_replies_at_once():
    assert exchange(CLIENT_PORT, b"book %d\n" % MAX_DEPTH * 100).count(b"\n") == 100


def check_that_a_second_server_is_refused():
    assert subprocess.run(COMMAND, timeout=60).returncode == 3, "two servers shared the data"


def check_that_restarts_keep_a_full_book():
    before = reports()
    kill_and_restart()
    assert reports() == before, "a kill changed the state"
    stop_and_restart()
    assert reports() == before, "a clean stop changed the state"


def check_a_clear_of_a_full_book():
    _, _, _, model, score = parsed_reports()
    at = next_number()
    send(at, [add(at, SPARE_ID, 0, 1, 1)])  # It's full again.
    with timed("cleared"):
        send(at + 1, [clear(at + 1), add(at + 2, 1, 0, MAX_U32, 2)])

    book, imbalances, _, kept, ended = parsed_reports()
    assert (book["bids"], book["asks"]) == ([{"price": MAX_U32, "quantity": 2}], [])
    assert [(each["events"], each["imbalance"]) for each in imbalances["windows"]] == [(1, 2)] * 3
    assert kept == dict(model, sequence=at + 2)
    assert ended == dict(score, sequence=at + 2, ended_at=at + 1, dropped=4, waiting=0)

    cleared = reports()
    kill_and_restart()
    assert reports() == cleared, "a kill undid the clear"


def end_as_many_days_as_are_kept():
    """Each has one move, and it's the largest that there can be on one side."""
    assert ask(f"limit {MAX_U32}")["move_limit"] == MAX_U32
    first = next_number()
    frames = [clear(first)]
    for at in range(first + 1, first + 1 + 4 * MAX_ENDED_DAYS, 4):
        frames += [add(at, 1, 0, 0, 1), add(at + 1, 2, 1, MAX_U32, 1), add(at + 2, 3, 1, 1, 1)]
        frames.append(clear(at + 3))
    send(first, frames)


def check_the_pooled_score_of_every_day():
    all_days = b"score 2 %d\n" % (MAX_ENDED_DAYS + 2)
    with timed("pooled every day 1000 times"):
        (pooled,) = set(exchange(CLIENT_PORT, all_days * 1000).splitlines())
    training = json.loads(pooled)["training"]
    assert training["moves"] == training["predictions"] == MAX_ENDED_DAYS
    assert 0 < training["r_squared"] < 1

    kill_and_restart()
    replies = exchange(CLIENT_PORT, all_days + b"score 1\n").splitlines()
    assert replies == [pooled, b'{"error":"no_such_day"}']


def check_a_clear_of_a_full_book_with_carrying_off():
    assert ask("carry off")["carries_weights"] is False
    fill_the_book()
    model = ask("model")
    assert model["moves_learned"] > MAX_ORDERS and model["weights"]["bias"] != 0
    at = next_number()
    send(at, [clear(at)])

    kill_and_restart()
    zero = {"bias": 0, "windows": [0, 0, 0]}
    assert ask("model") == dict(model, sequence=at, moves_learned=0, moves_skipped=0, weights=zero)


def check_that_the_data_is_private():
    for path in ["data"] + [f"data/{name}" for name in os.listdir("data")]:
        assert os.stat(path).st_mode & 0o077 == 0, f"other users can read {path}"


server = start()
fill_the_book()
check_that_a_full_book_rejects_only_adds()
check_that_http_is_refused()
check_the_reports_of_a_full_book()
check_many_of_the_largest_replies_at_once()
check_that_a_second_server_is_refused()
check_that_restarts_keep_a_full_book()
check_a_clear_of_a_full_book()
end_as_many_days_as_are_kept()
check_the_pooled_score_of_every_day()
check_a_clear_of_a_full_book_with_carrying_off()
check_that_the_data_is_private()
