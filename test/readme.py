#!/usr/bin/env python3
"""Runs README.md's examples, as they're written, against the built server."""
import itertools
import pathlib
import re
import subprocess
import sys

from harness import CLIENT_PORT, FEED_PORT, ask, start_on_new_data, stop

README = (pathlib.Path(__file__).resolve().parent.parent / "README.md").read_text()
README = README.replace("7001", str(FEED_PORT)).replace("7002", str(CLIENT_PORT))


def blocks(language):
    return re.findall(rf"```{language}\n(.*?)```", README, re.DOTALL)


def run(code):
    """Returns what it prints. It can import days.py."""
    pathlib.Path("example.py").write_text(code)
    return subprocess.check_output([sys.executable, "example.py"], text=True, timeout=60)


def check_what_each_prints_on_new_data():
    for code, printed in zip(blocks("python"), blocks("text"), strict=True):
        server = start_on_new_data()
        assert run(code) == printed
        assert stop(server) == 0


def check_that_they_run_one_after_another():
    server = start_on_new_data()
    for code in blocks("python") * 2:
        run(code)
    assert stop(server) == 0


def check_that_a_long_day_is_replayed_whole():
    with open("log", "w") as log:
        server = start_on_new_data(stderr=log)
    run("""
from days import add, replay
price = lambda i: 10_001 + i % 1000 if i % 2 else 10_000 - i % 1000
replay([add(i, i % 2, price(i), 5) for i in range(1, 50_001)])
""")
    assert ask("model")["sequence"] == 50_000
    assert stop(server) == 0
    assert "may be lost" not in open("log").read()


def check_that_the_later_day_is_tested_with_the_trained_weights(carry, switch):
    server = start_on_new_data()
    ask(f"carry {carry}")
    ask(switch)
    run("from days import *; replay(rising_day(200))")  # A day is under way.
    run(testing_example)
    test_day = ask("score")["first_day"] - 1
    tested, trained = ask(f"score {test_day}"), ask(f"score {test_day - 3} {test_day - 1}")
    assert tested["paused"]["hit_rate"] == 1, f"zero weights were tested with carrying {carry}"
    assert (tested["training"]["moves"], tested["paused"]["moves"]) == (0, 9)
    assert (trained["training"]["moves"], trained["paused"]["moves"]) == (27, 0)

    model = ask("model")
    assert model["moves_learned"] >= 9 and model["carries_weights"] == (carry == "on")
    assert stop(server) == 0


main_example, testing_example, _ = blocks("python")
pathlib.Path("days.py").write_text(main_example)

check_what_each_prints_on_new_data()
check_that_they_run_one_after_another()
check_that_a_long_day_is_replayed_whole()
for settings in itertools.product(["on", "off"], ["resume", "pause"]):
    check_that_the_later_day_is_tested_with_the_trained_weights(*settings)
