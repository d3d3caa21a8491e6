#!/usr/bin/env python3
"""Runs README.md's examples, as they're written, against the built server."""
import itertools
import pathlib
import re

from harness import CLIENT_PORT, FEED_PORT, ask, start_on_new_data, stop

README = (pathlib.Path(__file__).resolve().parent.parent / "README.md").read_text()


def examples(text):
    return re.findall(r"```python\n(.*?)```", text, re.DOTALL)


def example_under(heading):
    return examples(README.split(f"# {heading}\n")[1])[0]


def run(codes):
    """Runs them in turn, as one program."""
    program = "\n".join(codes).replace("7001", str(FEED_PORT)).replace("7002", str(CLIENT_PORT))
    exec(program, {})


server = start_on_new_data()
run(examples(README))
assert stop(server) == 0

with open("log", "w") as log:
    server = start_on_new_data(stderr=log)
run([example_under("Streaming a long day")])
assert ask("model")["sequence"] == 50_000
assert stop(server) == 0
assert "may be lost" not in open("log").read()

# Whatever the settings were, the later day is tested with the weights that training ended with.
testing = ["One day after another", "Training on some days and testing on another"]
for carry, switch in itertools.product(["on", "off"], ["resume", "pause"]):
    server = start_on_new_data()
    ask(f"carry {carry}")
    ask(switch)
    run(map(example_under, testing))
    test_day = ask("score")["first_day"] - 1
    tested, trained = ask(f"score {test_day}"), ask(f"score {test_day - 3} {test_day - 1}")
    assert tested["paused"]["hit_rate"] == 1, f"zero weights were tested with carrying {carry}"
    assert (tested["training"]["moves"], tested["paused"]["moves"]) == (0, 9)
    assert (trained["training"]["moves"], trained["paused"]["moves"]) == (27, 0)

    model = ask("model")
    assert model["moves_learned"] >= 9 and model["carries_weights"] == (carry == "on")
    assert stop(server) == 0
