#!/usr/bin/env python3
"""Sends the built server a day in one write, and closes without reading. A real socket is then
reset, and drops what it hadn't delivered."""
import re
import socket
import time

from harness import FEED_PORT, ask, large_book, start, stop

SIZE = 50_000

with open("log", "w") as log:
    server = start(stderr=log)
with socket.create_connection(("127.0.0.1", FEED_PORT)) as connection:
    connection.sendall(b"".join(large_book(SIZE)))

earlier, settled = None, ask("model")["sequence"]
while settled != earlier:
    time.sleep(2)
    earlier, settled = settled, ask("model")["sequence"]
assert stop(server) == 0

warnings = [line for line in open("log") if "may be lost" in line]
print(f"{settled} of {SIZE} were applied: {warnings}")
if settled < SIZE:
    assert len(warnings) == 1, "the rest of the day was lost without a word"
for line in warnings:
    assert re.findall(r"\d+", line) == ([str(settled)] if settled else [])
