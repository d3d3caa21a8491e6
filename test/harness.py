"""Starts the built server and talks to it, for the scripts here and in slow/.

The frames are packed from README.md's table, with none of the program's own code.
The test runner sets PROGRAM and PORT.
"""
import atexit
import json
import os
import shutil
import socket
import struct
import subprocess
import threading
import time

MAX_ORDERS = 1_000_000
MAX_DEPTH = 10_000
MAX_U32 = 2**32 - 1
ACCEPTED, WOULD_CROSS, BOOK_FULL, GAP, UNAVAILABLE, MALFORMED = 0, 1, 5, 7, 8, 9

FEED_PORT = int(os.environ["PORT"])
CLIENT_PORT = FEED_PORT + 1
COMMAND = [os.environ["PROGRAM"], "--feed-port", str(FEED_PORT), "--client-port", str(CLIENT_PORT)]


def start(memory=None, stderr=None):
    """Starts the server on the data in the current folder. It's killed when the script ends."""
    began = time.monotonic()
    settings = dict(os.environ, STET_MEMORY=memory) if memory else None
    server = subprocess.Popen(COMMAND, stdout=subprocess.PIPE, stderr=stderr, env=settings)
    atexit.register(kill, server)
    assert server.stdout.readline() == b"ready\n", "the server didn't start"
    print(f"started in {time.monotonic() - began:.1f} s")
    return server


def start_on_new_data(memory=None, stderr=None):
    shutil.rmtree("data", ignore_errors=True)
    return start(memory, stderr)


def kill(server):
    server.kill()
    server.wait()


def stop(server):
    """Sends SIGTERM, and returns the exit code."""
    server.terminate()
    return server.wait(timeout=60)


def exchange(port, request):
    """Sends everything while it reads, and returns all that arrives before the server closes."""
    with socket.create_connection(("127.0.0.1", port), timeout=120) as connection:

        def send():
            connection.sendall(request)
            connection.shutdown(socket.SHUT_WR)

        sender = threading.Thread(target=send)
        sender.start()
        reply = connection.makefile("rb").read()
        sender.join()
        return reply


def feed(frames):
    return list(struct.iter_unpack(">BQ", exchange(FEED_PORT, b"".join(frames))))


def add(sequence, order, side, price, quantity):
    return struct.pack(">BQQBII", 1, sequence, order, side, price, quantity)


def modify(sequence, order, price, quantity):
    return struct.pack(">BQQII", 2, sequence, order, price, quantity)


def cancel(sequence, order):
    return struct.pack(">BQQ", 3, sequence, order)


def trade(sequence, order, quantity):
    return struct.pack(">BQQI", 4, sequence, order, quantity)


def clear(sequence):
    return struct.pack(">BQ", 5, sequence)


def opening(first):
    """Four adds, numbered from `first`. The last one moves the mid price by 10."""
    orders = [(0, 100, 5), (1, 200, 5), (0, 90, 1), (0, 120, 5)]
    return [add(first + i, 1 + i, *order) for i, order in enumerate(orders)]


def large_book(size=MAX_ORDERS):
    """Its orders share 500 levels on each side."""
    return [
        add(i, i, i % 2, 10_001 + i % 1000 if i % 2 else 10_000 - i % 1000, 5)
        for i in range(1, size + 1)
    ]


def wide_book():
    """Each order has a level of its own."""
    return [add(i, i, i % 2, MAX_U32 - 3 * i if i % 2 else i, 5) for i in range(1, MAX_ORDERS + 1)]


def ask(request):
    return json.loads(exchange(CLIENT_PORT, request.encode() + b"\n"))


def reports():
    return exchange(CLIENT_PORT, b"book %d\nimbalances\nprediction\nmodel\nscore 1\n" % MAX_DEPTH)
