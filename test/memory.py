#!/usr/bin/env python3
"""Sends the built broker reports until its memory is full, and checks that it still works."""
import random

from harness import Client, start, write_hunters

HUNTERS = 1_000
rng = random.Random(1)


def listing(number):
    return f"LISTED {number} {rng.uniform(44, 48):.7f} {rng.uniform(6, 12):.7f}"


def fill():
    """Every report is answered, and in the end one is put off."""
    client = Client()
    for first in range(0, 2_000_000, 100):
        for number in range(first, first + 100):
            client.send(number % HUNTERS, listing(number))
        replies = [client.receive() for _ in range(100)]
        assert all(reply.startswith(("OK ", "ERR retry ")) for reply in replies), replies
        if any(reply.startswith("ERR retry ") for reply in replies):
            return
    raise AssertionError("memory never ran out")


write_hunters(HUNTERS)
broker = start(STET_MEMORY="40M")
try:
    fill()
    before = Client().check_in(0, 1, (46, 9))
    broker.kill()
    broker.wait()
    broker = start(STET_MEMORY="40M")
    assert Client().check_in(0, 2, (46, 9)) == before
finally:
    broker.kill()
