#!/usr/bin/env python3
"""Sends the built broker reports until its memory is full, and checks that it still works.

Tables grow by doubling, so the limits are spread over a factor of two, for each mix of reports.
SCALE multiplies them.
"""
import os
import random
import shutil

from harness import Client, start, write_hunters

SCALE = int(os.environ.get("SCALE", 1))
HUNTERS = 1_000
rng = random.Random(1)


def draw_batches(finds, destroyed):
    """Each mark is listed, found by that many hunters, and destroyed with that chance.

    A batch's reports may be handled in any order, so none depends on another.
    """
    for first in range(0, 1_000_000 * SCALE, 100):
        marks = range(first, first + 100)
        yield [(mark, f"LISTED {mark} {rng.uniform(44, 48):.7f} {rng.uniform(6, 12):.7f}")
               for mark in marks]
        for shift in rng.sample(range(HUNTERS), finds):
            yield [(mark + shift, f"RECOVERED {mark}") for mark in marks]
        yield [(mark, f"DESTROYED {mark}") for mark in marks if rng.random() < destroyed]


def fill(batches):
    """Every report is answered. Returns how many were confirmed before one was put off."""
    client, confirmed = Client(), 0
    for batch in batches:
        for hunter, report in batch:
            client.send(hunter % HUNTERS, report)
        replies = [client.receive() for _ in batch]
        if any(reply.startswith("ERR retry ") for reply in replies):
            return confirmed
        assert all(reply.startswith("OK ") for reply in replies), replies
        confirmed += len(batch)
    raise AssertionError("memory never ran out")


def check_service(position):
    """Every hunter can check in, and a repeat is confirmed. Returns the sets and radii."""
    client = Client()
    assert client.ask(0, "LISTED 4294967295 46 9") == "OK LISTED 4294967295\n"
    return [client.check_in(hunter, position + hunter, (46, 9)) for hunter in range(HUNTERS)]


def check_full_broker(megabytes, finds, destroyed):
    shutil.rmtree("data", ignore_errors=True)
    broker = start(STET_MEMORY=f"{megabytes}M")
    try:
        assert Client().ask(0, "LISTED 4294967295 46 9") == "OK LISTED 4294967295\n"
        confirmed = fill(draw_batches(finds, destroyed))
        print(f"{megabytes} MB held {confirmed} reports")
        assert confirmed >= 2_000 * megabytes, "it gave up with most of its memory unused"

        sets = check_service(0)
        client = Client()
        assert client.ask(0, f"AT {HUNTERS} 46 9") == client.receive(), "an update is sent again"

        broker.kill()
        broker.wait()
        broker = start(STET_MEMORY=f"{megabytes}M")
        assert check_service(2 * HUNTERS) == sets
    finally:
        broker.kill()
        broker.wait()


write_hunters(HUNTERS)
for megabytes, finds, destroyed in [
    (24, 0, 0), (30, 0, 0), (40, 0, 0), (22, 50, 0), (28, 50, 0), (35, 50, 0), (26, 1, 0.5),
]:
    check_full_broker(SCALE * megabytes, finds, destroyed)
