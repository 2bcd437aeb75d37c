#!/usr/bin/env python3
"""Checks that a range only cuts the built broker's set short, and doesn't slow a check-in down.

MARKS sets the size of the catalog.
"""
import os
import time

from harness import Client, start, write_hunters
from search import HUNTERS, random_place, send_all

MARKS = int(os.environ.get("MARKS", 20_000))
RANGES = [1, 3_000, 12_700_000, 20_000_000]
BATCH = 50


def check_in_batch(client, first_hunter, position, places, ending):
    """Returns how long it took, and each update's marks. Their positions tell the updates apart."""
    began, sets = time.perf_counter(), {}
    for i, place in enumerate(places):
        client.send(first_hunter + i, f"AT {position + i} {place[0]} {place[1]}{ending}")
    while len(sets) < len(places):
        head, *lines = client.receive().splitlines()
        assert head.startswith("SET "), head
        if int(head.split()[1]) >= position:  # An earlier update may be sent again.
            sets[int(head.split()[1]) - position] = lines
    seconds = time.perf_counter() - began
    for i in range(len(places)):
        client.send(first_hunter + i, f"ACK {position + i} 0")
    return seconds, [sets[i] for i in range(len(places))]


def check_ranges(name, first_position, choose_place):
    """Compares the best times for a batch, which a busy machine hardly changes."""
    client, position = Client(), first_position
    times = {meters: [] for meters in [None] + RANGES}
    for _ in range(8):
        places = [choose_place() for _ in range(BATCH)]
        for i, meters in enumerate(times):
            position += BATCH
            ending = "" if meters is None else f" {meters}"
            seconds, sets = check_in_batch(client, i * BATCH, position, places, ending)
            times[meters].append(seconds)
            if meters is None:
                whole_sets = sets
            else:
                assert sets == [[line for line in whole if int(line.split()[-1]) <= meters]
                                for whole in whole_sets]
    micros = {meters: round(min(each) / BATCH * 1e6) for meters, each in times.items()}
    print(f"a check-in {name} took this many us, by range: {micros}")
    assert max(micros.values()) < 4 * micros[None]


write_hunters(max(HUNTERS, BATCH * (len(RANGES) + 1)))
broker = start()
try:
    send_all([f"LISTED {mark} %s %s" % random_place() for mark in range(MARKS)])
    check_ranges("among the marks", 0, random_place)
    check_ranges("on the far side of the Earth", 1_000_000, lambda: (-46, -171))
finally:
    broker.kill()
    broker.wait()
