#!/usr/bin/env python3
"""Checks that a range only cuts the built broker's set short, and doesn't slow a check-in down.

MARKS sets the size of the catalog.
"""
import os

from harness import Client, crowd_of, listings, random_place, report_all, running

MARKS = int(os.environ.get("MARKS", 20_000))
RANGES = [1, 3_000, 12_700_000, 20_000_000]
BATCH = 50
CROWD = crowd_of(BATCH * (len(RANGES) + 1))  # a batch for each range, and one for none


def check_ranges(name, first_position, choose_place):
    """Compares the best times for a batch, which a busy machine hardly changes."""
    client, position = Client(), first_position
    times = {meters: [] for meters in [None] + RANGES}
    for _ in range(8):
        places = [choose_place() for _ in range(BATCH)]
        for i, meters in enumerate(times):
            position += BATCH
            hunters = CROWD[i * BATCH:(i + 1) * BATCH]
            seconds, sets = client.check_in_at_once(hunters, position, places, within=meters)
            times[meters].append(seconds)
            if meters is None:
                whole_sets = sets
            else:
                assert sets == [[line for line in whole if int(line.split()[-1]) <= meters]
                                for whole in whole_sets]
    micros = {meters: round(min(each) / BATCH * 1e6) for meters, each in times.items()}
    print(f"a check-in {name} took this many us, by range: {micros}")
    assert max(micros.values()) < 4 * micros[None]


with running(CROWD):
    report_all(listings((mark, random_place()) for mark in range(MARKS)))
    check_ranges("among the marks", 0, random_place)
    check_ranges("on the far side of the Earth", 1_000_000, lambda: (-46, -171))
