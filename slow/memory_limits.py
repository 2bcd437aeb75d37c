#!/usr/bin/env python3
"""Sends the built broker reports until its memory is full, and checks that it still works.

Tables grow by doubling, so the limits are spread over a factor of two, for each mix of reports.
SCALE multiplies them.
"""
import pathlib
import sys

sys.path.insert(0, str(pathlib.Path(__file__).resolve().parent.parent / "test"))

from harness import KEEPERS, SCALE, batches, from_keepers, listings, random_place, rng
from too_many_reports import check_full_broker


def draw_batches(finds, destroyed):
    """Each mark is listed, found by that many keepers, and destroyed with that chance.

    A batch's reports may be handled in any order, so none depends on another.
    """
    for marks in batches(range(1_000_000 * SCALE)):
        yield list(from_keepers(listings((mark, random_place()) for mark in marks)))
        for shift in rng.sample(KEEPERS, finds):
            yield [((mark + shift) % len(KEEPERS), f"RECOVERED {mark}") for mark in marks]
        yield list(from_keepers(f"DESTROYED {mark}" for mark in marks if rng.random() < destroyed))


for megabytes, finds, destroyed in [
    (24, 0, 0), (30, 0, 0), (40, 0, 0), (22, 50, 0), (28, 50, 0), (35, 50, 0), (26, 1, 0.5),
]:
    check_full_broker(SCALE * megabytes, draw_batches(finds, destroyed))
