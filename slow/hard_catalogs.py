#!/usr/bin/env python3
"""Checks that marks which can't be in a set don't slow down the built broker's search for it."""
import pathlib
import sys

sys.path.insert(0, str(pathlib.Path(__file__).resolve().parent.parent / "test"))

from harness import random_place, rng, time_searches

MARKS = 80_000


def draw_catalogs():
    """Yields a name, the marks with their places, and those to destroy."""
    scattered = [(mark, random_place()) for mark in range(MARKS)]
    yield "all destroyed", scattered, range(MARKS)
    yield "too few left for a set", scattered, rng.sample(range(MARKS), MARKS - 5)
    far_away = [(MARKS + i, (-46, i / 100)) for i in range(100)]
    yield "all destroyed but those far away", scattered + far_away, range(MARKS)

    yield "one spot", [(mark, (0, 0)) for mark in range(MARKS)], []
    yield "one spot, with round numbers", [(mark << 15, (46, 9)) for mark in range(MARKS)], []
    spots = [random_place(), random_place()]
    numbers = rng.sample(range(1 << 32), MARKS)
    piles = [(mark, rng.choice(spots)) for mark in numbers]
    yield "two spots, in any order", piles, []
    yield "two spots, with the low numbers destroyed", piles, sorted(numbers)[:MARKS // 2]


if __name__ == "__main__":
    usual = time_searches([(mark, random_place()) for mark in range(MARKS)])
    slowdowns = {
        name: round(time_searches(marks, destroyed) / usual, 1)
        for name, marks, destroyed in draw_catalogs()
    }
    print(slowdowns)
    assert max(slowdowns.values()) < 8, slowdowns
