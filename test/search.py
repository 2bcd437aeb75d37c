#!/usr/bin/env python3
"""Checks that marks which can't be in a set don't slow down the built broker's search for it."""
import random
import shutil
import time

from harness import Client, start, write_hunters

MARKS = 80_000
HUNTERS = 200
rng = random.Random(1)


def random_place():
    return round(rng.uniform(44, 48), 7), round(rng.uniform(6, 12), 7)


def send_all(reports):
    client = Client()
    for first in range(0, len(reports), 100):
        batch = reports[first:first + 100]
        for i, report in enumerate(batch):
            client.send((first + i) % HUNTERS, report)
        assert all([client.receive().startswith("OK ") for _ in batch])


def time_check_ins(marks, destroyed, moves=()):
    """Returns the best time for a batch of them, which a busy machine hardly changes."""
    shutil.rmtree("data", ignore_errors=True)
    broker = start()
    try:
        send_all([f"LISTED {mark} {place[0]} {place[1]}" for mark, place in marks])
        send_all([f"DESTROYED {mark}" for mark in destroyed])
        for edition, places in enumerate(moves):
            send_all([f"CORRECTED {mark} {to[0]} {to[1]} {edition}" for mark, to in places])
        client, times = Client(), []
        for position in range(10):
            places = [random_place() for _ in range(100)]
            began = time.perf_counter()
            for hunter, place in enumerate(places):
                client.send(hunter, f"AT {position} {place[0]} {place[1]}")
            for _ in places:
                while not client.receive().startswith(f"SET {position} "):
                    pass  # An earlier update may be sent again.
            times.append(time.perf_counter() - began)
        return min(times)
    finally:
        broker.kill()
        broker.wait()


def draw_catalogs():
    """Yields a name, the marks with their places, and those to destroy."""
    scattered = [(mark, random_place()) for mark in range(MARKS)]
    yield "all destroyed", scattered, range(MARKS)
    yield "too few left for a set", scattered, rng.sample(range(MARKS), MARKS - 5)
    far_away = [(MARKS + i, (-46, i / 100)) for i in range(100)]
    yield "all destroyed but those far away", scattered + far_away, range(MARKS)

    yield "one spot", [(mark, (0, 0)) for mark in range(MARKS)], []
    yield "one spot, with round numbers", [(mark << 15, (46, 9)) for mark in range(MARKS)], []
    spots = [random_place(), random_place()]
    numbers = rng.sample(range(1 << 32), MARKS)
    piles = [(mark, rng.choice(spots)) for mark in numbers]
    yield "two spots, in any order", piles, []
    yield "two spots, with the low numbers destroyed", piles, sorted(numbers)[:MARKS // 2]


if __name__ == "__main__":
    write_hunters(HUNTERS)
    usual = time_check_ins([(mark, random_place()) for mark in range(MARKS)], [])
    slowdowns = {
        name: round(time_check_ins(marks, destroyed) / usual, 1)
        for name, marks, destroyed in draw_catalogs()
    }
    print(slowdowns)
    assert max(slowdowns.values()) < 8, slowdowns
