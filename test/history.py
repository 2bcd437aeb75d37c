#!/usr/bin/env python3
"""Changes the same marks again and again, and checks the built broker's speed and memory.

SCALE multiplies the number of changes.
"""
import time

from harness import Client, start, write_hunters
from memory import HUNTERS, SCALE, check_full_broker
from search import random_place, time_check_ins

CHANGES = 30_000 * SCALE


def check_search_after_moves(count):
    marks = [(mark, random_place()) for mark in range(count)]
    moves = [[(mark, random_place()) for mark in range(count)] for _ in range(CHANGES // count)]
    slowdown = time_check_ins(marks, [], moves) / time_check_ins(moves[-1], [])
    print(f"{count} marks were moved {len(moves)} times, and check-ins took {slowdown:.1f} as long")
    assert slowdown < 4


def draw_reversals(marks):
    """Each mark is found, destroyed, retracted and corrected, over and over, by one hunter."""
    yield [(mark, f"LISTED {mark} 45 9") for mark in marks]
    for count in range(0, 1_000_000 * SCALE, 2):
        yield [(mark, f"RECOVERED {mark} {count}") for mark in marks]
        yield [(mark, f"DESTROYED {mark} {count}") for mark in marks]
        yield [(mark, f"RETRACTED {mark} {count + 1}") for mark in marks]
        yield [(mark, f"CORRECTED {mark} {random_place()[0]} 9 {count + 1}") for mark in marks]


def time_lookups(client, mark):
    """Returns the best time for a batch of them. Each hunter sends few, so none is too busy."""
    times = []
    for first in range(0, HUNTERS, 100):
        began = time.perf_counter()
        for hunter in range(first, first + 100):
            client.send(hunter, f"LOOK {mark}")
        assert all([client.receive().startswith(f"INFO {mark} ") for _ in range(100)])
        times.append(time.perf_counter() - began)
    return min(times)


def check_lookups_after_moves():
    """A mark's reports have to be sent one at a time, so this moves it less often."""
    broker = start("one-mark")
    try:
        client, moves = Client(), CHANGES // 10
        for mark in [1, 2]:
            assert client.ask(0, f"LISTED {mark} 0 0") == f"OK LISTED {mark}\n"
        for edition in range(moves):
            report = f"CORRECTED 1 {1 + edition % 2} 0 {edition}"
            assert client.ask(edition % HUNTERS, report).startswith("OK ")
        assert client.ask(0, "LOOK 1") == f"INFO 1 2 0 STANDING {moves} UNFOUND 0\n"
        slowdown = time_lookups(client, 1) / time_lookups(client, 2)
        print(f"a mark was moved {moves} times, and lookups took {slowdown:.1f} as long")
        assert slowdown < 4
    finally:
        broker.kill()
        broker.wait()


write_hunters(HUNTERS)
for count in [100, 10_000]:
    check_search_after_moves(count)
check_lookups_after_moves()
check_full_broker(24 * SCALE, draw_reversals(range(100)))
