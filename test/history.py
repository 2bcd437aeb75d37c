#!/usr/bin/env python3
"""Changes the same marks again and again, and checks that the built broker is no slower.

SCALE multiplies the number of changes.
"""
import time

from harness import KIM, SCALE, Client, batches, from_keepers, random_place, running, time_searches

CHANGES = 30_000 * SCALE


def check_search_after_moves(count):
    marks = [(mark, random_place()) for mark in range(count)]
    moves = [[(mark, random_place()) for mark in range(count)] for _ in range(CHANGES // count)]
    slowdown = time_searches(marks, moves=moves) / time_searches(moves[-1])
    print(f"{count} marks were moved {len(moves)} times, and check-ins took {slowdown:.1f} as long")
    assert slowdown < 4


def time_lookups(client, mark):
    """Returns the best time for a batch of them."""
    times = []
    for batch in batches(from_keepers([f"LOOK {mark}"] * 1_000)):
        began = time.perf_counter()
        replies = client.ask_at_once(batch)
        times.append(time.perf_counter() - began)
        assert all(reply.startswith(f"INFO {mark} ") for reply in replies)
    return min(times)


def check_lookups_after_moves():
    """A mark's reports have to be sent one at a time, so this moves it less often."""
    with running():
        client, moves = Client(), CHANGES // 10
        for mark in [1, 2]:
            assert client.ask(KIM, f"LISTED {mark} 0 0") == f"OK LISTED {mark}\n"
        reports = (f"CORRECTED 1 {1 + edition % 2} 0 {edition}" for edition in range(moves))
        for keeper, report in from_keepers(reports):
            assert client.ask(keeper, report).startswith("OK ")
        assert client.ask(KIM, "LOOK 1") == f"INFO 1 2 0 STANDING {moves} UNFOUND 0\n"
        slowdown = time_lookups(client, 1) / time_lookups(client, 2)
        print(f"a mark was moved {moves} times, and lookups took {slowdown:.1f} as long")
        assert slowdown < 4


for count in [100, 10_000]:
    check_search_after_moves(count)
check_lookups_after_moves()
