#!/usr/bin/env python3
"""Sends the built broker more hunters than it has room for, and checks that each is answered."""
import itertools
import random

from harness import (
    ANN, KIM, Client, batches, crowd_of, fill_memory, from_keepers, gather, in_the_alps, listings,
    report_until_full, running,
)


def alpine_listings(numbers, spots):
    return batches(from_keepers(listings(zip(numbers, map(in_the_alps, spots)))))


def check_crowd_on_full_broker(afterward=None):
    """Fills it with marks first. `afterward` is given those who were put off, while it runs."""
    crowd = crowd_of(10_000)
    with running(crowd, nearest=5, megabytes=32):
        fill_memory(alpine_listings(itertools.count(), itertools.count()))
        put_off = gather(crowd, (44, 6))
        print(f"{len(put_off)} hunters were put off")
        assert set(put_off).isdisjoint(crowd[:4_000])
        Client().check_in(crowd[0], crowd[0] + 1, (44, 6))
        if afterward:
            afterward(put_off)


def check_everyone_can_report(crowd):
    client = Client()
    for batch in batches((hunter, "RECOVERED 99") for hunter in crowd):
        replies = set(client.ask_at_once(batch))
        assert replies <= {"OK RECOVERED 99\n", "ERR retry RECOVERED 99\n", "ERR busy\n"}, replies


def check_any_order(seed):
    """Reports, a crowd and its copies compete for a drawn limit, and everyone is answered."""
    rng = random.Random(seed)
    megabytes, nearest = rng.randrange(20, 41), rng.choice([1, 5, 10])
    crowd = crowd_of(600 * megabytes)
    marks_first = [100, 1_000 * megabytes, 10_000 * megabytes][seed % 3]
    # An empty set takes less room, until it grows.
    first_place, first_range = [((43, 6), 1), ((44, 6), None)][seed % 2]
    print(f"{megabytes} MB, sets of {nearest}, {marks_first} marks, a range of {first_range}")

    with running(crowd, nearest, megabytes):
        _, listed = report_until_full(alpine_listings(range(marks_first), itertools.count()))
        Client().check_in(ANN, ANN, (0, 0), within=1)
        subscribers = sorted(set(crowd) - set(gather(crowd, first_place, first_range)))
        print(f"{listed} marks left room for {len(subscribers)} subscribers")
        assert len(subscribers) >= 100 * megabytes

        # Each has a full set from here on, and each correction that's taken touches them all.
        walker, keeper, edition = Client(), Client(), 0
        for hunter in subscribers:
            walker.check_in(hunter, hunter + 1, (44, 6))
        for step in range(1, 30):
            edition += len(keeper.report_at_once([(KIM, f"CORRECTED 0 44.{step:07} 6 {edition}")]))
        assert edition == 29 or marks_first > 100, "a crowd alone kept reports out"

        fill_memory(alpine_listings(itertools.count(1_000_000), itertools.count(500_000)))
        check_everyone_can_report(crowd)
        mover = Client()
        for hunter in subscribers:
            mover.check_in(hunter, hunter + 2, (44, 7))
        ann = Client()
        assert ann.ask(ANN, "AT 1000 44 9") == ann.receive(), "an update is sent again"

    with running(crowd, nearest, megabytes, is_new=False):
        assert gather(crowd[:100 * megabytes], (44, 6)) == []


if __name__ == "__main__":
    check_crowd_on_full_broker()
    for seed in [0, 1, 5]:
        check_any_order(seed)
