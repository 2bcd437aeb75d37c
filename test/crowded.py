#!/usr/bin/env python3
"""Sends the built broker more hunters than it has room for, and checks that each is answered."""
import itertools
import random

from crowd import ANN, CROWD, KEEPERS, check_in, gather, import_marks, in_the_alps
from harness import Client, running, write_hunters


def crowd_a_full_broker():
    """It has to have 32 MB and 10,000 hunters. Returns those who were put off."""
    import_marks(0, map(in_the_alps, itertools.count()))
    put_off = gather(10_000, "44 6")
    print(f"{len(put_off)} hunters were put off")
    assert all(hunter >= CROWD + 4_000 for hunter in put_off)
    assert check_in(Client(), CROWD, "44 6", again=1)
    return put_off


def report_at_once(hunters):
    client = Client()
    for first in range(0, len(hunters), 100):
        batch = hunters[first:first + 100]
        for hunter in batch:
            client.send(hunter, "RECOVERED 99")
        replies = {client.receive() for _ in batch}
        assert replies <= {"OK RECOVERED 99\n", "ERR retry RECOVERED 99\n", "ERR busy\n"}, replies


def check_any_order(seed):
    """Reports, a crowd and its copies compete for a drawn limit, and everyone is answered."""
    rng = random.Random(seed)
    megabytes, nearest = rng.randrange(20, 41), rng.choice([1, 5, 10])
    settings = {"nearest": nearest, "STET_MEMORY": f"{megabytes}M"}
    hunters = range(CROWD, CROWD + 600 * megabytes)
    write_hunters(KEEPERS, others=2 + len(hunters))
    marks_first = [100, 1_000 * megabytes, 10_000 * megabytes][seed % 3]
    first_words = ["43 6 1", "44 6"][seed % 2]  # An empty set takes less room, until it grows.
    print(settings, marks_first, first_words)

    with running(**settings):
        listed = import_marks(0, map(in_the_alps, range(marks_first)))
        assert check_in(Client(), ANN, "0 0 1")
        subscribers = sorted(set(hunters) - set(gather(len(hunters), first_words)))
        print(f"{listed} marks left room for {len(subscribers)} subscribers")
        assert len(subscribers) >= 100 * megabytes

        # Each has a full set from here on, and each correction that's taken touches them all.
        crowd, keeper, edition = Client(), Client(), 0
        assert all(check_in(crowd, hunter, "44 6", again=1) for hunter in subscribers)
        for step in range(1, 30):
            reply = keeper.ask(0, f"CORRECTED 0 44.{step:07} 6 {edition}")
            assert reply.startswith(("OK ", "ERR retry ")), reply
            edition += reply.startswith("OK ")
        assert edition == 29 or marks_first > 100, "a crowd alone kept reports out"

        import_marks(1_000_000, map(in_the_alps, itertools.count(500_000)))
        report_at_once(hunters)
        mover = Client()
        assert all(check_in(mover, hunter, "44 7", again=2) for hunter in subscribers)
        ann = Client()
        assert ann.ask(ANN, "AT 1000 44 9") == ann.receive(), "an update is sent again"

    with running(is_new=False, **settings):
        assert gather(100 * megabytes, "44 6") == []


if __name__ == "__main__":
    write_hunters(KEEPERS, others=2 + 10_000)
    with running(nearest=5, STET_MEMORY="32M"):
        crowd_a_full_broker()
    for seed in [0, 1, 5]:
        check_any_order(seed)
