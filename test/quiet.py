#!/usr/bin/env python3
"""Checks that hunters who go quiet, and fall behind with their copies, hold up nobody else."""
import itertools
import time

from harness import (
    KEEPERS, KIM, Client, batches, check_clean_shutdown, crowd_of, gather, in_spain, listings,
    running,
)


def catch_up(hunter):
    """Acknowledges updates until none comes. Returns the copies' numbers, and the missed count."""
    client, copies, missed = Client(timeout=3), set(), 0
    client.send(hunter, f"AT {hunter + 1} 51.5 0")
    try:
        while True:
            head, *lines = [line.split() for line in client.receive().splitlines()]
            copies |= {int(line[1]) for line in lines if line[0] == "REPORT"}
            missed = next((int(line[1]) for line in lines if line[0] == "MISSED"), 0)
            client.send(hunter, f"ACK {head[1]} {head[2]}")
    except TimeoutError:
        return copies, missed


def check_corrections(crowd, entries_before=0):
    """Returns how many of the 100 copies a quiet hunter missed."""
    kim = Client()
    for mark in range(20):
        assert kim.ask(KIM, f"LISTED {mark} {51.5 + 0.001 * mark:.3f} 0") == f"OK LISTED {mark}\n"
    assert gather(crowd, (51.5, 0)) == []
    for edition in range(100):
        reply = kim.ask(KIM, f"CORRECTED 0 51.5{edition + 1:06} 0 {edition}")
        assert reply.startswith("OK CORRECTED 0"), reply

    copies, missed = catch_up(crowd[len(crowd) // 2])
    print(f"one of {len(crowd)} quiet hunters got {len(copies)} copies, and missed {missed}")
    first = entries_before + 21
    assert copies == set(range(first + missed, first + 100)), "the oldest are the ones dropped"
    assert kim.ask(KIM, "DESTROYED 19") == "OK DESTROYED 19\n"
    assert Client().check_in(KIM, 1, (51.519, 0))[0] == [18, 17, 16, 15, 14]
    return missed


def import_regardless(senders, batch_size, pause):
    """Goes on after a listing is put off. Returns the marks that were confirmed."""
    reports = listings((1_000 + i, in_spain(i)) for i in range(170_000))
    confirmed = []
    for part in batches(zip(itertools.cycle(senders), reports), 10_000):
        client = Client()  # A slow import outlasts its cookie.
        for batch in batches(part, batch_size):
            confirmed += client.report_at_once(batch)
            time.sleep(pause)
    return confirmed


def check_listed(marks, askers):
    client = Client()
    for batch in batches(marks):
        lookups = [(askers[mark % len(askers)], f"LOOK {mark}") for mark in batch]
        assert {tuple(reply.split()[:2]) for reply in client.ask_at_once(lookups)} == {
            ("INFO", str(mark)) for mark in batch}


def check_small_broker(senders, batch_size, pause):
    crowd = crowd_of(1_000)
    with running(crowd, nearest=5, megabytes=24) as broker:
        check_corrections(crowd)
        confirmed = import_regardless(senders, batch_size, pause)
        print(f"{len(confirmed)} listings were confirmed")
        # With no crowd there's room for 54,000, and the subscriptions take the place of 4,000.
        assert len(confirmed) >= 45_000, "copies were kept at the reports' expense"
        check_clean_shutdown(broker)
    with running(crowd, nearest=5, megabytes=24, is_new=False):
        check_listed(confirmed, askers=crowd)


def check_roomy_broker():
    crowd = crowd_of(1_000)
    with running(crowd, nearest=5, megabytes=400):
        assert check_corrections(crowd) == 0, "copies were dropped with memory to spare"


if __name__ == "__main__":
    check_small_broker(senders=KEEPERS, batch_size=100, pause=0)
    check_roomy_broker()
