#!/usr/bin/env python3
"""Checks that hunters who go quiet, and fall behind with their copies, hold up nobody else."""
import time

from crowd import CROWD, KEEPERS, gather, in_spain
from harness import Client, running, write_hunters

KIM = 0


def catch_up(hunter):
    """Acknowledges updates until none comes. Returns the copies' numbers, and the missed count."""
    client, copies, missed = Client(timeout=3), set(), 0
    client.send(hunter, f"AT {hunter + 1} 51.5 0")
    try:
        while True:
            head, *lines = [line.split() for line in client.receive().splitlines()]
            copies |= {int(line[1]) for line in lines if line[0] == "REPORT"}
            missed = next((int(line[1]) for line in lines if line[0] == "MISSED"), 0)
            client.send(hunter, f"ACK {head[1]} {head[2]}")
    except TimeoutError:
        return copies, missed


def check_corrections(hunters, entries_before=0):
    """Returns how many of the 100 copies a quiet hunter missed."""
    kim = Client()
    for mark in range(20):
        assert kim.ask(KIM, f"LISTED {mark} {51.5 + 0.001 * mark:.3f} 0") == f"OK LISTED {mark}\n"
    assert gather(hunters, "51.5 0") == []
    for edition in range(100):
        reply = kim.ask(KIM, f"CORRECTED 0 51.5{edition + 1:06} 0 {edition}")
        assert reply.startswith("OK CORRECTED 0"), reply

    copies, missed = catch_up(CROWD + hunters // 2)
    print(f"one of {hunters} quiet hunters got {len(copies)} copies, and missed {missed}")
    first = entries_before + 21
    assert copies == set(range(first + missed, first + 100)), "the oldest are the ones dropped"
    assert kim.ask(KIM, "DESTROYED 19") == "OK DESTROYED 19\n"
    assert Client().check_in(KIM, 1, (51.519, 0))[0] == [18, 17, 16, 15, 14]
    return missed


def import_regardless(senders, batch_size, pause):
    """Goes on after a listing is put off. Returns the marks that were confirmed."""
    confirmed = []
    for first in range(0, 170_000, batch_size):
        if first % 10_000 == 0:
            client = Client()  # A slow import outlasts its cookie.
        for i in range(first, first + batch_size):
            client.send(i % senders, f"LISTED {1_000 + i} {in_spain(i)}")
        for _ in range(batch_size):
            *verdict, mark = client.receive().split()
            assert verdict in (["OK", "LISTED"], ["ERR", "retry", "LISTED"]), verdict
            if verdict[0] == "OK":
                confirmed.append(int(mark))
        time.sleep(pause)
    return confirmed


def check_listed(marks):
    client = Client()
    for first in range(0, len(marks), 100):
        batch = marks[first:first + 100]
        for mark in batch:
            client.send(mark % 1_000, f"LOOK {mark}")
        assert {tuple(client.receive().split()[:2]) for _ in batch} == {
            ("INFO", str(mark)) for mark in batch}


def check_small_broker(senders, batch_size, pause):
    write_hunters(KEEPERS, others=2 + 1_000)
    with running(nearest=5, STET_MEMORY="24M") as broker:
        check_corrections(1_000)
        confirmed = import_regardless(senders, batch_size, pause)
        print(f"{len(confirmed)} listings were confirmed")
        # With no crowd there's room for 54,000, and the subscriptions take the place of 4,000.
        assert len(confirmed) >= 45_000, "copies were kept at the reports' expense"
        broker.terminate()
        assert broker.wait(20) == 0
    with running(is_new=False, nearest=5, STET_MEMORY="24M"):
        check_listed(confirmed)


if __name__ == "__main__":
    check_small_broker(senders=KEEPERS, batch_size=100, pause=0)
    with running(nearest=5, STET_MEMORY="400M"):
        assert check_corrections(1_000) == 0, "copies were dropped with memory to spare"
