#!/usr/bin/env python3
"""Sends the built broker reports until its memory is full, and checks that new ones are put off."""
import itertools
import os
import random
import shutil

from harness import Client, start, write_hunters

SCALE = int(os.environ.get("SCALE", 1))
HUNTERS = 1_000
ATTEMPTS = 20
rng = random.Random(1)


def draw_batches(finds, destroyed):
    """Each mark is listed, found by that many hunters, and destroyed with that chance.

    A batch's reports may be handled in any order, so none depends on another.
    """
    for first in range(0, 1_000_000 * SCALE, 100):
        marks = range(first, first + 100)
        yield [(mark, f"LISTED {mark} {rng.uniform(44, 48):.7f} {rng.uniform(6, 12):.7f}")
               for mark in marks]
        for shift in rng.sample(range(HUNTERS), finds):
            yield [(mark + shift, f"RECOVERED {mark}") for mark in marks]
        yield [(mark, f"DESTROYED {mark}") for mark in marks if rng.random() < destroyed]


def fill(batches):
    """Every report is answered. Returns how many were confirmed before one was put off."""
    client, confirmed = Client(), 0
    for batch in batches:
        for hunter, report in batch:
            client.send(hunter % HUNTERS, report)
        replies = [client.receive() for _ in batch]
        if any(reply.startswith("ERR retry ") for reply in replies):
            return confirmed
        assert all(reply.startswith("OK ") for reply in replies), replies
        confirmed += len(batch)
    raise AssertionError("memory never ran out")


def check_service(position):
    """Every hunter can check in, and a repeat is confirmed. Returns the sets and radii."""
    client = Client()
    assert client.ask(0, "LISTED 4294967295 46 9") == "OK LISTED 4294967295\n"
    return [client.check_in(hunter, position + hunter, (46, 9)) for hunter in range(HUNTERS)]


def check_full_broker(megabytes, batches):
    shutil.rmtree("data", ignore_errors=True)
    broker = start(STET_MEMORY=f"{megabytes}M")
    try:
        assert Client().ask(0, "LISTED 4294967295 46 9") == "OK LISTED 4294967295\n"
        confirmed = fill(batches)
        print(f"{megabytes} MB held {confirmed} reports")
        assert confirmed >= 2_000 * megabytes, "it gave up with most of its memory unused"

        sets = check_service(0)
        client = Client()
        assert client.ask(0, f"AT {HUNTERS} 46 9") == client.receive(), "an update is sent again"

        broker.kill()
        broker.wait()
        broker = start(STET_MEMORY=f"{megabytes}M")
        assert check_service(2 * HUNTERS) == sets
    finally:
        broker.kill()
        broker.wait()


def try_each_report(client, hunter, mark):
    """Returns true if every kind of new report is put off. The others' answers never change."""
    assert client.ask(hunter, "DESTROYED 3") == "OK DESTROYED 3\n"
    assert client.ask(hunter, "LISTED 1 -40 170") == "OK LISTED 1\n"
    assert client.ask(hunter, "LISTED 3 -40 170") == "ERR gone LISTED 3\n"
    assert client.ask(hunter, "RECOVERED 2") == "ERR unknown RECOVERED 2\n"
    assert client.ask(hunter, "RETRACTED 1") == "OK RETRACTED 1\n"
    assert client.ask(hunter, "RETRACTED 1 7") == "ERR changed RETRACTED 1 7\n"
    assert client.ask(hunter, "RECOVERED 3 7") == "ERR gone RECOVERED 3 7\n"
    assert client.ask(hunter, "DESTROYED 1 7") == "ERR changed DESTROYED 1 7\n"
    assert client.ask(hunter, "LOOK 3") == "INFO 3 -40 170 DESTROYED 1 UNFOUND 0\n"
    reports = [f"RECOVERED {mark}", f"DESTROYED {mark + 1}", f"LISTED {mark + 1_000} -40 170",
               f"RETRACTED {mark + 2_000} 1"]
    if hunter < HUNTERS:
        assert client.ask(hunter, "CORRECTED 1 -40 170") == "OK CORRECTED 1\n"
        assert client.ask(hunter, "CORRECTED 1 -40 170 7") == "ERR changed CORRECTED 1 7\n"
        reports.append(f"CORRECTED {mark + 3_000} -40 170")
    return all([client.ask(hunter, report) == f"ERR retry {report.removesuffix(' -40 170')}\n"
                for report in reports])


def check_every_report_is_put_off(megabytes):
    """The runtime frees a little memory every second or so, and then a report rightly gets in.

    So this tops it up again, until it stays full for a keeper's reports and another hunter's.
    """
    shutil.rmtree("data", ignore_errors=True)
    broker = start(STET_MEMORY=f"{megabytes}M")
    try:
        client = Client()
        for mark in [1, 3, *range(1_000, 1_000 + 4 * ATTEMPTS)]:
            assert client.ask(0, f"LISTED {mark} -40 170") == f"OK LISTED {mark}\n"
        assert client.ask(0, "DESTROYED 3") == "OK DESTROYED 3\n"

        # Each attempt needs a mark to move, and for each of its hunters, a find to retract.
        for attempt, mark in enumerate(range(3_000, 3_000 + 4 * ATTEMPTS, 4)):
            assert client.ask(0, f"LISTED {mark + 1_000} -41 170") == f"OK LISTED {mark + 1_000}\n"
            for hunter, found in [(0, mark), (HUNTERS + attempt, mark + 2)]:
                assert client.ask(0, f"LISTED {found} -40 170") == f"OK LISTED {found}\n"
                assert client.ask(hunter, f"RECOVERED {found}") == f"OK RECOVERED {found}\n"

        listings = ((mark, f"LISTED {mark} 46 9") for mark in range(10_000, 1_000_000))
        fill(list(itertools.islice(listings, 100)) for _ in range(9_000))
        for attempt in range(ATTEMPTS):
            fill([listing] for listing in listings)
            if (try_each_report(client, 0, 1_000 + 4 * attempt)
                    and try_each_report(client, HUNTERS + attempt, 1_002 + 4 * attempt)):
                return
        raise AssertionError("some kind of report was never put off")
    finally:
        broker.kill()
        broker.wait()


if __name__ == "__main__":
    write_hunters(HUNTERS, others=ATTEMPTS)
    check_every_report_is_put_off(24)
