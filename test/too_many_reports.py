#!/usr/bin/env python3
"""Sends the built broker reports until its memory is full, and checks that new ones are put off.

SCALE multiplies the limit under which the same marks are changed again and again.
"""
from harness import (
    KEEPERS, KIM, SCALE, Client, batches, crowd_of, fill_memory, from_keepers, random_place,
    running,
)

ATTEMPTS = 20


def draw_reversals(marks):
    """Each mark is found, destroyed, retracted and corrected, over and over, by one keeper.

    A batch's reports may be handled in any order, so none depends on another.
    """
    yield [(mark, f"LISTED {mark} 45 9") for mark in marks]
    for count in range(0, 1_000_000 * SCALE, 2):
        yield [(mark, f"RECOVERED {mark} {count}") for mark in marks]
        yield [(mark, f"DESTROYED {mark} {count}") for mark in marks]
        yield [(mark, f"RETRACTED {mark} {count + 1}") for mark in marks]
        yield [(mark, f"CORRECTED {mark} {random_place()[0]} 9 {count + 1}") for mark in marks]


def check_service(hunters, first_position):
    """Every hunter can check in, and a repeat is confirmed. Returns the sets and radii."""
    client = Client()
    assert client.ask(KIM, "LISTED 4294967295 46 9") == "OK LISTED 4294967295\n"
    return [client.check_in(hunter, first_position + hunter, (46, 9)) for hunter in hunters]


def check_full_broker(megabytes, report_batches):
    crowd = crowd_of(800)
    hunters = [*KEEPERS, *crowd]
    with running(crowd, megabytes=megabytes):
        assert Client().ask(KIM, "LISTED 4294967295 46 9") == "OK LISTED 4294967295\n"
        confirmed = fill_memory(report_batches)
        print(f"{megabytes} MB held {confirmed} reports")
        assert confirmed >= 2_000 * megabytes, "it gave up with most of its memory unused"

        sets = check_service(hunters, first_position=0)
        client = Client()
        assert client.ask(KIM, "AT 2000 46 9") == client.receive(), "an update is sent again"

    with running(crowd, megabytes=megabytes, is_new=False):
        assert check_service(hunters, first_position=3_000) == sets


def try_each_report(client, hunter, mark):
    """Returns true if every kind of new report is put off. The others' answers never change."""
    assert client.ask(hunter, "DESTROYED 3") == "OK DESTROYED 3\n"
    assert client.ask(hunter, "LISTED 1 -40 170") == "OK LISTED 1\n"
    assert client.ask(hunter, "LISTED 3 -40 170") == "ERR gone LISTED 3\n"
    assert client.ask(hunter, "RECOVERED 2") == "ERR unknown RECOVERED 2\n"
    assert client.ask(hunter, "RETRACTED 1") == "OK RETRACTED 1\n"
    assert client.ask(hunter, "RETRACTED 1 7") == "ERR changed RETRACTED 1 7\n"
    assert client.ask(hunter, "RECOVERED 3 7") == "ERR gone RECOVERED 3 7\n"
    assert client.ask(hunter, "DESTROYED 1 7") == "ERR changed DESTROYED 1 7\n"
    assert client.ask(hunter, "LOOK 3") == "INFO 3 -40 170 DESTROYED 1 UNFOUND 0\n"
    reports = [f"RECOVERED {mark}", f"DESTROYED {mark + 1}", f"LISTED {mark + 1_000} -40 170",
               f"RETRACTED {mark + 2_000} 1"]
    if hunter in KEEPERS:
        assert client.ask(hunter, "CORRECTED 1 -40 170") == "OK CORRECTED 1\n"
        assert client.ask(hunter, "CORRECTED 1 -40 170 7") == "ERR changed CORRECTED 1 7\n"
        reports.append(f"CORRECTED {mark + 3_000} -40 170")
    return all([client.ask(hunter, report) == f"ERR retry {report.removesuffix(' -40 170')}\n"
                for report in reports])


def check_every_report_is_put_off(megabytes):
    """The runtime frees a little memory every second or so, and then a report rightly gets in.

    So this tops it up again, until it stays full for a keeper's reports and another hunter's.
    """
    crowd = crowd_of(ATTEMPTS)
    with running(crowd, megabytes=megabytes):
        client = Client()
        for mark in [1, 3, *range(1_000, 1_000 + 4 * ATTEMPTS)]:
            assert client.ask(KIM, f"LISTED {mark} -40 170") == f"OK LISTED {mark}\n"
        assert client.ask(KIM, "DESTROYED 3") == "OK DESTROYED 3\n"

        # Each attempt needs a mark to move, and for each of its hunters, a find to retract.
        for attempt, mark in enumerate(range(3_000, 3_000 + 4 * ATTEMPTS, 4)):
            moved = mark + 1_000
            assert client.ask(KIM, f"LISTED {moved} -41 170") == f"OK LISTED {moved}\n"
            for hunter, found in [(KIM, mark), (crowd[attempt], mark + 2)]:
                assert client.ask(KIM, f"LISTED {found} -40 170") == f"OK LISTED {found}\n"
                assert client.ask(hunter, f"RECOVERED {found}") == f"OK RECOVERED {found}\n"

        reports = from_keepers(f"LISTED {mark} 46 9" for mark in range(10_000, 1_000_000))
        fill_memory(batches(reports))
        for attempt in range(ATTEMPTS):
            fill_memory(batches(reports, size=1))
            if (try_each_report(client, KIM, 1_000 + 4 * attempt)
                    and try_each_report(client, crowd[attempt], 1_002 + 4 * attempt)):
                return
        raise AssertionError("some kind of report was never put off")


if __name__ == "__main__":
    check_every_report_is_put_off(24)
    check_full_broker(24 * SCALE, draw_reversals(range(100)))
