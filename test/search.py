"""Fills the built broker's catalog and times its searches, for the scripts that import this."""
import random
import shutil
import time

from harness import Client, start

HUNTERS = 200
rng = random.Random(1)


def random_place():
    return round(rng.uniform(44, 48), 7), round(rng.uniform(6, 12), 7)


def send_all(reports):
    client = Client()
    for first in range(0, len(reports), 100):
        batch = reports[first:first + 100]
        for i, report in enumerate(batch):
            client.send((first + i) % HUNTERS, report)
        assert all([client.receive().startswith("OK ") for _ in batch])


def time_check_ins(marks, destroyed, moves=()):
    """Returns the best time for a batch of them, which a busy machine hardly changes."""
    shutil.rmtree("data", ignore_errors=True)
    broker = start()
    try:
        send_all([f"LISTED {mark} {place[0]} {place[1]}" for mark, place in marks])
        send_all([f"DESTROYED {mark}" for mark in destroyed])
        for edition, places in enumerate(moves):
            send_all([f"CORRECTED {mark} {to[0]} {to[1]} {edition}" for mark, to in places])
        client, times = Client(), []
        for position in range(10):
            places = [random_place() for _ in range(100)]
            began = time.perf_counter()
            for hunter, place in enumerate(places):
                client.send(hunter, f"AT {position} {place[0]} {place[1]}")
            for _ in places:
                while not client.receive().startswith(f"SET {position} "):
                    pass  # An earlier update may be sent again.
            times.append(time.perf_counter() - began)
        return min(times)
    finally:
        broker.kill()
        broker.wait()
