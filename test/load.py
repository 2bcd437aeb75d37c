#!/usr/bin/env python3
"""Runs the built broker on real sockets, with a large catalog and a crowd of hunters.

Sets are checked against distances on the ground that are worked out here in another way.
MARKS and HUNTERS set the sizes.
"""
import heapq
import math
import os
import socket
import time

from harness import (
    ANN, BOB, KIM, PORT, SET_SIZE, Client, check_clean_shutdown, crowd_of, listings, random_place,
    report_all, rng, running, token,
)

MARKS = int(os.environ.get("MARKS", 30_000))
CROWD = crowd_of(int(os.environ.get("HUNTERS", 300)))


def meters_per_degree(latitude):
    """The published series for WGS 84, northward and eastward."""
    a = math.radians(latitude)
    return (111_132.92 - 559.82 * math.cos(2 * a) + 1.175 * math.cos(4 * a),
            111_412.84 * math.cos(a) - 93.5 * math.cos(3 * a) + 0.118 * math.cos(5 * a))


def meters(a, b):
    north, east = meters_per_degree((a[0] + b[0]) / 2)
    return math.hypot(north * (a[0] - b[0]), east * (a[1] - b[1]))


def list_marks(marks):
    began = time.time()
    report_all(listings(enumerate(marks)))
    print(f"listed {len(marks)} marks in {time.time() - began:.1f} s")


def check_sets_and_radii(marks):
    client = Client()
    for i, hunter in enumerate(CROWD[:20]):
        place = random_place()
        numbers, radius = client.check_in(hunter, 2 * i, place)
        assert numbers == heapq.nsmallest(
            SET_SIZE, range(len(marks)), key=lambda number: meters(place, marks[number]))

        bearing = rng.uniform(0, math.tau)
        north, east = meters_per_degree(place[0])
        edge = (place[0] + radius * math.cos(bearing) / north,
                place[1] + radius * math.sin(bearing) / east)
        assert set(client.check_in(hunter, 2 * i + 1, edge)[0]) == set(numbers)


def time_check_ins(name, first_position, choose_place):
    client, began = Client(), time.time()
    for position, hunter in enumerate(CROWD, first_position):
        client.check_in(hunter, position, choose_place())
    print(f"a check-in {name} took {(time.time() - began) / len(CROWD) * 1e6:.0f} us")


def check_crowd(first_position):
    """Every hunter stands on one spot, where a mark is then listed."""
    clients = {hunter: Client() for hunter in CROWD}
    for hunter, client in clients.items():
        client.check_in(hunter, first_position, (46, 9))
    began = time.time()
    assert Client().ask(KIM, f"LISTED {MARKS} 46 9") == f"OK LISTED {MARKS}\n"
    for hunter, client in clients.items():
        while not client.receive().endswith(f"REPORT {MARKS + 1} LISTED {MARKS} 46 9\n"):
            pass
        client.send(hunter, f"ACK {first_position} 1")
    print(f"a report reached {len(CROWD)} hunters in {time.time() - began:.2f} s")


def check_flood():
    """One hunter's flood is cut short, and doesn't use up another's allowance."""
    client = Client()
    for _ in range(500):
        if "ERR busy\n" in client.ask_at_once([(ANN, "NONSENSE")] * 100):
            assert client.ask(BOB, "NONSENSE") == "ERR syntax\n"
            return
    raise AssertionError("a flood was never refused")


def check_cookie_is_for_one_host():
    """A scene's sockets share one address, and differ only in their ports."""
    client = Client()
    with socket.socket(socket.AF_INET, socket.SOCK_DGRAM) as other:
        other.bind(("127.0.0.2", client.socket.getsockname()[1]))
        other.settimeout(20)
        other.sendto(f"{token(BOB)} {client.cookie} NONSENSE".encode(), ("127.0.0.1", PORT))
        reply = other.recv(1200).decode()
    assert reply.startswith("COOKIE ") and client.cookie not in reply, reply


catalog = sorted(random_place() for _ in range(MARKS))
with running(CROWD):
    list_marks(catalog)
with running(CROWD, is_new=False) as broker:
    check_sets_and_radii(catalog)
    time_check_ins("among the marks", 100, random_place)
    time_check_ins("on the far side of the Earth", 100 + len(CROWD), lambda: (-46, -171))
    check_crowd(100 + 2 * len(CROWD))
    check_cookie_is_for_one_host()
    check_flood()
    check_clean_shutdown(broker)
