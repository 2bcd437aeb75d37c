#!/usr/bin/env python3
"""Runs the built broker on real sockets, with a large catalog and a crowd of hunters.

Sets are checked against distances on the ground that are worked out here in another way.
MARKS and HUNTERS set the sizes.
"""
import heapq
import math
import os
import random
import socket
import time

from harness import PORT, SET_SIZE, Client, start, token, write_hunters

MARKS = int(os.environ.get("MARKS", 30_000))
HUNTERS = int(os.environ.get("HUNTERS", 300))
rng = random.Random(1)


def meters_per_degree(latitude):
    """The published series for WGS 84, northward and eastward."""
    a = math.radians(latitude)
    return (111_132.92 - 559.82 * math.cos(2 * a) + 1.175 * math.cos(4 * a),
            111_412.84 * math.cos(a) - 93.5 * math.cos(3 * a) + 0.118 * math.cos(5 * a))


def meters(a, b):
    north, east = meters_per_degree((a[0] + b[0]) / 2)
    return math.hypot(north * (a[0] - b[0]), east * (a[1] - b[1]))


def random_place():
    return round(rng.uniform(44, 48), 7), round(rng.uniform(6, 12), 7)


def list_marks(marks):
    client, began = Client(), time.time()
    for first in range(0, len(marks), 100):
        batch = range(first, min(first + 100, len(marks)))
        for number in batch:
            client.send(number % HUNTERS, f"LISTED {number} {marks[number][0]} {marks[number][1]}")
        assert {client.receive() for _ in batch} == {f"OK LISTED {number}\n" for number in batch}
    print(f"listed {len(marks)} marks in {time.time() - began:.1f} s")


def check_sets_and_radii(marks):
    client = Client()
    for hunter in range(20):
        place = random_place()
        numbers, radius = client.check_in(hunter, 2 * hunter, place)
        assert numbers == heapq.nsmallest(
            SET_SIZE, range(len(marks)), key=lambda number: meters(place, marks[number]))

        bearing = rng.uniform(0, math.tau)
        north, east = meters_per_degree(place[0])
        edge = (place[0] + radius * math.cos(bearing) / north,
                place[1] + radius * math.sin(bearing) / east)
        assert set(client.check_in(hunter, 2 * hunter + 1, edge)[0]) == set(numbers)


def time_check_ins(name, first_position, choose_place):
    client, began = Client(), time.time()
    for hunter in range(HUNTERS):
        client.check_in(hunter, first_position + hunter, choose_place())
    print(f"a check-in {name} took {(time.time() - began) / HUNTERS * 1e6:.0f} us")


def check_crowd(first_position):
    """Every hunter stands on one spot, where a mark is then listed."""
    clients = [Client() for _ in range(HUNTERS)]
    for hunter, client in enumerate(clients):
        client.check_in(hunter, first_position, (46, 9))
    began = time.time()
    assert Client().ask(0, f"LISTED {MARKS} 46 9") == f"OK LISTED {MARKS}\n"
    for hunter, client in enumerate(clients):
        while not client.receive().endswith(f"REPORT {MARKS + 1} LISTED {MARKS} 46 9\n"):
            pass
        client.send(hunter, f"ACK {first_position} 1")
    print(f"a report reached {HUNTERS} hunters in {time.time() - began:.2f} s")


def check_flood():
    """One hunter's flood is cut short, and doesn't use up another's allowance."""
    client = Client()
    for _ in range(500):
        for _ in range(100):
            client.send(0, "NONSENSE")
        if "ERR busy\n" in [client.receive() for _ in range(100)]:
            assert client.ask(1, "NONSENSE") == "ERR syntax\n"
            return
    raise AssertionError("a flood was never refused")


def check_cookie_is_for_one_host():
    """A scene's sockets share one address, and differ only in their ports."""
    client = Client()
    with socket.socket(socket.AF_INET, socket.SOCK_DGRAM) as other:
        other.bind(("127.0.0.2", client.socket.getsockname()[1]))
        other.settimeout(20)
        other.sendto(f"{token(1)} {client.cookie} NONSENSE".encode(), ("127.0.0.1", PORT))
        reply = other.recv(1200).decode()
    assert reply.startswith("COOKIE ") and client.cookie not in reply, reply


write_hunters(HUNTERS)
catalog = sorted(random_place() for _ in range(MARKS))
broker = start()
try:
    list_marks(catalog)
    broker.kill()
    broker.wait()
    broker = start()
    check_sets_and_radii(catalog)
    time_check_ins("among the marks", 100, random_place)
    time_check_ins("on the far side of the Earth", 100 + HUNTERS, lambda: (-46, -171))
    check_crowd(100 + 2 * HUNTERS)
    check_cookie_is_for_one_host()
    check_flood()
    broker.terminate()
    assert broker.wait(20) == 0
finally:
    broker.kill()
