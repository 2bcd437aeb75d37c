#!/usr/bin/env python3
"""Sends the built broker a burst of reports whose copies to a crowd don't fit in its memory."""
import select
import time

from harness import Client, start, write_hunters

HUNTERS_PER_SOCKET = 20
LAST_REPORT = "LISTED 0 46 9"


def take_datagrams(clients, seconds):
    """Yields each datagram that arrives in that time, with its client."""
    by_socket = {client.socket: client for client in clients}
    deadline = time.time() + seconds
    while (left := deadline - time.time()) > 0:
        for ready in select.select(by_socket, [], [], left)[0]:
            yield by_socket[ready], by_socket[ready].receive()


def build_backlog(clients):
    """Each mark is nearer than the one before, and the hunters hear nothing of them."""
    reporter = Client()
    for mark in range(1, 301):
        reporter.send(mark, f"LISTED {mark} 46 9.{1_000 - mark:07}")
    for _ in take_datagrams(clients + [reporter], 3):
        pass


def check_recovery(clients, hunters):
    """Once they acknowledge their updates, a new report is confirmed and reaches them all."""
    reporter, is_confirmed, waiting = Client(), False, set(range(hunters))
    for _ in range(60):
        reporter.send(0, LAST_REPORT)
        for client, text in take_datagrams(clients + [reporter], 1):
            is_confirmed |= text == "OK LISTED 0\n"
            if text.startswith("SET "):
                _, position, revision = text.split()[:3]
                client.send(int(position), f"ACK {position} {revision}")
                if text.endswith(f" {LAST_REPORT}\n"):
                    waiting.discard(int(position))
        if is_confirmed and not waiting:
            return
    raise AssertionError(f"{len(waiting)} hunters never got the report")


def check_crowd(megabytes, hunters):
    write_hunters(hunters)
    broker = start(f"data-{megabytes}-{hunters}", STET_MEMORY=f"{megabytes}M")
    try:
        # A hunter's own number is their position's, which tells their updates apart.
        clients = [Client() for _ in range(hunters // HUNTERS_PER_SOCKET)]
        for hunter in range(hunters):
            clients[hunter % len(clients)].check_in(hunter, hunter, (46, 9))
        build_backlog(clients)
        check_recovery(clients, hunters)
    finally:
        broker.kill()
        broker.wait()


check_crowd(24, 1_000)
