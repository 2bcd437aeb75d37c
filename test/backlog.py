#!/usr/bin/env python3
"""Sends the built broker bursts of reports whose copies to crowds don't fit in its memory."""
import contextlib
import select
import time

from harness import KIM, Client, clock_of, crowd_of, from_keepers, running

EVERYONE = crowd_of(1_000)
SOCKETS = 50


def take_datagrams(clients, seconds):
    """Yields each datagram that arrives in that time, with its client."""
    by_socket = {client.socket: client for client in clients}
    deadline = time.time() + seconds
    while (left := deadline - time.time()) > 0:
        for ready in select.select(by_socket, [], [], left)[0]:
            yield by_socket[ready], by_socket[ready].receive()


def build_backlog(clients, crowds):
    """Each mark is nearer to its crowd than the one before, and the hunters hear nothing."""
    reporter = Client()
    for crowd in range(crowds):
        reports = (f"LISTED {1_000 * (crowd + 1) + step} {crowd} 9.{1_000 - step:07}"
                   for step in range(300))
        for keeper, report in from_keepers(reports):
            reporter.send(keeper, report)
        list(take_datagrams(clients + [reporter], 0.1))
    list(take_datagrams(clients + [reporter], 3))


def connect_after_burst(broker):
    """A HELLO waits its turn behind seconds of work, and is lost if the socket's buffer is full."""
    deadline = clock_of(broker) + 20
    while clock_of(broker) < deadline:
        with contextlib.suppress(TimeoutError):
            return Client(timeout=2)
    raise AssertionError("the broker stopped answering")


def check_recovery(broker, clients, crowds):
    """Once they acknowledge their updates, new reports are confirmed and reach them all."""
    reporter = connect_after_burst(broker)
    unconfirmed, waiting = set(range(crowds)), set(EVERYONE)
    deadline = clock_of(broker) + 60
    while clock_of(broker) < deadline:
        for crowd in unconfirmed:
            reporter.send(KIM, f"LISTED {crowd} {crowd} 9")
        for client, text in take_datagrams(clients + [reporter], 1):
            match text.split():
                case ["OK", "LISTED", crowd]:
                    unconfirmed.discard(int(crowd))
                case ["SET", position, revision, *_]:
                    hunter = int(position)
                    client.send(hunter, f"ACK {position} {revision}")
                    if f" LISTED {hunter % crowds} " in text:
                        waiting.discard(hunter)
        if not unconfirmed and not waiting:
            return
    raise AssertionError(f"{len(waiting)} hunters never got their report")


def check_crowds(megabytes, crowds):
    with running(EVERYONE, megabytes=megabytes) as broker:
        clients = [Client() for _ in range(SOCKETS)]
        for hunter in EVERYONE:
            clients[hunter % SOCKETS].check_in(hunter, hunter, (hunter % crowds, 9))
        build_backlog(clients, crowds)
        check_recovery(broker, clients, crowds)


for megabytes, crowds in [(24, 1), (32, 2)]:
    check_crowds(megabytes, crowds)
