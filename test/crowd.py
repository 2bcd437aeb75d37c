"""Catalogs and crowds of quiet hunters, for the scripts that import this."""
import itertools

from harness import Client

KEEPERS = 200
ANN, BOB = KEEPERS, KEEPERS + 1
CROWD = KEEPERS + 2  # the first of the quiet hunters

quiet_sockets = []  # These stay open, or a later client could get a crowd's port, and its updates.


def in_spain(i):
    return f"{37 + 0.006 * (i // 1000):.3f} {-9 + 0.01 * (i % 1000):.2f}"


def in_the_alps(i):
    return f"{44 + 0.004 * (i // 1000):.3f} {6 + 0.006 * (i % 1000):.3f}"


def import_marks(first, places):
    """Stops when one is put off, and returns how many were confirmed."""
    client, confirmed, listings = Client(), 0, enumerate(places, first)
    while batch := list(itertools.islice(listings, 100)):
        for mark, place in batch:
            client.send(mark % KEEPERS, f"LISTED {mark} {place}")
        replies = [client.receive() for _ in batch]
        assert all(reply.startswith(("OK LISTED ", "ERR retry ")) for reply in replies), replies
        confirmed += sum(reply.startswith("OK ") for reply in replies)
        if any(reply.startswith("ERR ") for reply in replies):
            break
    return confirmed


def check_in(client, hunter, words, again=0):
    """Returns false if it's put off. A hunter's own number is their first position's, which tells
    their updates apart."""
    position = hunter + again
    reply = client.ask(hunter, f"AT {position} {words}")
    while not reply.startswith(f"SET {position} "):
        if reply == "ERR retry\n":
            return False
        assert reply.startswith("SET "), reply
        reply = client.receive()
    client.send(hunter, f"ACK {position} 0")
    return True


def gather(count, words):
    """They check in, acknowledge the reply and go quiet. Returns those who were put off."""
    client = Client()
    quiet_sockets.append(client.socket)
    return [hunter for hunter in range(CROWD, CROWD + count) if not check_in(client, hunter, words)]
