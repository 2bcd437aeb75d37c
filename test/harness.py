"""Runs the built broker and talks to it, for the scripts in test/ and slow/."""
import contextlib
import itertools
import os
import random
import shutil
import socket
import subprocess
import time

PORT = int(os.environ["PORT"])
SCALE = int(os.environ.get("SCALE", 1))  # Some scripts multiply their sizes by this.
SET_SIZE = 10
rng = random.Random(1)

# Hunters go by number. Only keepers can send reports by the thousand.
KEEPERS = range(200)
KIM = KEEPERS[0]
ANN, BOB = len(KEEPERS), len(KEEPERS) + 1


def crowd_of(size):
    """The hunters who come after Ann and Bob."""
    return range(BOB + 1, BOB + 1 + size)


def token(hunter):
    return f"token-of-hunter-{hunter}"


# ## The broker

@contextlib.contextmanager
def running(crowd=(), nearest=SET_SIZE, megabytes=None, is_new=True):
    """A broker that knows the keepers, Ann, Bob and the crowd, and is killed afterward.

    Unless it's new, it has the folder of the one before.
    """
    if is_new:
        shutil.rmtree("data", ignore_errors=True)
    with open("hunters", "w") as file:
        file.writelines(f"hunter{hunter} {int(hunter in KEEPERS)} {token(hunter)}\n"
                        for hunter in [*KEEPERS, ANN, BOB, *crowd])

    began = time.time()
    broker = subprocess.Popen(
        [os.environ["PROGRAM"], "--listen", f"127.0.0.1:{PORT}", "--hunters", "hunters",
         "--data", "data", "--nearest", str(nearest)],
        env=os.environ | ({"STET_MEMORY": f"{megabytes}M"} if megabytes else {}),
        stdout=subprocess.PIPE, text=True)
    try:
        assert broker.stdout.readline().startswith("listening on"), "the broker didn't start"
        print(f"started in {time.time() - began:.1f} s")
        yield broker
    finally:
        broker.kill()
        broker.wait()


def check_clean_shutdown(broker):
    broker.terminate()
    assert broker.wait(20) == 0


def clock_of(broker):
    """Seconds that don't pass while a busy machine keeps the broker waiting for a processor."""
    try:
        with open(f"/proc/{broker.pid}/schedstat") as file:
            return time.monotonic() - int(file.read().split()[1]) / 1e9
    except FileNotFoundError:  # Not every system says how long that is.
        return time.monotonic()


# ## Places, which are pairs of a latitude and a longitude

def words_for(place):
    return f"{place[0]:.7f} {place[1]:.7f}"


def random_place():
    return round(rng.uniform(44, 48), 7), round(rng.uniform(6, 12), 7)


def in_spain(i):
    return 37 + 0.006 * (i // 1000), -9 + 0.01 * (i % 1000)


def in_the_alps(i):
    return 44 + 0.004 * (i // 1000), 6 + 0.006 * (i % 1000)


# ## Requests, which are pairs of a hunter and a command

class PutOff(Exception):
    """A check-in got `ERR retry`."""


class Client:
    """One socket, which may speak for many hunters. Only their positions tell their updates apart,
    so a crowd starts from the hunters' own numbers."""

    def __init__(self, timeout=20):
        self.socket = socket.socket(socket.AF_INET, socket.SOCK_DGRAM)
        self.socket.connect(("127.0.0.1", PORT))
        self.socket.settimeout(timeout)
        self.cookie = "-"
        self.cookie = self.ask(KIM, "HELLO").split()[1]

    def send(self, hunter, command):
        self.socket.send(f"{token(hunter)} {self.cookie} {command}".encode())

    def receive(self):
        return self.socket.recv(1200).decode()

    def ask(self, hunter, command):
        self.send(hunter, command)
        return self.receive()

    def ask_at_once(self, batch):
        """Sends every request before it reads a reply. The replies may be in any order."""
        for hunter, command in batch:
            self.send(hunter, command)
        return [self.receive() for _ in batch]

    def report_at_once(self, batch):
        """Each report has to be confirmed or put off. Returns the marks of the confirmed ones."""
        confirmed, put_off = [], []
        for reply in self.ask_at_once(batch):
            match reply.split():
                case ["OK", kind, mark, *_]:
                    confirmed.append([kind, mark])
                case ["ERR", "retry", kind, mark, *_]:
                    put_off.append([kind, mark])
                case _:
                    raise AssertionError(reply)
        assert sorted(confirmed + put_off) == sorted(report.split()[:2] for _, report in batch)
        return [int(mark) for _, mark in confirmed]

    def check_in(self, hunter, position, place, within=None):
        """Acknowledges the update, and returns its set and its radius."""
        update = self.ask(hunter, check_in_command(position, place, within))
        while not update.startswith(f"SET {position} "):  # An earlier one may be sent twice.
            if update == "ERR retry\n":
                raise PutOff(hunter)
            assert update.startswith("SET "), update
            update = self.receive()
        self.send(hunter, f"ACK {position} 0")
        head, *lines = [line.split() for line in update.splitlines()]
        return [int(line[1]) for line in lines if line[0] == "MARK"], int(head[3])

    def check_in_at_once(self, hunters, first_position, places, within=None):
        """Returns how long it took, and the lines of each hunter's set."""
        positions = range(first_position, first_position + len(hunters))
        began, sets = time.perf_counter(), {}
        for hunter, position, place in zip(hunters, positions, places, strict=True):
            self.send(hunter, check_in_command(position, place, within))
        while len(sets) < len(hunters):
            head, *lines = self.receive().splitlines()
            assert head.startswith("SET "), head
            if (position := int(head.split()[1])) in positions:  # It may be an earlier update.
                sets[position] = lines
        seconds = time.perf_counter() - began
        for hunter, position in zip(hunters, positions):
            self.send(hunter, f"ACK {position} 0")
        return seconds, [sets[position] for position in positions]


def check_in_command(position, place, within=None):
    """`within` is the range, in meters."""
    return f"AT {position} {words_for(place)}" + ("" if within is None else f" {within}")


def listings(marks):
    """Takes pairs of a number and a place."""
    return (f"LISTED {mark} {words_for(place)}" for mark, place in marks)


def from_keepers(commands):
    """They take turns, so that none is too busy."""
    return zip(itertools.cycle(KEEPERS), commands)


def batches(requests, size=100):
    """Splits them up, so that they never overflow a socket."""
    requests = iter(requests)
    while batch := list(itertools.islice(requests, size)):
        yield batch


def report_until_full(report_batches):
    """Stops after a batch in which a report is put off. Returns whether one was, and how many were
    confirmed before that batch."""
    client, confirmed = Client(), 0
    for batch in report_batches:
        if len(client.report_at_once(batch)) < len(batch):
            return True, confirmed
        confirmed += len(batch)
    return False, confirmed


def report_all(reports):
    """Each has to be confirmed."""
    is_full, confirmed = report_until_full(batches(from_keepers(reports)))
    assert not is_full, f"memory ran out after {confirmed} reports"


def fill_memory(report_batches):
    """One has to be put off. Returns how many were confirmed before its batch."""
    is_full, confirmed = report_until_full(report_batches)
    assert is_full, "memory never ran out"
    return confirmed


quiet_sockets = []  # These stay open, or a later client could get a crowd's port, and its updates.


def gather(crowd, place, within=None):
    """They check in, acknowledge the reply and go quiet. Returns those who were put off."""
    client, put_off = Client(), []
    quiet_sockets.append(client.socket)
    for hunter in crowd:
        try:
            client.check_in(hunter, hunter, place, within)
        except PutOff:
            put_off.append(hunter)
    return put_off


def time_searches(marks, destroyed=(), moves=()):
    """Returns the best time for a batch of check-ins, which a busy machine hardly changes.

    They're made on a new broker, once it has been told of the marks and what became of them.
    """
    with running():
        report_all(listings(marks))
        report_all(f"DESTROYED {mark}" for mark in destroyed)
        for edition, places in enumerate(moves):
            report_all(f"CORRECTED {mark} {words_for(to)} {edition}" for mark, to in places)
        client, times = Client(), []
        for first_position in range(0, 1_000, 100):
            places = [random_place() for _ in range(100)]
            times.append(client.check_in_at_once(KEEPERS[:100], first_position, places)[0])
        return min(times)
