"""Starts the built broker and talks to it, for the scripts beside this file."""
import contextlib
import os
import shutil
import socket
import subprocess
import time

PORT = int(os.environ["PORT"])
SET_SIZE = 10


def token(hunter):
    return f"token-of-hunter-{hunter}"


def write_hunters(keepers, others=0):
    """Only keepers can send reports by the thousand. They have the low numbers."""
    with open("hunters", "w") as file:
        file.writelines(f"hunter{hunter} {int(hunter < keepers)} {token(hunter)}\n"
                        for hunter in range(keepers + others))


def start(data="data", nearest=SET_SIZE, **settings):
    """The settings are added to the broker's environment."""
    began = time.time()
    server = subprocess.Popen(
        [os.environ["PROGRAM"], "--listen", f"127.0.0.1:{PORT}", "--hunters", "hunters",
         "--data", data, "--nearest", str(nearest)],
        env=os.environ | settings, stdout=subprocess.PIPE, text=True)
    assert server.stdout.readline().startswith("listening on"), "the broker didn't start"
    print(f"started in {time.time() - began:.1f} s")
    return server


@contextlib.contextmanager
def running(is_new=True, **settings):
    """A broker that's killed afterward. Unless it's new, it has the folder of the one before."""
    if is_new:
        shutil.rmtree("data", ignore_errors=True)
    broker = start(**settings)
    try:
        yield broker
    finally:
        broker.kill()
        broker.wait()


def clock_of(broker):
    """Seconds that don't pass while a busy machine keeps the broker waiting for a processor."""
    try:
        with open(f"/proc/{broker.pid}/schedstat") as file:
            return time.monotonic() - int(file.read().split()[1]) / 1e9
    except FileNotFoundError:  # Not every system says how long that is.
        return time.monotonic()


class Client:
    """One socket, which may speak for many hunters."""

    def __init__(self, timeout=20):
        self.socket = socket.socket(socket.AF_INET, socket.SOCK_DGRAM)
        self.socket.connect(("127.0.0.1", PORT))
        self.socket.settimeout(timeout)
        self.cookie = "-"
        self.cookie = self.ask(0, "HELLO").split()[1]

    def send(self, hunter, command):
        self.socket.send(f"{token(hunter)} {self.cookie} {command}".encode())

    def receive(self):
        return self.socket.recv(1200).decode()

    def ask(self, hunter, command):
        self.send(hunter, command)
        return self.receive()

    def check_in(self, hunter, position, place):
        """Returns the set and the radius."""
        update = self.ask(hunter, f"AT {position} {place[0]:.7f} {place[1]:.7f}")
        while not update.startswith(f"SET {position} "):  # An earlier one may be sent twice.
            assert update.startswith("SET "), update
            update = self.receive()
        self.send(hunter, f"ACK {position} 0")
        head, *lines = [line.split() for line in update.splitlines()]
        return [int(line[1]) for line in lines if line[0] == "MARK"], int(head[3])
