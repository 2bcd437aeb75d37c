#!/usr/bin/env python3
"""Lets a crowd's subscriptions run out on the built broker when it's full. It takes 31 minutes."""
import pathlib
import sys
import time

sys.path.insert(0, str(pathlib.Path(__file__).resolve().parent.parent / "test"))

from crowd import BOB, KEEPERS, check_in
from crowded import crowd_a_full_broker
from harness import Client, running, write_hunters

write_hunters(KEEPERS, others=2 + 10_000)
with running(nearest=5, STET_MEMORY="32M"):
    put_off = crowd_a_full_broker()
    time.sleep(31 * 60)

    bob = Client(timeout=3)
    update = bob.ask(BOB, "AT 1 44.04 9")
    assert update.startswith("SET 1 0 ") and bob.receive() == update, "an update is sent again"
    assert all(check_in(Client(), hunter, "44 6") for hunter in put_off[-1:])
