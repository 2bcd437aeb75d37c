#!/usr/bin/env python3
"""Lets a crowd's subscriptions run out on the built broker when it's full. It takes 31 minutes."""
import pathlib
import sys
import time

sys.path.insert(0, str(pathlib.Path(__file__).resolve().parent.parent / "test"))

from harness import BOB, Client
from too_many_subscribers import check_crowd_on_full_broker


def check_service_after_lapse(put_off):
    time.sleep(31 * 60)
    bob = Client(timeout=3)
    update = bob.ask(BOB, "AT 1 44.04 9")
    assert update.startswith("SET 1 0 ") and bob.receive() == update, "an update is sent again"
    for hunter in put_off[-1:]:
        Client().check_in(hunter, hunter, (44, 6))


check_crowd_on_full_broker(afterward=check_service_after_lapse)
