#!/usr/bin/env python3
"""Lets a crowd's subscriptions run out on the built broker when it's full. It takes 31 minutes."""
import itertools
import pathlib
import sys
import time

sys.path.insert(0, str(pathlib.Path(__file__).resolve().parent.parent / "test"))

from crowd import BOB, KEEPERS, gather, import_marks, in_the_alps
from harness import Client, running, write_hunters

HUNTERS = 8_000

write_hunters(KEEPERS, others=2 + HUNTERS)
with running(nearest=5, STET_MEMORY="32M"):
    import_marks(0, map(in_the_alps, itertools.count()))
    gather(HUNTERS, "44 6")
    time.sleep(31 * 60)

    bob = Client(timeout=3)
    update = bob.ask(BOB, "AT 1 44.04 9")
    assert update.startswith("SET 1 0 ") and bob.receive() == update, "an update is sent again"
