#!/usr/bin/env python3
"""Runs test/'s crowds at their full sizes, and in more orders. It takes about 12 minutes."""
import pathlib
import sys

sys.path.insert(0, str(pathlib.Path(__file__).resolve().parent.parent / "test"))

from crowd import KEEPERS, import_marks, in_spain
from crowded import check_any_order
from distant import check_distant_crowd
from harness import Client, running, write_hunters
from quiet import KIM, check_corrections, check_small_broker

MARKS = 1_000_000


def check_large_broker(is_restarted):
    """The same marks take more memory after a restart."""
    write_hunters(KEEPERS, others=2 + 10_000)
    if is_restarted:
        with running(STET_MEMORY="400M"):
            assert import_marks(1_000, map(in_spain, range(MARKS))) == MARKS
    with running(is_new=not is_restarted, nearest=5, STET_MEMORY="400M"):
        if not is_restarted:
            assert import_marks(1_000, map(in_spain, range(MARKS))) == MARKS
        check_corrections(10_000, entries_before=MARKS)
        assert Client().ask(KIM, "LISTED 5000000 40 -4") == "OK LISTED 5000000\n"


for is_restarted in [False, True]:
    check_large_broker(is_restarted)
check_distant_crowd(MARKS, hunters=1_000)
for seed in range(24):
    check_any_order(seed)
check_small_broker(senders=1, batch_size=20, pause=0.05)
