#!/usr/bin/env python3
"""Runs test/'s crowds at their full sizes, and in more orders. It takes about 12 minutes."""
import pathlib
import sys

sys.path.insert(0, str(pathlib.Path(__file__).resolve().parent.parent / "test"))

from distant import check_distant_crowd
from harness import KIM, Client, crowd_of, in_spain, listings, report_all, running
from quiet import check_corrections, check_small_broker
from too_many_subscribers import check_any_order

MARKS = 1_000_000


def import_catalog():
    report_all(listings((1_000 + i, in_spain(i)) for i in range(MARKS)))


def check_large_broker(is_restarted):
    """The same marks take more memory after a restart."""
    crowd = crowd_of(10_000)
    if is_restarted:
        with running(crowd, megabytes=400):
            import_catalog()
    with running(crowd, nearest=5, megabytes=400, is_new=not is_restarted):
        if not is_restarted:
            import_catalog()
        check_corrections(crowd, entries_before=MARKS)
        assert Client().ask(KIM, "LISTED 5000000 40 -4") == "OK LISTED 5000000\n"


for is_restarted in [False, True]:
    check_large_broker(is_restarted)
check_distant_crowd(MARKS, crowd_of(1_000))
for seed in range(24):
    check_any_order(seed)
check_small_broker(senders=[KIM], batch_size=20, pause=0.05)
