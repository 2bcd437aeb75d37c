#!/usr/bin/env python3
"""Sends the built broker more hunters than it has room for, and checks that each is answered."""
import itertools

from crowd import CROWD, KEEPERS, check_in, gather, import_marks, in_the_alps
from harness import Client, running, write_hunters


def crowd_a_full_broker():
    """It has to have 32 MB and 10,000 hunters. Returns those who were put off."""
    import_marks(0, map(in_the_alps, itertools.count()))
    put_off = gather(10_000, "44 6")
    print(f"{len(put_off)} hunters were put off")
    assert all(hunter >= CROWD + 4_000 for hunter in put_off)
    assert check_in(Client(), CROWD, "44 6", again=1)
    return put_off


if __name__ == "__main__":
    write_hunters(KEEPERS, others=2 + 10_000)
    with running(nearest=5, STET_MEMORY="32M"):
        crowd_a_full_broker()
