#!/usr/bin/env python3
"""Checks that subscribers on the far side of the Earth don't slow down listings they never see."""
from crowd import ANN, BOB, KEEPERS, check_in, gather, import_marks, in_spain
from harness import Client, clock_of, running, write_hunters


def check_distant_crowd(marks, hunters):
    """The new marks are at the corner of the catalog that's nearest to Wellington."""
    write_hunters(KEEPERS, others=2 + hunters)
    with running(nearest=5) as broker:
        assert import_marks(1_000, map(in_spain, range(marks))) == marks
        assert gather(hunters, "-41.29 174.78 1000") == []

        ann, bob = Client(), Client()
        began = clock_of(broker)
        for i in range(20):
            ann.send(ANN, f"LISTED {2_000_000 + i} {37 + 0.0001 * i:.4f} 0.99")
        assert check_in(bob, BOB, "40 -4")
        assert {ann.receive() for _ in range(20)} == {
            f"OK LISTED {2_000_000 + i}\n" for i in range(20)}
        assert check_in(bob, BOB, "40 -4", again=1)
        seconds = clock_of(broker) - began
        print(f"20 listings and two check-ins took {seconds:.3f} s")
        assert seconds < 1


if __name__ == "__main__":
    check_distant_crowd(marks=100_000, hunters=4_000)
