#!/usr/bin/env python3
"""Checks that subscribers on the far side of the Earth don't slow down listings they never see."""
from harness import (
    ANN, BOB, Client, clock_of, crowd_of, gather, in_spain, listings, report_all, running,
)

WELLINGTON = (-41.29, 174.78)


def check_distant_crowd(marks, crowd):
    """The new marks are at the corner of the catalog that's nearest to Wellington."""
    with running(crowd, nearest=5) as broker:
        report_all(listings((1_000 + i, in_spain(i)) for i in range(marks)))
        assert gather(crowd, WELLINGTON, within=1_000) == []

        # Bob checks in while Ann's listings are still on their way.
        ann, bob = Client(), Client()
        began = clock_of(broker)
        for listing in listings((2_000_000 + i, (37 + 0.0001 * i, 0.99)) for i in range(20)):
            ann.send(ANN, listing)
        bob.check_in(BOB, 1, (40, -4))
        assert {ann.receive() for _ in range(20)} == {
            f"OK LISTED {2_000_000 + i}\n" for i in range(20)}
        bob.check_in(BOB, 2, (40, -4))
        seconds = clock_of(broker) - began
        print(f"20 listings and two check-ins took {seconds:.3f} s")
        assert seconds < 1


if __name__ == "__main__":
    check_distant_crowd(marks=100_000, crowd=crowd_of(4_000))
