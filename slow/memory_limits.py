#!/usr/bin/env python3
"""Sends the built broker reports until its memory is full, and checks that it still works.

Tables grow by doubling, so the limits are spread over a factor of two, for each mix of reports.
SCALE multiplies them.
"""
import pathlib
import sys

sys.path.insert(0, str(pathlib.Path(__file__).resolve().parent.parent / "test"))

from harness import write_hunters
from memory import HUNTERS, SCALE, check_full_broker, draw_batches

write_hunters(HUNTERS)
for megabytes, finds, destroyed in [
    (24, 0, 0), (30, 0, 0), (40, 0, 0), (22, 50, 0), (28, 50, 0), (35, 50, 0), (26, 1, 0.5),
]:
    check_full_broker(SCALE * megabytes, draw_batches(finds, destroyed))
