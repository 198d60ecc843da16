#!/usr/bin/env python3
"""Runs one room at both ends of the longest and the tallest maps, and compares the traces."""
import csv

from program import run

MAX_SIDE = 100_000
ROOM = [
    "..*...#.",
    "...#....",
    ".#....H.",
    "....#...",
    "*.......",
]
PLACES = [(0, 0), (4, 1), (2, 3), (7, 4), (5, 2)]

WIRING = """
wiring moth
  always -> lamp 1
  always -> left_motor 0.5
  always -> right_motor 0.4
  left_eye -> right_motor 1
  right_eye -> left_motor 1
  left_hutch_eye -> right_motor -1
  right_hutch_eye -> left_motor -1
  left_bumper -> right_motor -12 memory 8
  right_bumper -> left_motor -9 memory 8
"""


def trace(left, top):
    """Returns the trace's rows, with places in thousandths of a square from the room's corner."""
    rows = ["#" * (left + len(ROOM[0]))] * top + ["#" * left + row for row in ROOM]
    lines = [f"tortoise t{x} moth at {left + x} {top + y} facing {50 * x}" for x, y in PLACES]
    arena = "map\n" + "\n".join(rows) + WIRING + "\n".join(lines)
    found = list(csv.DictReader(run(arena, "-n 1000", picture=False).trace.splitlines()))
    for row in found:
        row["x"] = round((float(row["x"]) - left) * 1000)
        row["y"] = round((float(row["y"]) - top) * 1000)
    return found


near = trace(0, 0)
assert len(near) == 1000 * len(PLACES)
assert trace(MAX_SIDE - len(ROOM[0]), 0) == near, "the run changed at the far end of a long map"
assert trace(0, MAX_SIDE - len(ROOM)) == near, "the run changed at the foot of a tall map"
