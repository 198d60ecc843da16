#!/usr/bin/env python3
"""Runs 600 tortoises through the built program, listed in two orders, and compares all it writes."""
import random

from program import run, squares

rng = random.Random(1)
rows = ["".join(rng.choices(".#*H", [300, 20, 1, 1], k=90)) for _ in range(60)]
lines = ["crowd 200 moth"] + [
    f"tortoise t{number} moth at {x} {y} facing {rng.randrange(360)}"
    for number, (x, y) in enumerate(rng.sample(squares(rows, "."), 400))
]

WIRING = """
wiring moth
  always -> lamp 1
  always -> left_motor 0.5
  always -> right_motor 0.5
  left_eye -> right_motor 0.5 delay 4
  right_eye -> left_motor 0.5 delay 4
  left_hutch_eye -> right_motor 0.2
  left_bumper -> right_motor -12 memory 8
  right_bumper -> left_motor -9 memory 8
"""


def run_lines():
    arena = "map\n" + "\n".join(rows) + WIRING + "\n".join(lines)
    return run(arena, "-n 2000 -e -f t7 -f moth-200")


first = run_lines()
assert "600 of 600" in first.printed
assert first.trace.count("\n") == 1 + 2 * 2000

rng.shuffle(lines)
assert run_lines() == first, "the order of the lines changed the run"
