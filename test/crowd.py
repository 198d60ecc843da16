#!/usr/bin/env python3
"""Runs 600 tortoises through the built program, listed in two orders, and compares all it writes."""
import os
import random
import subprocess

rng = random.Random(1)
rows = ["".join(rng.choices(".#*H", [300, 20, 1, 1], k=90)) for _ in range(60)]
floor = [(x, y) for y, row in enumerate(rows) for x, square in enumerate(row) if square == "."]
lines = ["crowd 200 moth"] + [
    f"tortoise t{number} moth at {x} {y} facing {rng.randrange(360)}"
    for number, (x, y) in enumerate(rng.sample(floor, 400))
]

WIRING = """
wiring moth
  always -> lamp 1
  always -> left_motor 0.5
  always -> right_motor 0.5
  left_eye -> right_motor 0.5 delay 4
  right_eye -> left_motor 0.5 delay 4
  left_hutch_eye -> right_motor 0.2
  left_bumper -> right_motor -12 memory 8
  right_bumper -> left_motor -9 memory 8
"""


def run():
    open("arena", "w").write("map\n" + "\n".join(rows) + WIRING + "\n".join(lines))
    options = ["-n", "2000", "-p", "out.png", "-t", "out.csv", "-e", "-f", "t7", "-f", "moth-200"]
    printed = subprocess.check_output([os.environ["PROGRAM"], "arena", *options])
    return printed, open("out.png", "rb").read(), open("out.csv").read()


first = run()
assert b"600 of 600" in first[0]
assert first[2].count("\n") == 1 + 2 * 2000

rng.shuffle(lines)
assert run() == first, "the order of the lines changed the run"
