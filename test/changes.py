#!/usr/bin/env python3
"""Runs a whole class's experiment, in which a lamp moves every ten ticks, through the built program."""
import os
import random
import subprocess

CLASS = open(os.path.join(os.path.dirname(os.path.abspath(__file__)), "../arenas/class.txt")).read()
TICKS = 4000
LINKS = ["moth left_eye -> right_motor", "speculatrix hungry -> hungry", "firefly always -> lamp"]

rng = random.Random(1)
rows = CLASS.split("map\n")[1].split("\n\n")[0].split()
floor = [(x, y) for y, row in enumerate(rows) for x, square in enumerate(row) if square == "."]
places = rng.sample(floor, TICKS // 10)
changes = []
for turn, (x, y) in enumerate(places):
    changes += [(10 * turn, f"lamp on {x} {y}"), (10 * turn + 10, f"lamp off {x} {y}")]
for link in LINKS:
    for turn, after in enumerate(sorted(rng.sample(range(TICKS), 100))):
        changes.append((after, f"{'join' if turn % 2 else 'cut'} {link}"))


def run(changes, ticks):
    open("arena", "w").write(CLASS + "".join(f"after {after} {what}\n" for after, what in changes))
    options = ["-n", str(ticks), "-p", "out.png", "-t", "out.csv", "-e", "--stages"]
    follow = ["-f", "moth-007", "-f", "firefly-001", "-f", "speculatrix-031"]
    printed = subprocess.check_output([os.environ["PROGRAM"], "arena", *options, *follow])
    return printed.decode(), open("out.png", "rb").read(), open("out.csv").read()


whole = run(changes, TICKS)
made = sorted(change for change in changes if change[0] < TICKS)
stages = whole[0].split("\nOn average:\n")[1].split("\n")
assert [line for line in stages if line.startswith("  after")] == [
    f"  after tick {after}: {what}" for after, what in made
], "the stages list each change once, in order"

rng.shuffle(changes)
assert run(changes, TICKS) == whole, "the order of the lines changed the run"

for ticks in [0, 10, 333]:
    without = run([change for change in changes if change[0] < ticks], ticks)
    assert run(changes, ticks) == without, f"a change reached back to tick {ticks}"
    assert whole[2].startswith(without[2]), f"a longer run began differently by tick {ticks}"
assert not whole[2].startswith(run([], 333)[2]), "the changes did nothing"
