#!/usr/bin/env python3
"""Carries a whole class's tortoises about, through the built program, and checks the trace."""
import csv
import math
import os
import random
import subprocess

CLASS = open(os.path.join(os.path.dirname(os.path.abspath(__file__)), "../arenas/class.txt")).read()
TICKS = 60
NOT_DONE = " (not done: another tortoise was in the way)"


def run(puts, ticks):
    lines = [f"after {after} put {name} at {x} {y}\n" for after, name, (x, y) in puts]
    open("arena", "w").write(CLASS + "".join(lines))
    options = ["-n", str(ticks), "-p", "out.png", "-t", "out.csv", "-e", "--stages"]
    done = subprocess.run([os.environ["PROGRAM"], "arena", *options], capture_output=True, check=True)
    return done.stdout, done.stderr.decode(), open("out.png", "rb").read(), open("out.csv").read()


rng = random.Random(1)
rows = CLASS.split("map\n")[1].split("\n\n")[0].split()
floor = [(x, y) for y, row in enumerate(rows) for x, square in enumerate(row) if square != "#"]
names = [row["tortoise"] for row in csv.DictReader(run([], 1)[3].splitlines())]
puts = []
for after, count in [(1, 1), (10, 400), (11, 400), (20, len(names)), (30, 700), (45, 30)]:
    puts += zip([after] * count, rng.sample(names, count), rng.sample(floor, count))

whole = run(puts, TICKS)
places = [{} for _ in range(TICKS + 1)]
for row in csv.DictReader(whole[3].splitlines()):
    places[int(row["tick"])][row["tortoise"]] = (float(row["x"]), float(row["y"]))

# The trace rounds down to a thousandth of a square.
for tick, of_tick in enumerate(places):
    by_x = sorted(of_tick.values())
    for index, a in enumerate(by_x):
        for b in by_x[index + 1 :]:
            if b[0] - a[0] > 0.75:
                break
            assert math.dist(a, b) > 0.748, f"two shells overlap after tick {tick}"

warnings = whole[1].splitlines()
for after, name, (x, y) in puts:
    warning = f"tortoises: after tick {after}: put {name} at {x} {y}{NOT_DONE}"
    began_at = (x + 0.5, y + 0.5)
    if warning in warnings:
        others = [at for other, at in places[after].items() if other != name]
        assert any(math.dist(began_at, at) < 0.752 for at in others), f"nobody blocked {name}"
        began_at = places[after][name]
    assert math.dist(began_at, places[after + 1][name]) < 0.124, f"{name} isn't where it was said to be"
assert 0 < len(warnings) < len(puts) / 2, "most puts are made, and some are blocked"

rng.shuffle(puts)
assert run(puts, TICKS) == whole, "the order of the lines changed the run"

for ticks in [1, 11, 30]:
    without = run([put for put in puts if put[0] < ticks], ticks)
    assert run(puts, ticks) == without, f"a put reached back to tick {ticks}"
    assert whole[3].startswith(without[3]), f"a longer run began differently by tick {ticks}"
