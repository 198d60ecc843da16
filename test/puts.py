#!/usr/bin/env python3
"""Carries a whole class's tortoises about, through the built program, and checks the trace."""
import csv
import math
import random

from program import CLASS, CLASS_ROWS, run, squares

TICKS = 60
NOT_DONE = " (not done: another tortoise was in the way)"


def run_with(puts, ticks):
    lines = [f"after {after} put {name} at {x} {y}\n" for after, name, (x, y) in puts]
    return run(CLASS + "".join(lines), f"-n {ticks} -e --stages")


rng = random.Random(1)
floor = squares(CLASS_ROWS, ".*H")
names = [row["tortoise"] for row in csv.DictReader(run_with([], 1).trace.splitlines())]
puts = []
for after, count in [(1, 1), (10, 400), (11, 400), (20, len(names)), (30, 700), (45, 30)]:
    puts += zip([after] * count, rng.sample(names, count), rng.sample(floor, count))

whole = run_with(puts, TICKS)
places = [{} for _ in range(TICKS + 1)]
for row in csv.DictReader(whole.trace.splitlines()):
    places[int(row["tick"])][row["tortoise"]] = (float(row["x"]), float(row["y"]))

# The trace rounds down to a thousandth of a square.
for tick, of_tick in enumerate(places):
    by_x = sorted(of_tick.values())
    for index, a in enumerate(by_x):
        for b in by_x[index + 1 :]:
            if b[0] - a[0] > 0.75:
                break
            assert math.dist(a, b) > 0.748, f"two shells overlap after tick {tick}"

warnings = whole.warnings.splitlines()
for after, name, (x, y) in puts:
    warning = f"tortoises: after tick {after}: put {name} at {x} {y}{NOT_DONE}"
    began_at = (x + 0.5, y + 0.5)
    if warning in warnings:
        others = [at for other, at in places[after].items() if other != name]
        assert any(math.dist(began_at, at) < 0.752 for at in others), f"nobody blocked {name}"
        began_at = places[after][name]
    assert math.dist(began_at, places[after + 1][name]) < 0.124, f"{name} isn't where it was said to be"
assert 0 < len(warnings) < len(puts) / 2, "most puts are made, and some are blocked"

rng.shuffle(puts)
assert run_with(puts, TICKS) == whole, "the order of the lines changed the run"

for ticks in [1, 11, 30]:
    without = run_with([put for put in puts if put[0] < ticks], ticks)
    assert run_with(puts, ticks) == without, f"a put reached back to tick {ticks}"
    assert whole.trace.startswith(without.trace), f"a longer run began differently by tick {ticks}"
