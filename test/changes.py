#!/usr/bin/env python3
"""Runs a whole class's experiment, in which a lamp moves every ten ticks, through the built program."""
import random

from program import CLASS, CLASS_ROWS, run, squares

TICKS = 4000
LINKS = ["moth left_eye -> right_motor", "speculatrix hungry -> hungry", "firefly always -> lamp"]

rng = random.Random(1)
places = rng.sample(squares(CLASS_ROWS, "."), TICKS // 10)
changes = []
for turn, (x, y) in enumerate(places):
    changes += [(10 * turn, f"lamp on {x} {y}"), (10 * turn + 10, f"lamp off {x} {y}")]
for link in LINKS:
    for turn, after in enumerate(sorted(rng.sample(range(TICKS), 100))):
        changes.append((after, f"{'join' if turn % 2 else 'cut'} {link}"))


def run_with(changes, ticks):
    arena = CLASS + "".join(f"after {after} {what}\n" for after, what in changes)
    return run(arena, f"-n {ticks} -e --stages -f moth-007 -f firefly-001 -f speculatrix-031")


whole = run_with(changes, TICKS)
made = sorted(change for change in changes if change[0] < TICKS)
stages = whole.printed.split("\nOn average:\n")[1].split("\n")
assert [line for line in stages if line.startswith("  after")] == [
    f"  after tick {after}: {what}" for after, what in made
], "the stages list each change once, in order"

rng.shuffle(changes)
assert run_with(changes, TICKS) == whole, "the order of the lines changed the run"

for ticks in [0, 10, 333]:
    without = run_with([change for change in changes if change[0] < ticks], ticks)
    assert run_with(changes, ticks) == without, f"a change reached back to tick {ticks}"
    assert whole.trace.startswith(without.trace), f"a longer run began differently by tick {ticks}"
assert not whole.trace.startswith(run_with([], 333).trace), "the changes did nothing"
