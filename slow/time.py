#!/usr/bin/env python3
"""Times a whole class's run in each of its four forms: slow/time.py PROGRAM [SEEDS]."""
import os
import statistics
import subprocess
import sys
import tempfile
import time

ARENA = os.path.join(os.path.dirname(os.path.abspath(__file__)), "../arenas/class.txt")
FORMS = {
    "summary": [],
    "picture": ["--picture", "out.png"],
    "explain": ["--explain"],
    "trace": ["--trace", "out.csv"],
}


def seconds_for(program, options):
    with tempfile.TemporaryDirectory() as folder, open(f"{folder}/out.txt", "w") as out:
        start = time.perf_counter()
        subprocess.run([program, ARENA, "-n", "4000", *options], cwd=folder, stdout=out, check=True)
        return time.perf_counter() - start


program = os.path.abspath(sys.argv[1])
seeds = range(1, 1 + int(sys.argv[2] if len(sys.argv) > 2 else 5))
for form, options in FORMS.items():
    times = [seconds_for(program, ["--seed", str(seed), *options]) for seed in seeds]
    print(f"{form}  {statistics.median(times):.3f} s")
