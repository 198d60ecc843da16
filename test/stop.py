#!/usr/bin/env python3
"""Stops the built program while it writes a trace, and looks at what it leaves behind."""
import os
import random
import resource
import signal
import subprocess
import time

from program import CLASS, PROGRAM

ALONE = "map\n.\nwiring idle\ntortoise ann idle at 0 0"
COMMAND = [PROGRAM, "arena", "-n", "20000000"]

open("arena", "w").write(ALONE)
open("out.csv", "w").write("old")
os.symlink("out.csv", "link.csv")
NAMES = sorted(os.listdir())


def expect_nothing_changed():
    assert sorted(os.listdir()) == NAMES, os.listdir()
    assert open("out.csv").read() == "old" and os.readlink("link.csv") == "out.csv"


def expect_clean_stop(arena, number=signal.SIGINT, follow=[], after=0.0, trace="out.csv"):
    open("arena", "w").write(arena)
    run = subprocess.Popen(
        [*COMMAND, "-t", trace, *(f"--follow={name}" for name in follow)],
        preexec_fn=lambda: signal.signal(number, signal.SIG_DFL),
        stdout=subprocess.PIPE,
        stderr=subprocess.STDOUT,
    )
    while sorted(os.listdir()) == NAMES and run.poll() is None:
        time.sleep(0.001)
    time.sleep(after)

    sent = time.monotonic()
    run.send_signal(number)
    said = run.communicate()[0].decode()
    seconds = time.monotonic() - sent
    assert seconds < 2, f"following {follow}, it took {seconds:.1f} s to stop, and said {said!r}"
    assert (run.returncode, said) == (-number, f'tortoises: "{trace}": it was stopped\n'), said
    expect_nothing_changed()


def limit_files():
    signal.signal(signal.SIGXFSZ, signal.SIG_IGN)
    resource.setrlimit(resource.RLIMIT_FSIZE, (100_000, 100_000))


failed = subprocess.run([*COMMAND, "-t", "out.csv"], preexec_fn=limit_files, capture_output=True)
assert failed.returncode == 3
expect_nothing_changed()

for number in [signal.SIGHUP, signal.SIGINT, signal.SIGTERM]:
    expect_clean_stop(ALONE, number)
    expect_clean_stop(CLASS, number, follow=["moth-001"], after=0.5)
    expect_clean_stop(CLASS, number, after=0.3, trace="link.csv")

# How long a tick takes, and how much it writes, have nothing to do with each other.
rng = random.Random(1)
MOTH = "wiring moth\nalways -> lamp 1\nalways -> left_motor 0.5\nleft_eye -> right_motor 0.5\n"
for side, mix, count in [
    (30, [30, 1, 30, 30], 16),  # There are lamps everywhere.
    (100, [30, 3, 30, 30], 800),
    (300, [300, 20, 1, 1], 10_000),
]:
    rows = ["".join(rng.choices(".#*H", mix, k=side)) for _ in range(side)]
    arena = "\n".join(["map", *rows, MOTH, f"crowd {count} moth"])
    names = [f"moth-{number:0{len(str(count))}}" for number in range(1, count + 1)]
    for follow in [names[:1], rng.sample(names, 12), []]:
        expect_clean_stop(arena, follow=follow, after=0.2)

# A signal ends a trace to a pipe at once and in silence, even if nobody is reading. So it does one
# to standard output, even if that's a file.
open("arena", "w").write(CLASS)
os.mkfifo("pipe")
os.symlink("pipe", "to_pipe")
for trace, written in [("pipe", "pipe"), ("to_pipe", "pipe"), ("/dev/stdout", "printed")]:
    with open("printed", "w") as printed:
        run = subprocess.Popen([*COMMAND, "-t", trace], stdout=printed, stderr=subprocess.PIPE)
    with open(written) as rows:
        while not rows.read(1):
            assert run.poll() is None, run.stderr.read()
        run.terminate()
        assert run.communicate(timeout=2) == (None, b"") and run.returncode == -signal.SIGTERM
