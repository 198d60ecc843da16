#!/usr/bin/env python3
"""Stops the built program while it writes a trace, and looks at what it leaves behind."""
import os
import resource
import signal
import subprocess
import time

open("arena", "w").write("map\n.\nwiring idle\ntortoise ann idle at 0 0")
open("out.csv", "w").write("old")
COMMAND = [os.environ["PROGRAM"], "arena", "-n", "20000000", "-t", "out.csv"]


def stop_with(number):
    run = subprocess.Popen(COMMAND, preexec_fn=lambda: signal.signal(number, signal.SIG_DFL))
    while len(os.listdir()) == 2 and run.poll() is None:
        time.sleep(0.001)
    run.send_signal(number)
    return run.wait()


def expect_nothing_changed():
    assert sorted(os.listdir()) == ["arena", "out.csv"], os.listdir()
    assert open("out.csv").read() == "old"


def limit_files():
    signal.signal(signal.SIGXFSZ, signal.SIG_IGN)
    resource.setrlimit(resource.RLIMIT_FSIZE, (100_000, 100_000))


assert subprocess.run(COMMAND, preexec_fn=limit_files, capture_output=True).returncode == 3
expect_nothing_changed()

for number in [signal.SIGHUP, signal.SIGINT, signal.SIGTERM]:
    assert stop_with(number) == -number
    expect_nothing_changed()
