#!/usr/bin/env python3
"""Stops the built program while it writes a trace, and looks at what it leaves behind."""
import os
import signal
import subprocess
import time

open("arena", "w").write("map\n.\nwiring idle\ntortoise ann idle at 0 0")
COMMAND = [os.environ["PROGRAM"], "arena", "-n", "20000000", "-t", "out.csv"]


def stop_with(number):
    open("out.csv", "w").write("old")
    run = subprocess.Popen(COMMAND, preexec_fn=lambda: signal.signal(number, signal.SIG_DFL))
    while len(os.listdir()) == 2 and run.poll() is None:
        time.sleep(0.001)
    run.send_signal(number)
    return run.wait()


def expect_nothing_changed():
    assert sorted(os.listdir()) == ["arena", "out.csv"], os.listdir()
    assert open("out.csv").read() == "old"


assert stop_with(signal.SIGINT) == -signal.SIGINT
expect_nothing_changed()
