#!/usr/bin/env python3
"""Checks that a whole class's run writes, byte for byte, what an untuned build of its rules did."""
import hashlib
import os
import subprocess

ARENA = os.path.join(os.path.dirname(os.path.abspath(__file__)), "../arenas/class.txt")


def digests(options):
    command = [os.environ["PROGRAM"], ARENA, "-p", "out.png", "-t", "out.csv", "-e"]
    printed = subprocess.check_output(command + options.split())
    outputs = [printed, open("out.png", "rb").read(), open("out.csv", "rb").read()]
    return " ".join(hashlib.sha256(output).hexdigest()[:16] for output in outputs)


for options, expected in [
    ("-n 250", "6d1afbbfa2d31436 39584b12b83faf30 2c41117d6ab5de05"),
    (
        "-n 4000 --seed 2 -f dancer-007 -f moth-200 -f speculatrix-031",
        "190774e95fb08aaf 3a1a24d24d65b31c fbc6133abbabec76",
    ),
]:
    found = digests(options)
    assert found == expected, f"{options}: the report, picture and trace hash to {found}"
