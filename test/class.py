#!/usr/bin/env python3
"""Checks that a whole class's run writes, byte for byte, what an untuned build of its rules did.

The totals of smaller turns were worked out separately, from that build's trace.
"""
import hashlib

from program import CLASS, run


def digests(options):
    found = run(CLASS, f"-e {options}")
    outputs = [found.printed.encode(), found.picture, found.trace.encode()]
    return " ".join(hashlib.sha256(output).hexdigest()[:16] for output in outputs)


for options, expected in [
    ("-n 250", "efd093e4c4cf0990 b773a64f91b8e116 c76ade7cf33cc2c9"),
    (
        "-n 4000 --seed 2 -f dancer-007 -f moth-200 -f speculatrix-031",
        "5143bee09d8003c5 c36cf4ee24c19178 6120120f34c8ba21",
    ),
]:
    found = digests(options)
    assert found == expected, f"{options}: the report, picture and trace hash to {found}"
