#!/usr/bin/env python3
"""Decodes the built program's picture with Python's zlib, and looks at what it shows."""
import os
import struct
import subprocess
import zlib

SCALE = 48
ARENA = """
map
  *.#.....
  ..#.....
wiring car
  always -> left_motor 1
  always -> right_motor 1
tortoise ann car at 3 1 facing 90
"""


def read_png(path):
    data = open(path, "rb").read()
    assert data[:8] == b"\x89PNG\r\n\x1a\n"
    chunks, at = {}, 8
    while at < len(data):
        (size,) = struct.unpack_from(">I", data, at)
        body = data[at + 4 : at + 8 + size]
        assert struct.unpack_from(">I", data, at + 8 + size) == (zlib.crc32(body),)
        chunks[body[:4]] = body[4:]
        at += size + 12

    width, height = struct.unpack_from(">II", chunks[b"IHDR"])
    raw, stride = zlib.decompress(chunks[b"IDAT"]), 3 * width + 1
    assert len(raw) == stride * height
    rows = [bytes(3 * width)]
    for start in range(0, len(raw), stride):
        assert raw[start] == 2
        rows.append(bytes((a + b) % 256 for a, b in zip(rows[-1], raw[start + 1 : start + stride])))
    return rows[1:]


open("arena", "w").write(ARENA)
subprocess.run([os.environ["PROGRAM"], "arena", "-n", "50", "-p", "out.png"], check=True)
rows = read_png("out.png")


def color(column, row):
    x, y = int(column * SCALE), int(row * SCALE)
    return tuple(rows[y][3 * x : 3 * x + 3])


night = (14, 17, 28)
assert color(2.5, 0.5) == (92, 98, 116), "the wall is drawn"
assert color(1.5, 1.5)[0] > 60, "the floor by the lamp is lit"
assert {color(3 + x / 10, 0.5) for x in range(50)} == {night}, "the floor behind the wall is dark"
assert all(color(3.5 + x / 10, 1.5)[2] > 100 for x in range(35)), "the track is unbroken"
