#!/usr/bin/env python3
"""Decodes the built program's picture with Python's zlib, and looks at what it shows."""
import struct
import zlib

from program import run

SCALE = 48
ARENA = """
map
  *.#.....
  ..#.....
wiring car
  always -> left_motor 1
  always -> right_motor 1
tortoise ann car at 3 1 facing 90
"""


def read_png(data):
    assert data[:8] == b"\x89PNG\r\n\x1a\n"
    chunks, at = {}, 8
    while at < len(data):
        (size,) = struct.unpack_from(">I", data, at)
        body = data[at + 4 : at + 8 + size]
        assert struct.unpack_from(">I", data, at + 8 + size) == (zlib.crc32(body),)
        chunks[body[:4]] = body[4:]
        at += size + 12

    width, height = struct.unpack_from(">II", chunks[b"IHDR"])
    raw, stride = zlib.decompress(chunks[b"IDAT"]), 3 * width + 1
    assert len(raw) == stride * height
    rows = [bytes(3 * width)]
    for start in range(0, len(raw), stride):
        assert raw[start] == 2
        rows.append(bytes((a + b) % 256 for a, b in zip(rows[-1], raw[start + 1 : start + stride])))
    return rows[1:]


def draw(arena, options=""):
    return read_png(run(arena, f"-n 50 {options}", trace=False).picture)


rows = draw(ARENA)


def color(column, row):
    x, y = int(column * SCALE), int(row * SCALE)
    return tuple(rows[y][3 * x : 3 * x + 3])


night = (14, 17, 28)
assert color(2.5, 0.5) == (92, 98, 116), "the wall is drawn"
assert color(1.5, 1.5)[0] > 60, "the floor by the lamp is lit"
assert {color(3 + x / 10, 0.5) for x in range(50)} == {night}, "the floor behind the wall is dark"
assert all(color(3.5 + x / 10, 1.5)[2] > 100 for x in range(35)), "the track is unbroken"


def differing_squares(first, second):
    return {
        (at // 3 // SCALE, y // SCALE)
        for y, (a, b) in enumerate(zip(first, second))
        for at in range(len(a))
        if a[at] != b[at]
    }


# Ann is blind and takes 1,000 of a square's 8,192 in each tick, so she's at 5.45 after tick 16.
assert draw(ARENA + "after 50 lamp off 0 0") == rows, "a change after the last tick isn't drawn"
redrawn = draw(ARENA.replace("*.#.....", "..#...*."))
rows = draw(ARENA + "after 16 lamp off 0 0\nafter 16 lamp on 6 0")
assert differing_squares(rows, redrawn) == {(0, 0), (5, 1)}, "it's lit as in the last tick"
assert color(0.5, 0.5) == night and color(0.71, 0.5) == (255, 244, 200), "a dead lamp is a ring"
for across, down in [(-0.095, -0.095), (0.095, -0.095), (-0.095, 0.095), (0.095, 0.095)]:
    assert color(5.453 + across, 1.5 + down) == color(7.5, 1.5), "a cross has her color"

plain = draw(ARENA)
relit = draw(ARENA + "after 0 lamp off 0 0\nafter 16 lamp on 0 0")
assert differing_squares(relit, plain) == {(3, 1), (5, 1)}, "a lamp that's lit again has no ring"
brief = draw(ARENA + "after 0 lamp on 6 0\nafter 16 lamp off 6 0")
assert differing_squares(brief, plain) == {(3, 1), (5, 1), (6, 0)}, "a brief lamp leaves a ring"

# Bob and the crowd never move, and the cut changes nothing that they do.
IDLE = ARENA + "wiring idle\ncharging -> lamp 1\ntortoise bob idle at 1 1\n"
CUT = "after 16 cut idle charging -> lamp"
assert differing_squares(draw(IDLE + CUT), draw(IDLE)) == {(1, 1)}, "a cut only marks its wiring"
assert draw(IDLE + CUT, "-f ann") == draw(IDLE, "-f ann"), "a bystander has no cross"
CROWD = IDLE + "crowd 7 idle\n"
assert draw(CROWD + CUT) == draw(CROWD), "nine tortoises have no crosses"

# Ann is lifted at 5.45, and drives from 3.5 to the far wall along the top row.
PUT = "after 16 put ann at 3 0"
rows = draw(ARENA + PUT)
assert all(color(3.5 + x / 10, 1.5)[2] > 100 for x in range(18)), "her track runs up to the cross"
assert color(5.453 + 0.095, 1.5 - 0.095) == color(7.5, 0.5), "the cross is where she was lifted"
assert {color(5.7 + x / 10, 1.5) for x in range(22)} == {night}, "her track stops there"
assert all(color(3.52 + x / 10, 0.5)[2] > 100 for x in range(35)), "it starts where she's put down"
between = [(3 + x / SCALE, 0.6 + y / SCALE) for x in range(3 * SCALE) for y in range(30)]
assert {color(*at) for at in between} == {night}, "no line joins the two"

moved, placed = draw(IDLE + "after 16 put bob at 0 1"), draw(IDLE.replace("idle at 1", "idle at 0"))
assert differing_squares(moved, placed) == {(1, 1)}, "a put only marks its own tortoise"
BLOCKED = IDLE + "after 16 put ann at 1 1"
assert differing_squares(draw(BLOCKED), draw(IDLE)) == {(5, 1)}, "a blocked put only leaves a cross"
