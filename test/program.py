"""What the scripts share: running the built program on an arena, and reading what it wrote."""
import os
import subprocess
from pathlib import Path
from typing import NamedTuple

PROGRAM = os.environ["PROGRAM"]
CLASS = (Path(__file__).resolve().parent.parent / "arenas/class.txt").read_text()
CLASS_ROWS = CLASS.split("map\n")[1].split("\n\n")[0].split()


class Outputs(NamedTuple):
    printed: str
    warnings: str
    picture: bytes
    trace: str


def run(arena, options, picture=True, trace=True):
    """Runs an arena's text, which has to succeed. An output that isn't asked for is empty."""
    Path("arena").write_text(arena)
    command = [PROGRAM, "arena", *options.split()]
    command += ["-p", "out.png"] if picture else []
    command += ["-t", "out.csv"] if trace else []
    done = subprocess.run(command, capture_output=True)
    assert done.returncode == 0, f"{options}: it exited with {done.returncode}: {done.stderr}"
    return Outputs(
        printed=done.stdout.decode(),
        warnings=done.stderr.decode(),
        picture=Path("out.png").read_bytes() if picture else b"",
        trace=Path("out.csv").read_bytes().decode() if trace else "",
    )


def squares(rows, symbols):
    """Returns the column and row of each square that has one of the symbols, in reading order."""
    return [(x, y) for y, row in enumerate(rows) for x, square in enumerate(row) if square in symbols]
