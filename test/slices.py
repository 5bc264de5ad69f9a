#!/usr/bin/env python3
"""One wrong byte holds up a long clip's card, at each edge of the real slices and chunks."""
import os, subprocess

MIB = 1 << 20
SIZE, SLICE = 100 * MIB, 32 * MIB
EDGES = [MIB, SLICE, SLICE + MIB, 2 * SLICE, 3 * SLICE]
WRONG_AT = [0, SIZE - 1] + [edge + offset for edge in EDGES for offset in (-1, 0, 1)]


def put(path, wrong_at=None):
    """Makes a sparse file."""
    os.makedirs(os.path.dirname(path), exist_ok=True)
    with open(path, "wb") as file:
        file.truncate(SIZE)
        if wrong_at is not None:
            file.seek(wrong_at)
            file.write(b"!")


def check():
    arguments = "--cards cards --backup raid --backup ssd --settle 10ms --once".split()
    command = [os.environ["PROGRAM"], *arguments]
    result = subprocess.run(command, stdout=subprocess.PIPE, text=True, timeout=120)
    return result.returncode, result.stdout


for top in ["cards", "raid", "ssd"]:
    put(f"{top}/A/C1.MXF")
code, board = check()
assert code == 0 and board.startswith("A  SAFE TO WIPE"), board

for wrong_at in WRONG_AT:
    put("ssd/A/C1.MXF", wrong_at)
    code, board = check()
    assert code == 1 and board.startswith("A  DO NOT WIPE"), (wrong_at, board)
    assert "  C1.MXF  raid: verified; ssd: no copy (A/C1.MXF differs)\n" in board, (wrong_at, board)
