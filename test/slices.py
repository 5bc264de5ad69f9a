#!/usr/bin/env python3
"""One wrong byte holds up a long clip's card, at each edge of the real slices and chunks."""
import os
from watching import check, put

MIB = 1 << 20
SIZE, SLICE = 100 * MIB, 32 * MIB
EDGES = [MIB, SLICE, SLICE + MIB, 2 * SLICE, 3 * SLICE]
WRONG_AT = [0, SIZE - 1] + [edge + offset for edge in EDGES for offset in (-1, 0, 1)]


def put_clip(path, contents=b"", at=0):
    """The rest of the clip is zeros."""
    put(path, contents, at)
    os.truncate(path, SIZE)


for top in ["cards", "raid", "ssd"]:
    put_clip(f"{top}/A/C1.MXF")
code, board = check(settle="10ms", seconds=120)
assert code == 0 and board.startswith("A  SAFE TO WIPE"), board

for wrong_at in WRONG_AT:
    put_clip("ssd/A/C1.MXF", b"!", at=wrong_at)
    code, board = check(settle="10ms", seconds=120)
    assert code == 1 and board.startswith("A  DO NOT WIPE"), (wrong_at, board)
    assert "  C1.MXF  raid: verified; ssd: no copy (A/C1.MXF differs)\n" in board, (wrong_at, board)
