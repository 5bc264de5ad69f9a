#!/usr/bin/env python3
"""--cards names the card itself, which has its frames at the top. Each gets a line, in good time."""
import os
from watching import check, put

NAMES = sorted(f"{frame}.dng" for frame in range(50_000))

for folder in ["raid", "ssd"]:
    os.mkdir(folder)
for name in NAMES:
    put(f"cards/{name}", b"")

code, board = check(settle="50ms", seconds=30)
assert code == 1
assert board.split("\n\n")[0].split("\n") == [
    f"{name:9}  DO NOT WIPE   not a folder, so it isn't checked" for name in NAMES
]
