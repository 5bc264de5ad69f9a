#!/usr/bin/env python3
"""--cards names the card itself, which has its frames at the top. Each gets a line, in good time."""
import os, subprocess

NAMES = sorted(f"{frame}.dng" for frame in range(50_000))

for folder in ["cards", "raid", "ssd"]:
    os.mkdir(folder)
for name in NAMES:
    open(f"cards/{name}", "w").close()

arguments = "--cards cards --backup raid --backup ssd --settle 50ms --once".split()
command = [os.environ["PROGRAM"], *arguments]
result = subprocess.run(command, stdout=subprocess.PIPE, text=True, timeout=30)
assert result.returncode == 1
assert result.stdout.split("\n\n")[0].split("\n") == [
    f"{name:9}  DO NOT WIPE   not a folder, so it isn't checked" for name in NAMES
]
