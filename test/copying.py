#!/usr/bin/env python3
"""--once answers while another card's frames, of the same size as its own, are being copied."""
import os, subprocess, time
from watching import command, put

FRAMES = [os.urandom(4096) for _ in range(1000)]  # 40 s of copying

for top in ["cards", "raid"]:
    put(f"{top}/A001/0001.dng", b"a" * 4096)
for number, frame in enumerate(FRAMES):
    put(f"cards/B002/{1000 + number}.dng", frame)

askers = []
for number, frame in enumerate(FRAMES):
    put(f"ssd/B002/{1000 + number}.dng", frame)
    time.sleep(0.04)
    if number == 25:
        for more in [["--only", "A001"], []]:
            once = command("--once", *more, settle="2s")
            askers.append(subprocess.Popen(once, stdout=subprocess.DEVNULL))
    if askers and all(asker.poll() is not None for asker in askers):
        break

codes = [asker.poll() for asker in askers]
for asker in askers:
    asker.kill()
assert codes == [1, 1], codes
