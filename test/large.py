#!/usr/bin/env python3
"""A clip of over 4 GiB, and a card of renamed frames that are all one size, beside an archive."""
import os, subprocess, threading

FRAMES, ARCHIVED, LONG = 6000, 30_000, (4 << 30) + 12345


def put(path, contents, at=0):
    os.makedirs(os.path.dirname(path), exist_ok=True)
    with open(path, "wb") as file:
        file.seek(at)
        file.write(contents)


for number in range(ARCHIVED):
    put(f"raid/archive/{number // 100}/{number}.wav", b"")
for frame in range(FRAMES):
    picture = os.urandom(2000)
    put(f"cards/FRAMES/{frame}.dng", picture)
    put(f"raid/frames/song {frame}.dng", picture)
    put(f"staging/{frame // 5}/take {frame}.dng", picture)

# These are sparse. The ssd's copy is wrong in its last byte alone.
for path, last in [("cards/A/C1.MXF", b"1"), ("raid/A/C1.MXF", b"1"), ("ssd/A/C1.MXF", b"2")]:
    put(path, last, at=LONG - 1)

arguments = "--cards cards --backup raid --backup ssd --settle 300ms".split()
process = subprocess.Popen([os.environ["PROGRAM"], *arguments], stdout=subprocess.PIPE, text=True)
timeout = threading.Timer(300, process.kill)
timeout.start()


def await_lines(*wanted):
    wanted = set(wanted)
    for line in process.stdout:
        message = line.rstrip("\n").split(" ", 1)[1]
        assert not message.startswith("A: SAFE")
        wanted.discard(message)
        if not wanted:
            return
    raise AssertionError(f"never said {wanted}")


try:
    await_lines("FRAMES: DO NOT WIPE, 0 of 6,000 clips verified twice")
    os.rename("staging", "ssd/frames")
    await_lines(
        "FRAMES: SAFE TO WIPE, 6,000 of 6,000 clips verified twice",
        "A/C1.MXF: raid: verified; ssd: no copy (A/C1.MXF differs)",
    )
    os.remove("ssd/frames/1199/take 5999.dng")
    await_lines("FRAMES/5999.dng: raid: verified; ssd: no copy")
finally:
    timeout.cancel()
    process.terminate()
    process.wait()
