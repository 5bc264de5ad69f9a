#!/usr/bin/env python3
"""A clip of over 4 GiB, and a card of renamed frames that are all one size, beside an archive."""
import os
from watching import play, put

FRAMES, ARCHIVED, LONG = 6000, 30_000, (4 << 30) + 12345

for number in range(ARCHIVED):
    put(f"raid/archive/{number // 100}/{number}.wav", b"")
for frame in range(FRAMES):
    picture = os.urandom(2000)
    put(f"cards/FRAMES/{frame}.dng", picture)
    put(f"raid/frames/song {frame}.dng", picture)
    put(f"staging/{frame // 5}/take {frame}.dng", picture)

# These are sparse. The ssd's copy is wrong in its last byte alone.
for path, last in [("cards/A/C1.MXF", b"1"), ("raid/A/C1.MXF", b"1"), ("ssd/A/C1.MXF", b"2")]:
    put(path, last, at=LONG - 1)


def frames_arrive_and_one_goes(watcher):
    watcher.await_line(0, "FRAMES: DO NOT WIPE, 0 of 6,000 clips verified twice\n")
    cleared = "FRAMES: SAFE TO WIPE, 6,000 of 6,000 clips verified twice\n"
    refuted = "A/C1.MXF: raid: verified; ssd: no copy (A/C1.MXF differs)\n"
    with watcher.says(cleared, seconds=120), watcher.says(refuted, seconds=120):
        os.rename("staging", "ssd/frames")
    with watcher.says("FRAMES/5999.dng: raid: verified; ssd: no copy\n"):
        os.remove("ssd/frames/1199/take 5999.dng")
    assert not watcher.since(0, "A: SAFE")


play([frames_arrive_and_one_goes])
