#!/usr/bin/env python3
"""Records a clip of over 4 GiB and a card of renamed frames, and finds them again in a later run."""
import hashlib, os, shutil
from watching import check, put

FRAMES, LONG = 6000, (4 << 30) + 12345


def check_with_records():
    return check("--records", "records", settle="50ms", seconds=300)


lines = {}
for frame in range(FRAMES):
    picture = os.urandom(2000)
    for path in [f"cards/FRAMES/{frame}.dng", f"raid/song {frame}.dng", f"ssd/take {frame}.dng"]:
        put(path, picture)
    lines[f"{frame}.dng"] = f"{hashlib.sha256(picture).hexdigest()} 2000 {frame}.dng\n"

# These are sparse.
for top in ["cards", "raid", "ssd"]:
    put(f"{top}/A/C1.MXF", b"1", at=LONG - 1)
long_hash = hashlib.sha256()
with open("cards/A/C1.MXF", "rb") as clip:
    while chunk := clip.read(1 << 20):
        long_hash.update(chunk)

assert check_with_records()[0] == 0
assert open("records/A.1.record").read() == f"{long_hash.hexdigest()} {LONG} C1.MXF\n"
assert open("records/FRAMES.1.record").read() == "".join(lines[path] for path in sorted(lines))

# The cards are wiped. Then one frame is lost, and the long clip goes wrong in its last byte.
for card in ["A", "FRAMES"]:
    shutil.rmtree(f"cards/{card}")
os.remove("raid/song 5999.dng")
put("ssd/A/C1.MXF", b"2", at=LONG - 1)
assert check_with_records() == (3, """\
No cards.

Records:
A.1       AT RISK       0 of 1 clip verified twice
FRAMES.1  AT RISK       5,999 of 6,000 clips verified twice

A.1 is short of copies:
  C1.MXF  raid: verified as A/C1.MXF; ssd: no copy

FRAMES.1 is short of copies:
  5999.dng  raid: no copy; ssd: verified as take 5999.dng

Warning: raid and ssd are on the same disk
""")
