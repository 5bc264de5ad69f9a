#!/usr/bin/env python3
"""Asks about one card, beside others that are huge, still changing or oddly named."""
import os, subprocess, time
from watching import command, put

HUGE = 1 << 40  # sparse, and far too long to read in the time allowed


def ask(name):
    once = command("--records", "records", "--once", "--only", name)
    return subprocess.Popen(["timeout", "60", *once], stdout=subprocess.PIPE, text=True)


for top in ["cards", "raid", "ssd"]:
    put(f"{top}/A001/C1.MP4", b"dance")
    put(f"{top}/HUGE/C1.MXF", b"")
    os.truncate(f"{top}/HUGE/C1.MXF", HUGE)
put("records/HUGE.1.record", f"{'0' * 64} {HUGE} C1.MXF\n".encode())
put("records/A001.1.1.record", b"malformed, and of a card named A001.1")
put("cards/BUSY/0.dng", b"")

asking, frame = ask("A001"), 0
while asking.poll() is None:
    frame += 1
    for top in ["cards", "raid"]:
        put(f"{top}/BUSY/{frame}.dng", b"picture")
    time.sleep(0.01)
assert (asking.returncode, asking.stdout.read()) == (0, """\
A001  SAFE TO WIPE  1 of 1 clip verified twice
BUSY  DO NOT WIPE   not named, so it isn't checked
HUGE  DO NOT WIPE   not named, so it isn't checked

Records:
A001.1  KEPT          1 of 1 clip verified twice

Warning: raid and ssd are on the same disk
""")

# Several scripts ask at once. A card is named by its bytes, and not by how the board shows them.
not_utf8 = os.fsdecode(b"B\xff")
for top in ["cards", "raid", "ssd"]:
    for card in [not_utf8, "नाच"]:
        put(f"{top}/{card}/C1.MP4", b"chorus")
askers = [ask(name) for name in [not_utf8, not_utf8, "नाच", r"B\xff"]]
assert [asker.wait() for asker in askers] == [0, 0, 0, 1]
assert set(os.listdir("records")) == {
    f"{card}.1.record" for card in ["A001", "A001.1", "HUGE", not_utf8, "नाच"]
}
