#!/usr/bin/env python3
"""Records cards and guards their footage, with real files and real inotify."""
import hashlib, os, shutil, subprocess, time
from pathlib import Path
from watching import command, play, poke, put

dance = os.urandom(40 << 20)  # more than one slice
middle = 35 << 20


def line_for(path, contents):
    return f"{hashlib.sha256(contents).hexdigest()} {len(contents)} {path}\n"


def bytes_read(watcher):
    return int(Path(f"/proc/{watcher.process.pid}/io").read_text().split()[1])


def after_the_wipe(watcher):
    with watcher.says("A001: SAFE TO WIPE"):
        for top in ["cards", "raid", "ssd"]:
            put(f"{top}/A001/C0001.MP4", dance)
    assert Path("records/A001.1.record").read_text() == line_for("C0001.MP4", dance)

    before = bytes_read(watcher)
    shutil.rmtree("cards/A001")
    time.sleep(6)  # long enough for a sweep
    assert watcher.since(0, "Record") == ["Record A001.1: KEPT, 1 of 1 clip verified twice"]
    assert before > len(dance) and bytes_read(watcher) - before < 100_000

    short = "Record A001.1/C0001.MP4: raid: verified as A001/C0001.MP4; ssd: "
    with watcher.says(short + "only a hard link", never="Record A001.1: KEPT"):
        os.remove("ssd/A001/C0001.MP4")
        os.link("raid/A001/C0001.MP4", "ssd/A001/C0001.MP4")
    assert watcher.since(0, "Record A001.1: AT RISK, 0 of 1 clip verified twice")
    with watcher.says("Record A001.1: KEPT"):
        shutil.copy("raid/A001/C0001.MP4", "ssd/rescued.mp4")
    with watcher.says("Record A001.1: AT RISK"):
        poke("ssd/rescued.mp4", middle, dance[middle] ^ 1)


def records_folder_away(watcher):
    with watcher.says("Warning: the records folder can't be read: no such", never="Record A001.1:"):
        os.rename("records", "away")
    assert not os.path.exists("records")

    put("records", b"")
    with watcher.says("B002: DO NOT WIPE, its record can't be saved", never="B002: SAFE"):
        for top in ["cards", "raid", "ssd"]:
            put(f"{top}/B002/S1.WAV", b"song")
    with watcher.says("B002: SAFE TO WIPE"):
        os.remove("records")
        os.rename("away", "records")
    assert Path("records/B002.1.record").read_text() == line_for("S1.WAV", b"song")


for folder in ["cards", "raid", "ssd"]:
    os.mkdir(folder)
play([after_the_wipe, records_folder_away], "--records", "records")

# Several watchers race to record the same cards.
for top in ["cards", "raid", "ssd"]:
    put(f"{top}/C003/C1.MP4", b"finale")
racing = command("--records", "shared", "--once")
racers = [subprocess.Popen(racing, stdout=subprocess.DEVNULL) for _ in range(6)]
assert [racer.wait() for racer in racers] == [0] * 6
assert sorted(os.listdir("shared")) == ["B002.1.record", "C003.1.record"]
