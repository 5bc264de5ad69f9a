#!/usr/bin/env python3
"""Plays a day on set against the built program, with real files and real inotify."""
import mmap, os, shutil, subprocess, time
from watching import command, play, poke, put

SAFE, HOLD = "A: SAFE TO WIPE", "A: DO NOT WIPE"
CLIP = "A/DCIM/C1.MP4: raid: verified; ssd: "
dance = os.urandom(40 << 20)  # more than one slice
middle = 35 << 20  # in no sample


def copies_and_links(watcher):
    with watcher.says("No longer so: ssd can't be read"):
        watcher.await_line(0, "Warning: ssd can't be read")
        os.mkdir("ssd")
    with watcher.says(CLIP + "no copy", never=SAFE):
        shutil.copytree("cards/A", "raid/A")
        shutil.copytree("cards/A", "raid/A again")
    shutil.rmtree("raid/A again")

    for link, target, reason in [
        (os.link, "raid/A/DCIM/C1.MP4", "only a hard link"),
        (os.symlink, "../raid/A/DCIM/C1.MP4", "no copy (C1.MP4: a symbolic link)"),
        (os.link, "cards/A/DCIM/C1.MP4", "only a hard link"),
    ]:
        with watcher.says(CLIP + reason, never=SAFE):
            link(target, "ssd/C1.MP4")
        with watcher.says(CLIP + "no copy"):
            os.remove("ssd/C1.MP4")

    # This copier has written every byte, but hasn't finished.
    os.mkdir("ssd/new")
    with open("ssd/new/.part", "wb") as copier:
        with watcher.says(CLIP + "new/.part is still open for writing", never=SAFE):
            copier.write(dance)
            copier.flush()
    with watcher.says(SAFE):
        os.rename("ssd/new/.part", "ssd/new/नाच 1.mp4")

    start = len(watcher.lines)
    os.rename("ssd/new", "ssd/monday")
    time.sleep(1.5)
    assert not watcher.since(start, HOLD), "renaming a folder shouldn't cost its credit"


def trash(watcher):
    with watcher.says(CLIP + "no copy", never=SAFE):
        os.makedirs("ssd/.Trash-1000/files")
        os.rename("ssd/monday", "ssd/.Trash-1000/files/monday")
    with watcher.says(SAFE):
        os.rename("ssd/.Trash-1000/files/monday", "ssd/monday")


def strays(watcher):
    put("elsewhere/C1.MP4", b"never copied")
    for make, summary in [
        (lambda path: os.symlink("../elsewhere", path), "a symbolic link"),
        (lambda path: put(path, b"never copied"), "not a folder"),
        (os.mkfifo, "not a folder"),
    ]:
        with watcher.says(f"B002: DO NOT WIPE, {summary}, so it isn't checked", never=HOLD):
            make("cards/B002")
        with watcher.says("B002: gone"):
            os.remove("cards/B002")


def damage(watcher):
    copy = "ssd/monday/नाच 1.mp4"
    with watcher.says(CLIP + "no copy (monday/नाच 1.mp4 differs)", never=SAFE):
        poke(copy, middle, dance[middle] ^ 1)
    with watcher.says(SAFE):
        poke(copy, middle, dance[middle])

    # Linux doesn't report a write through a mapping to a watch, so a sweep has to find it.
    os.link(copy, "outside")
    for name in ["outside", copy]:
        with open(name, "r+b") as file, mmap.mmap(file.fileno(), 0) as mapping:
            with watcher.says(HOLD, never=SAFE):
                mapping[middle] ^= 1
            mapping[middle] ^= 1
            start = len(watcher.lines)
        watcher.await_line(start, SAFE)

    with watcher.says(HOLD, never=SAFE):
        os.rename("ssd", "unplugged")
    with watcher.says(SAFE):
        os.rename("unplugged", "ssd")


def reuse(watcher):
    with watcher.says("A: EMPTY"):
        shutil.rmtree("cards/A/DCIM")

    # The next load has the same name and size, and yesterday's copies are still there.
    with watcher.says("A/DCIM/C1.MP4: raid: no copy (A/DCIM/C1.MP4 differs)", never=SAFE):
        put("cards/A/DCIM/C1.MP4", dance[:middle] + os.urandom(len(dance) - middle))
    with watcher.says("A: gone"):
        shutil.rmtree("cards/A")


def many_copiers(watcher):
    cards = ["B", "C", "D"]
    for card in cards:
        for clip in range(20):
            put(f"cards/{card}/C{clip}.MP4", os.urandom(100_000))

    start = len(watcher.lines)
    copiers = [
        subprocess.Popen(["cp", "-a", f"cards/{card}", f"{root}/{card}"])
        for card in cards
        for root in ["raid", "ssd"]
    ]
    assert all(copier.wait() == 0 for copier in copiers)
    for card in cards:
        watcher.await_line(start, f"{card}: SAFE TO WIPE, 20 of 20")


put("cards/A/DCIM/C1.MP4", dance)
os.mkdir("raid")
play([copies_and_links, trash, strays, damage, reuse, many_copiers])
assert subprocess.run(command("--once"), stdout=subprocess.DEVNULL).returncode == 0
