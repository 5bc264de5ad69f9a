#!/usr/bin/env python3
"""Renames cards' backup folders beside an archive that's slow to scan, and then removes some."""
import os, shutil, time
from watching import play, put

CARDS = [f"A00{number}" for number in range(10)]

for folder in range(200):
    os.makedirs(f"ssd/2026/{folder}")
    for file in range(1000):
        os.mknod(f"ssd/2026/{folder}/{file}.wav")
for card in CARDS:
    for top in ["cards", "raid", "ssd"]:
        put(f"{top}/{card}/C1.MP4", f"dance of {card}".encode())


def renaming(watcher):
    for card in CARDS:
        watcher.await_line(0, f"{card}: SAFE TO WIPE")
        watcher.await_line(0, f"Record {card}.1: KEPT")
    time.sleep(1)

    start = len(watcher.lines)
    renames = [(f"ssd/{card}", f"ssd/Song {card[2:]}") for card in CARDS]
    for before, after in 3 * (renames + [(song, card) for card, song in renames]):
        os.rename(before, after)
        time.sleep(0.5)
    time.sleep(1)
    assert watcher.lines[start:] == [], "\n".join(watcher.lines[start:])


def removing(watcher):
    for card, remove in zip(CARDS, [
        shutil.rmtree,
        lambda path: os.rename(path, "elsewhere"),
        lambda path: os.renames(path, "ssd/.Trash-1000/files/deleted"),
    ]):
        with watcher.says(f"{card}: DO NOT WIPE"), watcher.says(f"Record {card}.1: AT RISK"):
            remove(f"ssd/{card}")


play([renaming, removing], "--records", "records")
