#!/usr/bin/env python3
"""Footage that has no copy is held up, even if it's renamed just as the watcher looks."""
import contextlib, itertools, os, threading, time
from watching import check, put

for folder in ["cards/A", "raid", "ssd"]:
    put(f"{folder}/C1.MP4", b"dance")


@contextlib.contextmanager
def renaming(stem, pause=0):
    """Renames "STEM 0" to "STEM 1", and so on, and at the end moves it out of the way."""
    done = threading.Event()

    def keep_renaming():
        for take in itertools.count():
            if done.is_set():
                return os.renames(f"{stem} {take}", f"done/{stem}")
            os.rename(f"{stem} {take}", f"{stem} {take + 1}")
            if pause:
                time.sleep(pause)

    renamer = threading.Thread(target=keep_renaming)
    renamer.start()
    try:
        yield
    finally:
        done.set()
        renamer.join()


def held_up_boards():
    for _ in range(5):
        code, board = check(settle="100ms", seconds=60)
        assert code == 1, board
        yield board


put("cards/A/take 0", b"never copied")
with renaming("cards/A/take", pause=0.0001):  # Any faster, and lost reports reset the card.
    for board in held_up_boards():
        assert board.startswith("A  DO NOT WIPE"), board

for stem, below in [("cards/loose", ""), ("cards/card", "/C1.MP4")]:
    put(f"{stem} 0{below}", b"never copied")
    with renaming(stem):
        for board in held_up_boards():
            assert os.path.basename(stem) in board and "DO NOT WIPE" in board, board
