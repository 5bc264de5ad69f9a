#!/usr/bin/env python3
"""Footage that has no copy is held up, even if it's renamed just as the watcher looks."""
import contextlib, itertools, os, subprocess, threading, time

for folder in ["cards/A", "raid", "ssd"]:
    os.makedirs(folder)
    with open(f"{folder}/C1.MP4", "w") as clip:
        clip.write("dance")

COMMAND = [os.environ["PROGRAM"], *"--cards cards --backup raid --backup ssd --settle 100ms".split()]


@contextlib.contextmanager
def renaming(stem, pause=0):
    """Renames "STEM 0" to "STEM 1", and so on, and at the end moves it out of the way."""
    done = threading.Event()

    def keep_renaming():
        for take in itertools.count():
            if done.is_set():
                return os.renames(f"{stem} {take}", f"done/{stem}")
            os.rename(f"{stem} {take}", f"{stem} {take + 1}")
            if pause:
                time.sleep(pause)

    renamer = threading.Thread(target=keep_renaming)
    renamer.start()
    try:
        yield
    finally:
        done.set()
        renamer.join()


def held_up_boards():
    for _ in range(5):
        result = subprocess.run([*COMMAND, "--once"], capture_output=True, text=True, timeout=60)
        assert result.returncode == 1, result
        yield result.stdout


def put_uncopied(path):
    os.makedirs(os.path.dirname(path), exist_ok=True)
    with open(path, "w") as clip:
        clip.write("never copied")


put_uncopied("cards/A/take 0")
with renaming("cards/A/take", pause=0.0001):  # Any faster, and lost reports reset the card.
    for board in held_up_boards():
        assert board.startswith("A  DO NOT WIPE"), board

for stem, below in [("cards/loose", ""), ("cards/card", "/C1.MP4")]:
    put_uncopied(f"{stem} 0{below}")
    with renaming(stem):
        for board in held_up_boards():
            assert os.path.basename(stem) in board and "DO NOT WIPE" in board, board
