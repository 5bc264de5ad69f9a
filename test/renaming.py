#!/usr/bin/env python3
"""A clip that has no copy holds up its card, even if it's renamed just as the watcher looks."""
import itertools, os, subprocess, threading, time

for folder in ["cards/A", "raid", "ssd"]:
    os.makedirs(folder)
    with open(f"{folder}/C1.MP4", "w") as clip:
        clip.write("dance")

with open("cards/A/take 0", "w") as clip:
    clip.write("never copied")

COMMAND = [os.environ["PROGRAM"], *"--cards cards --backup raid --backup ssd --settle 100ms".split()]
done = threading.Event()


def keep_renaming():
    for take in itertools.takewhile(lambda _: not done.is_set(), itertools.count()):
        os.rename(f"cards/A/take {take}", f"cards/A/take {take + 1}")
        time.sleep(0.0001)  # Any faster, and Linux drops its reports, which resets the card.


renamer = threading.Thread(target=keep_renaming)
renamer.start()
try:
    for _ in range(5):
        result = subprocess.run([*COMMAND, "--once"], capture_output=True, text=True, timeout=60)
        assert result.returncode == 1 and result.stdout.startswith("A  DO NOT WIPE"), result
finally:
    done.set()
    renamer.join()
