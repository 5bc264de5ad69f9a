#!/usr/bin/env python3
"""A card lists a name, but strace has each lookup or listing of it answer "no such file"."""
import os, shutil, subprocess
from watching import command, put, strace

for top in ["cards", "raid", "ssd"]:
    put(f"{top}/A001/C1.MP4", b"dance")

for name, below, call in [
    ("C2.MP4", "", "newfstatat"),
    ("DCIM", "/C2.MP4", "newfstatat"),
    ("DCIM", "/C2.MP4", "openat2"),
    ("DCIM", "/C2.MP4", "getdents64"),
]:
    put(f"cards/A001/{name}{below}", b"never copied")
    paths = [os.path.realpath(f"cards/A001/{name}")] if call == "getdents64" else [name]
    traced = strace(paths, f"{call}:error=ENOENT") + command("--records", "records", "--once")
    result = subprocess.run(traced, capture_output=True, text=True, timeout=60)
    assert (result.returncode, result.stdout) == (1, f"""\
A001  DO NOT WIPE   1 of 1 clip verified twice, and some of it can't be checked

A001 is held up by:
  {name}  can't be checked: no such file or folder

Warning: raid and ssd are on the same disk
"""), result
    assert os.listdir("records") == []
    (shutil.rmtree if below else os.remove)(f"cards/A001/{name}")
