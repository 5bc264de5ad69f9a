#!/usr/bin/env python3
"""Two clips take 8 s to fail each time that they're read, as strace has it. A good card is cleared."""
import os, signal, subprocess, threading
from watching import command, put, strace

for path, size in [("A001/C1.MP4", 100_000), ("A001/C2.MP4", 100_000), ("B002/C1.MP4", 10_000_000)]:
    contents = os.urandom(size)
    for top in ["cards", "raid", "ssd"]:
        put(f"{top}/{path}", contents)

bad = [os.path.realpath(f"cards/A001/{name}") for name in ["C1.MP4", "C2.MP4"]]
tracer = strace(bad, "preadv2:error=EIO:delay_enter=4s")  # A try makes two calls.
process = subprocess.Popen(
    tracer + command(), stdout=subprocess.PIPE, text=True, start_new_session=True
)
timeout = threading.Timer(30, os.killpg, [process.pid, signal.SIGKILL])
timeout.start()

said = ""
for line in process.stdout:
    said += line
    if "B002: SAFE TO WIPE" in line:
        timeout.cancel()
        os.killpg(process.pid, signal.SIGKILL)
process.wait()
assert "B002: SAFE TO WIPE" in said and "A001: SAFE" not in said, said
assert "it can't be read" in said, said
