"""Helps the scripts that act while the built program watches."""
import contextlib, os, shutil, subprocess, sys, threading, time
from pathlib import Path

PROGRAM = os.environ["PROGRAM"]
ARGUMENTS = "--cards cards --backup raid --backup ssd --settle 300ms".split()


class Watcher:
    def __init__(self, *more):
        command = [PROGRAM, *ARGUMENTS, *more]
        self.process = subprocess.Popen(command, stdout=subprocess.PIPE, text=True)
        self.lines = []
        threading.Thread(target=self.read, daemon=True).start()

    def read(self):
        for line in self.process.stdout:
            self.lines.append(line.rstrip("\n").split(" ", 1)[1])

    def since(self, start, prefix):
        return [line for line in self.lines[start:] if line.startswith(prefix)]

    def await_line(self, start, prefix, seconds=30):
        deadline = time.monotonic() + seconds
        while not self.since(start, prefix):
            assert time.monotonic() < deadline, f"no {prefix!r} in:\n" + "\n".join(self.lines)
            time.sleep(0.02)

    @contextlib.contextmanager
    def says(self, prefix, never=None):
        """The block's actions must lead to a line that starts with `prefix`."""
        start = len(self.lines)
        yield
        self.await_line(start, prefix)
        if never:
            time.sleep(1)
            assert not self.since(start, never), "\n".join(self.lines)


def put(path, contents):
    Path(path).parent.mkdir(parents=True, exist_ok=True)
    Path(path).write_bytes(contents)


def poke(path, at, byte):
    """Changes one byte, and puts the modification time back."""
    before = os.stat(path)
    with open(path, "r+b") as file:
        file.seek(at)
        file.write(bytes([byte]))
    os.utime(path, ns=(before.st_atime_ns, before.st_mtime_ns))


def strace(paths, fault):
    """The start of a command whose calls on these paths fail. Skips the script if it can't trace."""
    command = ["strace", "-f", "-o", os.devnull]
    if not shutil.which("strace") or subprocess.run([*command, "true"]).returncode != 0:
        Path(os.environ["SKIP_FILE"]).write_text("strace can't be used here")
        sys.exit(0)
    return [*command, *(f"--trace-path={path}" for path in paths), f"--inject={fault}"]


def play(scenes, *more):
    running = Watcher(*more)
    try:
        for scene in scenes:
            scene(running)
    finally:
        running.process.terminate()
        running.process.wait()
