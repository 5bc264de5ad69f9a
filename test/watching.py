"""What the scripts share: making files, running the built program and following its journal."""
import contextlib, os, shutil, subprocess, sys, threading, time
from pathlib import Path


def command(*more, settle="300ms"):
    folders = "--cards cards --backup raid --backup ssd".split()
    return [os.environ["PROGRAM"], *folders, "--settle", settle, *more]


def check(*more, settle, seconds):
    """Runs --once, which has to end within `seconds`. Returns its exit code and its board."""
    once = command("--once", *more, settle=settle)
    result = subprocess.run(once, stdout=subprocess.PIPE, text=True, timeout=seconds)
    return result.returncode, result.stdout


class Watcher:
    def __init__(self, *more):
        self.process = subprocess.Popen(command(*more), stdout=subprocess.PIPE, text=True)
        self.lines = []
        threading.Thread(target=self.read, daemon=True).start()

    def read(self):
        for line in self.process.stdout:
            self.lines.append(line.rstrip("\n").split(" ", 1)[1])

    def since(self, start, prefix):
        """A prefix that ends with a newline has to be the whole line."""
        return [line for line in self.lines[start:] if f"{line}\n".startswith(prefix)]

    def await_line(self, start, prefix, seconds=30):
        deadline = time.monotonic() + seconds
        while not self.since(start, prefix):
            assert time.monotonic() < deadline, f"no {prefix!r} in:\n" + "\n".join(self.lines)
            time.sleep(0.02)

    @contextlib.contextmanager
    def says(self, prefix, never=None, seconds=30):
        """The block's actions must lead to a line that starts with `prefix`."""
        start = len(self.lines)
        yield
        self.await_line(start, prefix, seconds)
        if never:
            time.sleep(1)
            assert not self.since(start, never), "\n".join(self.lines)


def put(path, contents, at=0):
    """Makes a file, which is sparse before `at`."""
    Path(path).parent.mkdir(parents=True, exist_ok=True)
    with open(path, "wb") as file:
        file.seek(at)
        file.write(contents)


def poke(path, at, byte):
    """Changes one byte, and puts the modification time back."""
    before = os.stat(path)
    with open(path, "r+b") as file:
        file.seek(at)
        file.write(bytes([byte]))
    os.utime(path, ns=(before.st_atime_ns, before.st_mtime_ns))


def strace(paths, fault):
    """The start of a command whose calls on these paths fail. Skips the script if it can't trace."""
    tracer = ["strace", "-f", "-o", os.devnull]
    if not shutil.which("strace") or subprocess.run([*tracer, "true"]).returncode != 0:
        Path(os.environ["SKIP_FILE"]).write_text("strace can't be used here")
        sys.exit(0)
    return [*tracer, *(f"--trace-path={path}" for path in paths), f"--inject={fault}"]


def play(scenes, *more):
    running = Watcher(*more)
    try:
        for scene in scenes:
            scene(running)
    finally:
        running.process.terminate()
        running.process.wait()
