#!/usr/bin/env python3
"""However the board is closed, none of it stays on the terminal to be mistaken for a live one."""
import fcntl, os, pty, select, signal, struct, termios

for folder in ["cards/A", "raid", "ssd"]:
    os.makedirs(folder)
    with open(f"{folder}/C1.MP4", "w") as clip:
        clip.write("dance")

ARGUMENTS = "safe-to-wipe --cards cards --backup raid --backup ssd --settle 100ms".split()
LEAVE_ALTERNATE_SCREEN = b"\x1b[?1049l"


def read_until(terminal, wanted):
    output = b""
    while wanted not in output:
        assert select.select([terminal], [], [], 30)[0], output
        output += os.read(terminal, 65536)


for keys, expected in [(b"q", 0), (b"\x03", 0), (None, -signal.SIGTERM)]:
    pid, terminal = pty.fork()
    if pid == 0:
        fcntl.ioctl(1, termios.TIOCSWINSZ, struct.pack("4H", 24, 80, 0, 0))
        os.execv(os.environ["PROGRAM"], ARGUMENTS)

    read_until(terminal, b"SAFE TO WIPE")
    os.write(terminal, keys) if keys else os.kill(pid, signal.SIGTERM)
    read_until(terminal, LEAVE_ALTERNATE_SCREEN)
    assert os.waitstatus_to_exitcode(os.waitpid(pid, 0)[1]) == expected
    os.close(terminal)
