#!/usr/bin/env python3
"""However the board is closed, none of it stays on the terminal to be mistaken for a live one."""
import fcntl, os, pty, select, signal, struct, termios
from watching import command, put

for folder in ["cards/A", "raid", "ssd"]:
    put(f"{folder}/C1.MP4", b"dance")

COMMAND = command(settle="100ms")
LEAVE_ALTERNATE_SCREEN = b"\x1b[?1049l"


def read_until(terminal, wanted):
    output = b""
    while wanted not in output:
        assert select.select([terminal], [], [], 30)[0], output
        output += os.read(terminal, 65536)


for keys, expected in [(b"q", 0), (b"\x03", 0), (None, -signal.SIGTERM)]:
    pid, terminal = pty.fork()
    if pid == 0:
        fcntl.ioctl(1, termios.TIOCSWINSZ, struct.pack("4H", 24, 80, 0, 0))
        os.execv(COMMAND[0], COMMAND)

    read_until(terminal, b"SAFE TO WIPE")
    os.write(terminal, keys) if keys else os.kill(pid, signal.SIGTERM)
    read_until(terminal, LEAVE_ALTERNATE_SCREEN)
    assert os.waitstatus_to_exitcode(os.waitpid(pid, 0)[1]) == expected
    os.close(terminal)
