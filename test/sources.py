#!/usr/bin/env python3
"""Checks that a listing can't show a file outside the source folder, or hang on a named pipe."""
import fcntl
import os
import pty
import signal
import struct
import subprocess
import termios

signal.alarm(60)

os.mkdir("project")
with open("secret.txt", "w") as file:
    file.write("PRIVATE\n")
with open("project/real.txt", "w") as file:
    file.write("PUBLIC \x1b]0;title\x07\n")
os.symlink("real.txt", "project/inner.txt")
os.symlink("../secret.txt", "project/outer.txt")
os.mkfifo("project/pipe.txt")


def first_screen(path):
    """Returns all that the program writes for a listing of one file."""
    with open("one.xref", "w") as file:
        file.write(f"module m {path}\n")

    keyboard, terminal = pty.openpty()
    fcntl.ioctl(terminal, termios.TIOCSWINSZ, struct.pack("4H", 24, 120, 0, 0))
    command = [os.environ["PROGRAM"], "one.xref", "project"]
    program = subprocess.Popen(command, stdin=terminal, stdout=terminal)
    os.close(terminal)

    output = b""
    while b"Esc close" not in output:
        output += os.read(keyboard, 4096)

    os.write(keyboard, b"\x1bq")
    try:
        while chunk := os.read(keyboard, 4096):
            output += chunk
    except OSError:
        pass  # On Linux, this is how a read says that the program has closed the terminal.

    assert program.wait() == 0
    return output


inner = first_screen("inner.txt")
assert b"PUBLIC" in inner and b"\x1b]0;title" not in inner, inner

outer = first_screen("outer.txt")
assert b"Can't show this file" in outer and b"PRIVATE" not in outer, outer

assert b"it isn't a file" in first_screen("pipe.txt")
