#!/usr/bin/env python3
"""Checks that keys are answered at once while a minified file shows."""
import fcntl
import os
import pty
import select
import struct
import subprocess
import termios
import time

# Twenty keys take a few hundredths of a second.
LIMIT_SECONDS = 2
LOADING_SECONDS = 15


class Session:
    """The built program on a terminal of its own, with a listing of the file min.js."""

    def __init__(self, name, source, listing):
        with open("min.js", "w") as file:
            file.write(source + "\n")
        with open("min.xref", "w") as file:
            file.write("module m min.js\n" + listing)

        self.name = name
        self.keyboard, terminal = pty.openpty()
        fcntl.ioctl(terminal, termios.TIOCSWINSZ, struct.pack("4H", 24, 120, 0, 0))
        command = [os.environ["PROGRAM"], "min.xref"]
        self.program = subprocess.Popen(command, stdin=terminal, stdout=terminal)
        os.close(terminal)

    def __enter__(self):
        return self

    def __exit__(self, *_):
        self.program.kill()
        self.program.wait()
        os.close(self.keyboard)

    def press(self, keys, expected, seconds=LIMIT_SECONDS):
        """Types keys, the last of which has to draw `expected` in time."""
        deadline = time.monotonic() + seconds
        os.write(self.keyboard, keys.encode())
        output = b""
        while expected.encode() not in output:
            is_ready = select.select([self.keyboard], [], [], max(deadline - time.monotonic(), 0))[0]
            assert is_ready, f"{self.name}: {keys!r} didn't draw {expected!r} within {seconds} s"
            output += os.read(self.keyboard, 4096)


def bundle():
    """Returns 40,000 functions on one line of 2.7 MB, each using the next."""
    names = ["n" * (1 + i % 30) + str(i) if i < 400 else f"f{i}" for i in range(40000)]
    pairs = list(zip(names, names[1:] + names[:1]))
    body = "(a,b){return a.x>b[0]?%s(a,b+1):{k:a,v:[b,1,2]}}"
    source = "".join(f"function {f}" + body % g for f, g in pairs)
    return source, "".join(f" function {f} 1\n  use {g} 1\n" for f, g in pairs)


with Session("a bundle", *bundle()) as session:
    session.press("", "Esc close", LOADING_SECONDS)
    session.press("f5000\re", "f5001", 2 * LOADING_SECONDS)

    # Enter says this only on the top row.
    session.press("j" * 10 + "k" * 10 + "\r", "already")
