"""Runs the built program on a terminal of its own, for the scripts in this folder."""
import fcntl
import os
import pty
import select
import struct
import subprocess
import termios
import time

# Loading takes a few seconds at most.
LOADING_SECONDS = 15

ESCAPE = "\x1b"


class Session:
    """The program, from when its first screen shows. `name` is for the message of a failure."""

    def __init__(self, name, arguments, working_folder="."):
        self.name = name
        self.output = b""  # All that it has written.
        self.keyboard, terminal = pty.openpty()
        fcntl.ioctl(terminal, termios.TIOCSWINSZ, struct.pack("4H", 24, 120, 0, 0))
        command = [os.environ["PROGRAM"], *arguments]
        self.program = subprocess.Popen(command, stdin=terminal, stdout=terminal, cwd=working_folder)
        os.close(terminal)

    def __enter__(self):
        try:
            self.press("", "Esc close", LOADING_SECONDS)
        except BaseException:
            self.__exit__()
            raise

        return self

    def __exit__(self, *_):
        self.program.kill()
        self.program.wait()
        os.close(self.keyboard)

    def press(self, keys, expected, seconds):
        """Types keys, the last of which has to draw `expected` in time."""
        deadline = time.monotonic() + seconds
        start = len(self.output)
        os.write(self.keyboard, keys.encode())
        while self.output.find(expected.encode(), start) < 0:
            is_ready = select.select([self.keyboard], [], [], max(deadline - time.monotonic(), 0))[0]
            assert is_ready, f"{self.name}: {keys!r} didn't draw {expected!r} within {seconds} s"
            self.output += os.read(self.keyboard, 4096)

    def quit(self):
        """Quits from the first screen, reads the rest of the output, and returns the exit code."""
        os.write(self.keyboard, f"{ESCAPE}q".encode())
        try:
            while chunk := os.read(self.keyboard, 4096):
                self.output += chunk
        except OSError:
            pass  # On Linux, this is how a read says that the program has closed the terminal.

        return self.program.wait()
