#!/usr/bin/env python3
"""Checks that a large listing loads quickly when its modules import many others."""
import fcntl
import os
import pty
import random
import select
import struct
import subprocess
import termios

MODULES = 3000
FUNCTIONS = 20

# Loading takes about a second.
LIMIT_SECONDS = 15

rng = random.Random(1)


def listing(imports_of):
    """Returns modules that call functions of those they import, and use names of their own."""
    lines = []
    for module in range(MODULES):
        imported = imports_of(module)
        lines.append(f"module m{module} m.c")
        lines += [f" import * from m{other} 1" for other in imported]
        for n in range(FUNCTIONS):
            lines += [f" function m{module}_f{n} 2", f"  variable v{n} 3", f"  use v{n} 4"]
            for _ in range(5):
                lines.append(f"  use m{rng.choice(imported or [module])}_f{rng.randrange(FUNCTIONS)} 5")

    return "\n".join(lines)


def check_loads(name, text):
    with open("large.xref", "w") as file:
        file.write(text)

    keyboard, terminal = pty.openpty()
    fcntl.ioctl(terminal, termios.TIOCSWINSZ, struct.pack("4H", 24, 120, 0, 0))
    program = subprocess.Popen([os.environ["PROGRAM"], "large.xref"], stdin=terminal, stdout=terminal)
    os.close(terminal)

    def read_until(expected):
        output = b""
        while expected not in output:
            is_ready = select.select([keyboard], [], [], LIMIT_SECONDS)[0]
            assert is_ready, f"{name}: no {expected} after {LIMIT_SECONDS} s"
            output += os.read(keyboard, 4096)

    try:
        read_until(b"Esc close")
        os.write(keyboard, b"\x1b?")
        read_until(b"(0 ambiguous, 0 not found)")
    finally:
        program.kill()
        program.wait()
        os.close(keyboard)


# As in C, each file includes some of the headers that come before it.
check_loads("headers", listing(lambda module: rng.sample(range(module), min(module, 10))))
