#!/usr/bin/env python3
"""Checks that a listing can't show a file outside the source folder, or hang on a named pipe."""
import os
import signal

from terminal import Session

signal.alarm(60)

os.mkdir("project")
with open("secret.txt", "w") as file:
    file.write("PRIVATE\n")
with open("project/real.txt", "w") as file:
    file.write("PUBLIC \x1b]0;title\x07\n")
os.symlink("real.txt", "project/inner.txt")
os.symlink("../secret.txt", "project/outer.txt")
os.mkdir("private")
os.link("secret.txt", "private/secret.txt")
os.symlink(".", "project/here")
os.symlink("..", "project/above")
os.symlink("../private", "project/beside")
os.symlink(os.path.abspath("private"), "project/absolute")
os.mkfifo("project/pipe.txt")


def first_screen(path, arguments=("one.xref", "project"), working_folder="."):
    """Returns all that the program writes for a listing of one file."""
    with open("one.xref", "w") as file:
        file.write(f"module m {path}\n")

    with Session(path, arguments, working_folder) as session:
        assert session.quit() == 0
        return session.output


inner = first_screen("inner.txt")
assert b"PUBLIC" in inner and b"\x1b]0;title" not in inner, inner

assert b"PUBLIC" in first_screen("here/real.txt")

# The source folder is named, or else it's the working folder. The program's limits allow the
# working folder, so in the first case only the code keeps the secret.
for start in [(["one.xref", "project"], "."), (["../one.xref"], "project")]:
    assert b"PUBLIC" in first_screen("real.txt", *start)
    for path in ["outer.txt", "above/secret.txt", "beside/secret.txt", "absolute/secret.txt"]:
        assert os.path.isfile(f"project/{path}")
        outer = first_screen(path, *start)
        assert b"Can't show this file" in outer and b"PRIVATE" not in outer, (path, outer)

assert b"it isn't a file" in first_screen("pipe.txt")
