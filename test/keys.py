#!/usr/bin/env python3
"""Checks that keys are answered at once while a minified file shows."""
from terminal import ESCAPE, LOADING_SECONDS, Session

# Twenty keys take a few hundredths of a second.
LIMIT_SECONDS = 2


def minified(name, source, listing):
    """Returns a session with a listing of the file min.js."""
    with open("min.js", "w") as file:
        file.write(source + "\n")
    with open("min.xref", "w") as file:
        file.write("module m min.js\n" + listing)

    return Session(name, ["min.xref"])


def bundle():
    """Returns 40,000 functions on one line of 2.7 MB, each using the next."""
    names = ["n" * (1 + i % 30) + str(i) if i < 400 else f"f{i}" for i in range(40000)]
    pairs = list(zip(names, names[1:] + names[:1]))
    body = "(a,b){return a.x>b[0]?%s(a,b+1):{k:a,v:[b,1,2]}}"
    source = "".join(f"function {f}" + body % g for f, g in pairs)
    return source, "".join(f" function {f} 1\n  use {g} 1\n" for f, g in pairs)


with minified("a bundle", *bundle()) as session:
    session.press("f5000\re", "f5001", 2 * LOADING_SECONDS)

    # Enter says this only on the top row.
    session.press("j" * 10 + "k" * 10 + "\r", "already", LIMIT_SECONDS)


def crowded_lines(count):
    """Returns that many lines, which all show at once, with 100,000 functions among them."""
    size = 100_000 // count
    source = "\n".join("".join(f"f{n}(g{line});" for n in range(size)) for line in range(count))
    places = [(n, line + 1) for line in range(count) for n in range(size)]
    return source, "".join(f" function f{n} {line}\n  use g{line - 1} {line}\n" for n, line in places)


def guesses():
    """Returns a line whose uses may each mean any of 20,000 methods."""
    uses = "".join(f" use x{n}.run 1\n" for n in range(300))
    return "x0.run();", uses + "".join(f" type T{n} 2\n  function run 2\n" for n in range(20_000))


# Each way that a line can have much more than shows, as a source and its listing.
SHAPES = {
    "long and crowded": bundle(),
    "long": ("a.b(c),d;" * 500_000, "".join(f" use {'a' * size} 1\n" for size in range(1, 27))),
    "one long word": ("a" * 5_000_000, " use a 1\n"),
    "wide characters and tabs": ("名\té(a)" * 500_000, " use a 1\n"),
    "crowded": ("f0()", "".join(f" use f{n} 1\n" for n in range(200_000))),
    "one name many times": ("a();" * 200_000, " use a 1\n" * 200_000),
    "many such lines": crowded_lines(20),
    "many guesses": guesses(),
}

DOWN, UP = "\x1b[B", "\x1b[A"

# Each place where the line can show, and twenty keys or more for it. They follow on from each other.
PLACES = {
    "Find": "start" + (DOWN + UP) * 10 + "\r",
    "a tree": "e" + "jk" * 10,
    "the source": "\t" + "l" * 15 + "h" * 5,
    "the trail": "t" + "jk" * 10 + ESCAPE,
    "the unreached list": "u" + "jk" * 10 + ESCAPE,
}

for shape, (source, listing) in SHAPES.items():
    with minified(shape, source, " function start 1\n  use start 1\n" + listing) as session:
        for place, keys in PLACES.items():
            session.name = f"{shape}, in {place}"
            session.press(keys + "?", "Backspace", LIMIT_SECONDS)
            session.press("?", "help", LIMIT_SECONDS)
