#!/usr/bin/env python3
"""Checks that a large listing loads quickly, with many imports, guesses, overrides or parents."""
import random

from terminal import ESCAPE, LOADING_SECONDS, Session

MODULES = 3000
FUNCTIONS = 10

rng = random.Random(1)

# The modules that each one imports.
SHAPES = {
    "headers": lambda module: rng.sample(range(module), min(module, 10)),  # as in C
    "a tangle": lambda _: rng.sample(range(MODULES), 10),
    "a circle": lambda module: [(module + 1) % MODULES],
    "a hub": lambda module: [0] if module else range(1, MODULES),  # as in a Python package
}

# The lines that import from a module, and that import a function that's called.
STYLES = {
    "wildcards": (" import * from {module} 1", ""),
    "names": ("", " import {function} from {module} 1"),
    "both": (" import * from {module} 1", " import {function} from {module} 1"),
}


def listing(imports_of, module_line, function_line):
    """Returns modules that call functions of those they import, and use names of their own."""
    lines = []
    for module in range(MODULES):
        imported = imports_of(module)
        lines += [f"module m{module} m.c", " import os 1", " use os.name 1"]
        lines += [module_line.format(module=f"m{other}") for other in imported]
        for n in range(FUNCTIONS):
            others = [f"m{rng.choice(imported or [module])}" for _ in range(5)]
            called = [(other, f"{other}_f{rng.randrange(FUNCTIONS)}") for other in others]
            lines += [function_line.format(module=other, function=name) for other, name in called]
            lines += [f" function m{module}_f{n} 2", f"  variable v{n} 3", f"  use v{n} 4"]
            lines += [f"  use {name} 5" for _, name in called]

    return "\n".join(lines)


def guessing_listing():
    """Returns a million lines, where each of 600,000 uses may mean any of 20,000 methods."""
    names = ["run", "get", "close"]
    lines = []
    for module in range(2000):
        lines += [f"module m{module} m{module}.c", " entry"]
        for n in range(10):
            lines += [f" type T{n} 1", "  dotted"]
            for name in names:
                lines += [f"  function {name} 2", "   variable self 2"]
                lines += [f"   use self.{names[call % 3]} 3" for call in range(10)]
                lines += [f"   use self.field{field} 4" for field in range(4)]

    return "\n".join(lines + [" use thing.run 5"])


def overriding_listing():
    """Returns a million lines, where 20,000 types descend from one, and each overrides its names."""
    lines = ["module base base.c", " type Base 1", "  variable next of Base 2", "  function run 3"]
    lines += ["  function init 4", "   implicit"] + [f"  function f{n} 5" for n in range(2000)]
    for module in range(2000):
        lines += [f"module m{module} m{module}.c", " entry", " import Base from base 1"]
        lines += [" type Mixin 1", "  function run 1"]
        for n in range(10):
            parents = [f"T{n - 1}"] if n else ["Base", "Mixin"]
            lines += [f" type T{n} 2"] + [f"  extends {parent} 2" for parent in parents]
            lines += [f"  variable next of T{n} 3", "  function run 4", "   variable any of Base 4"]
            for _ in range(9):
                lines += ["   use any.run 5", "   use any.next.run 6", f"   use T{n} 7"]
                lines += [f"   use {on}f{rng.randrange(2000)} 8" for on in ["any.next.", ""]]

    return "\n".join(lines + [" use T0.run 9"])


def waiting_listing():
    """Returns 100,000 types, each of whose parent is known only once the next one's is."""
    count = 100_000
    lines = ["module m m.c", " type Root 1", "  import Root from m as Next 1"]
    for n in range(count):
        lines += [f" type T{n} 2", f"  extends T{n + 1}.Next 2"]

    return "\n".join(lines + [f" type T{count} 3", "  extends Root 3"])


def circular_listing():
    """Returns 100,000 types, whose parents all need each other."""
    count = 100_000
    types = [f" type T{n} 1\n  extends T{(n + 1) % count}.Next 1" for n in range(count)]
    return "\n".join(["module m m.c"] + types)


def check_loads(name, text, summary="(0 ambiguous, 0 not found)"):
    with open("large.xref", "w") as file:
        file.write(text)

    with Session(name, ["large.xref"]) as session:
        session.press(f"{ESCAPE}?", summary, LOADING_SECONDS)


for shape, imports_of in SHAPES.items():
    for style, import_lines in STYLES.items():
        check_loads(f"{shape} with {style}", listing(imports_of, *import_lines))

check_loads("guesses", guessing_listing(), "(600,001 ambiguous, 240,000 not found)")
check_loads("overrides", overriding_listing(), "(720,000 ambiguous, 0 not found)")
check_loads("parents in a chain", waiting_listing(), "200,001 (0 ambiguous, 0 not found)")
check_loads("parents in a circle", circular_listing(), "(0 ambiguous, 100,000 not found)")
