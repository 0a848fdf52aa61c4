# Notes

## Open questions about the spec
- **What does a listing look like?** The spec gives no format, so README.md defines one.
- **Does a scope's own definition beat a name that it imports?** Languages differ, so neither wins:
  the use is ambiguous, and shows both.
- **Is naming a function the same as calling it?** The spec has only "uses", so it is. A function
  that's passed as a callback has a caller, and is reached.
- **Should a dotted name that isn't found keep a function off the unreached list?** It doesn't. With
  `cart.add` on a variable, an inherited `Sub.add`, or `handler.call` on a function, `add` and
  `handler` get no caller and are listed, though deleting them breaks the program. The alternative
  is to make every method called `add` a candidate, and to count `a.b` as a use of a too.
- **Does a method see its type's names without a dot?** It does, as in Java. In Python it wouldn't,
  so a method `label` that calls the module's `label` is marked as recursion, and that function may
  be listed as unreached. The alternative is a word in the listing for such a type.
- **Does importing a function count as depending on it?** It doesn't, so one that's imported and
  never used is unreached, though the import fails without it. The alternative is to show it as a
  caller.
- **Can `import *` from a module that isn't listed hide a name?** It can't, so a use links further
  out, and looks sure. The alternative is to add an external candidate to each such use.
- **Is an import in one of a module's files seen in the others?** It is, unlike in Go, so two files
  that import different things under one name make it ambiguous. The alternative is a scope for each
  file.

## Rules that must always hold
1. A name takes me to the definition in the nearest scope around it, never to one that's hidden.
2. If a use could mean several things, I see all of them.
3. No caller is missing: every use that may mean a function shows among its callers.
4. A function that an entry point may reach is never listed as unreached, and every other one is.
5. Recursion is marked on the row where it closes, nowhere else, and unfolding always ends.
6. Going back puts me on the exact line that I left.
7. My files are only read, and a listing can't make the explorer read outside the source folder.

## Other rules
Names:
- A definition counts in all of its scope, even above its own line. A type's scope is seen from its
  methods like any other.
- A module's name means something only where it's imported.
- A module passes on what it imports, and imports may go round in a circle.
- A name imported from a module that isn't listed, or that doesn't have it, is an *external*. It
  hides outer scopes, has callers, and opens at a line that names it. `import *` from a module that
  isn't listed brings in nothing.
- An external is passed on like any other name. If a imports f from b, and b imports it from a c
  that doesn't have it, both mean c.f. In a circle of such imports, the first in the listing names
  it.
- `a.b` is a use of b and not of a. It isn't found if a is a function or a variable, since a listing
  has no types for those, and it doesn't search a type's parents.
- A listing has no columns, so a name is colored wherever its line has it, but not inside a longer
  word or one of the line's longer names.
- Names on one line that end in the same word share a color: yellow if any is ambiguous, and
  otherwise red if any isn't found.

Trees:
- An import isn't a caller. Code at the top of a module or a type has that as its caller.
- Callees leave out a use that can only mean variables, and keep one whose name isn't found.
- `*` unfolds each function where it's nearest. Its repeats stay folded, and unfold by hand.
- A name that's too long for its pane is cut short, so that its marks still show. They need a screen
  of 50 columns.
- A row that's too deep to indent shows its depth as a number.

Unreached functions:
- Every candidate of an ambiguous use is reached.
- Whatever is reached also reaches the definition around it, the types defined in it and the modules
  that it imports, since their own code runs when they're loaded.
- With no entry point, every function is listed.

Finding and the trail:
- Finding ignores capitals and accents. Whole names come first, then starts, then other parts, and
  functions come first within each.
- Only Enter makes a jump. A jump after going back replaces the stops that were ahead.
- The trail isn't saved between runs.

Files:
- A mistake in the listing stops the program, with its line number and exit code 1.
- Sources are read once, at the start. If one is missing, or ends before a listed line, its pane
  says so and the links still work. No other difference from the listing is noticed.
