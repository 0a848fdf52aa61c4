# Notes

## Open questions about the spec
- **Does `variable n of Sub.Node` reach Sub's implicit methods, if `Sub` only inherits `Node`?** It
  doesn't. A TYPE isn't a use and makes no object, so it isn't taken as code in rule 13.

## Rules that must always hold
1. A name takes me to the definition in the nearest scope that it can see, never to one that's hidden,
   even by an inherited one. That goes for a use, a TYPE and an `extends`.
2. If a use could mean several things, I see all of them.
3. No caller is missing: every use that may mean a function, even by a guess, shows among its callers.
4. A function that an entry point may reach, even by a guess, is never listed as unreached, and every
   other one is.
5. Recursion is marked on the row where it closes, nowhere else, and unfolding always ends.
6. Going back puts me on the exact line that I left.
7. My files are only read, and a listing can't make the explorer read outside the source folder.
8. A guess never looks like a sure link.
9. Whichever descendant a variable holds, the method that would run has that use among its callers,
   and is reached if the use is.
10. Looking through parents always ends, and never finds a name through a type that hides it.
11. Hiding never takes away the row of something that the listing defines.
12. The rows that show and the count of hidden ones always add up to the tree as it's unfolded.
13. An implicit method is never listed as unreached if a type that has or inherits it is an entry
    point, or is named by reached code before a name that it only inherits, other than in an
    `extends`.

## Other rules
Names:
- A definition counts in all of its scope, even above its own line. A type's scope is seen from its
  methods like any other, unless it's `dotted`. That word may be anywhere among the type's lines.
- A scope's own definition doesn't beat a name that it imports, so the use is ambiguous.
- A module's name means something only where it's imported.
- A module passes on what it imports, and imports may go round in a circle.
- A name imported from a module that isn't listed, or that doesn't have it, is an *external*. It
  hides outer scopes, has callers, and opens at a line that names it. `import *` from a module that
  isn't listed brings in nothing.
- An external is passed on like any other name. If a imports f from b, and b imports it from a c
  that doesn't have it, both mean c.f. In a circle of such imports, the first in the listing names
  it.
- A leading part that's a use of its own comes just before the longer one, and has all of its
  candidates, even a type. The overview counts it as a use.
- A use's candidates are numbered in the listing's order, whatever their marks.
- A listing has no columns, so a name is colored wherever its line has it, but not inside a longer
  word or one of the line's longer names.
- Names on one line that end in the same word share a color: yellow if any is ambiguous, guessed or
  overridden, and otherwise red if any isn't found.

Types:
- An `extends` sees what a use written beside its type would. So a nested type can extend its
  neighbor in a `dotted` type.
- An `extends` that isn't found because its own answer would change it has no guesses either. Its
  leading parts are still uses, and an `extends` that only waits for it is looked up as usual.
- A use that's directly in a `dotted` type sees the type's own names, with no overrides, and doesn't
  see those that it inherits.
- Any name is inherited, hides and overrides: a variable, a nested type or an import too.
- Along a chain, what's found only through an override is an override. An override that's a
  function, or a variable with no TYPE, makes the next name guess.
- An external that only a TYPE names, such as `io.File`, can be found, and has no callers.
- A method that hides an implicit one is implicit only if it says so.
- A leading part that's a use of its own calls implicit methods, unless it's part of an `extends`. So
  does a type that's only an override. The overview counts implicit uses, and the words under the
  source name them.

Trees:
- Any use is a call, so a function that's passed as a callback has a caller, and is reached.
- Under each row, guesses come after the other uses, and keep their order.
- Code at the top of a module or a type has that as its caller.
- Import rows come after the guesses, in the listing's order, and are never recursion. A type, a
  variable, a module or an external has them too.
- An import that brings in several definitions has a row under each, with no `1 of 2`. Enter on it
  opens the definition that has the import.
- Callees leave out a use that can only mean variables, and keep one whose name isn't found.
- `*` unfolds each function where it's nearest. Its repeats stay folded, and unfold by hand. It
  leaves the guesses below its row folded, but goes on below one that's unfolded already.
- A name that's too long for its pane is cut short, and then its row's guides are, so that its marks
  still show. They need a screen of 50 columns, 54 with `override`, or more for counts above 9.
- A row that's too deep to indent shows its depth as a number.

Hiding with `x`:
- It hides an external that's one candidate of an ambiguous use. Rule 2 is kept by the other
  candidates' marks, such as `? 1 of 2`, and by Enter on that line, which lists them all. If every
  candidate is an external, the use has no row until `x` is pressed again.
- It does nothing in a list, on the help page, or before a name is open.
- → does nothing on an unfolded row if all that's under it is hidden.
- A stop on the trail takes the setting when I come back to it. If that hides its selected row, the
  nearest row above is selected, but the source stays on the line that I left (rule 6).
- The count of hidden rows comes last on the border, so it's the first count that a narrow pane cuts.

Unreached functions:
- Every candidate of an ambiguous use is reached.
- Whatever is reached also reaches the definition around it, the types defined in it and the modules
  that it imports, since their own code runs when they're loaded.
- With no entry point, every function is listed.

Finding and the trail:
- Finding ignores capitals and accents. Whole names come first, then starts, then other parts, and
  functions come first within each. Text with a dot is a start wherever it's found from the beginning
  of any name in the path.
- Enter follows a line's only link at once, even a guess or an override.
- Only Enter makes a jump. A jump after going back replaces the stops that were ahead.
- The trail isn't saved between runs.

Files:
- A mistake in the listing stops the program, with its line number and exit code 1.
- Sources are read once, at the start. If one is missing, or ends before a listed line, its pane
  says so and the links still work. No other difference from the listing is noticed.
