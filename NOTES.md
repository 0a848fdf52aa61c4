# Notes

## Open questions about the spec
There are none.

## Rules that must always hold
1. A name takes me to the definition in the nearest scope that it can see, and never to one that's
   hidden, whether by a nearer scope, by an inherited name or by a type between an heir and its
   ancestor. That goes for a use, a TYPE and an `extends`. Looking through parents always ends.
2. If a use could mean several things, I see all of them, and a guess never looks like a sure link.
3. Live code never looks dead. Every use that may mean a function shows among its callers, even if
   it's a guess, and whichever descendant a variable holds. A function is listed as unreached exactly
   when no entry point may reach it, by such uses or otherwise. That includes the implicit methods
   that a type has or inherits, if the type is an entry point, or if reached code uses it before a
   name that it only inherits, other than in an `extends`.
4. Recursion is marked on the row where it closes, nowhere else, and unfolding always ends.
5. Going back puts me on the exact line that I left.
6. Hiding never takes away the row of something that the listing defines, and the rows that show and
   the count of hidden ones always add up to the tree as it's unfolded.
7. My files are only read, and a listing can't make the explorer read outside the source folder.

## Other rules
Names:
- A definition counts in all of its scope, even above its own line. `dotted` counts from anywhere
  among its type's lines.
- A module's name means something only where it's imported.
- A module passes on what it imports, and imports may go round in a circle.
- An external hides outer scopes, has callers, and opens at a line that names it.
- An external is passed on like any other name. If a imports f from b, and b imports it from a c
  that doesn't have it, both mean c.f. In a circle of such imports, the first in the listing names
  it.
- A leading part that's a use of its own comes just before the longer one, and has all of its
  candidates, even a type.
- A use's candidates are numbered in the listing's order, whatever their marks.
- A listing has no columns, so a name is colored wherever its line has it, but not inside a longer
  word or one of the line's longer names.
- Names on one line that end in the same word share a color: yellow if any is ambiguous, guessed or
  overridden, and otherwise red if any isn't found.
- The overview counts leading parts and implicit uses as uses, and the words under the source name
  them.

Types:
- A TYPE reaches no implicit methods, since it isn't a use. So `variable n of Sub.Node` doesn't reach
  Sub's, even if `Sub` only inherits `Node`.
- An `extends` sees what a use written beside its type would. So a nested type can extend its
  neighbor in a `dotted` type.
- An `extends` that isn't found because its own answer would change it has no guesses either. Its
  leading parts are still uses, and an `extends` that only waits for it is looked up as usual.
- A use that's directly in a `dotted` type gets no overrides for the type's own names, and doesn't
  see those that it inherits.
- Any name is inherited, hides and overrides: a variable, a nested type or an import too.
- Along a chain, what's found only through an override is an override. An override that's a
  function, or a variable with no TYPE, makes the next name guess.
- An external that only a TYPE names, such as `io.File`, can be found, and has no callers.
- A method that hides an implicit one is implicit only if it says so.
- A leading part that's a use of its own calls implicit methods, unless it's part of an `extends`. So
  does a type that's only an override.

Trees:
- Under each row, guesses come after the other uses, and keep their order.
- Code at the top of a module or a type has that as its caller.
- Import rows are in the listing's order. A type, a variable, a module or an external has them too.
- An import that brings in several definitions has a row under each, with no `1 of 2`. Enter on it
  opens the definition that has the import.
- `*` unfolds each function where it's nearest. Its repeats stay folded, and unfold by hand. It goes
  on below a guess that's unfolded already.
- A name that's too long for its pane is cut short, and then its row's guides are, so that its marks
  still show. They need a screen of 50 columns, 54 with `override`, or more for counts above 9.
- A row that's too deep to indent shows its depth as a number.

Hiding with `x`:
- It hides an external that's one candidate of an ambiguous use. Rule 2 is kept by the other
  candidates' marks, such as `? 1 of 2`, and by Enter on that line, which lists them all. If every
  candidate is an external, the use has no row until `x` is pressed again.
- It does nothing in a list, on the help page, or before a name is open.
- → does nothing on an unfolded row if all that's under it is hidden.
- If it hides the selected row while the keys are in the callees, the source follows the new
  selection. When I come back to a stop on the trail, the source stays where I left it (rule 5).
- The count of hidden rows comes last on the border, so it's the first count that a narrow pane cuts.

Finding and the trail:
- Finding ignores capitals and accents. Whole names come first, then starts, then other parts, and
  functions come first within each. Text with a dot is a start wherever it's found from the beginning
  of any name in the path.
- Only Enter makes a jump. A jump after going back replaces the stops that were ahead.
- The trail isn't saved between runs.

Files:
- A mistake in the listing stops the program, with its line number and exit code 1.
- Sources are read once, at the start. If one is missing, or ends before a listed line, its pane
  says so and the links still work. No other difference from the listing is noticed.
