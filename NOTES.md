# Notes

## Open questions about the spec
- **What does a listing look like?** The spec gives no format, so README.md defines one.
- **Does a scope's own definition beat a name that it imports?** Languages differ, so neither wins:
  the use is ambiguous, and shows both.
- **Is naming a function the same as calling it?** The spec has only "uses", so it is. A function
  that's passed as a callback has a caller, and is reached.

## Rules that must always hold
1. A name takes me to the definition in the nearest scope around it, never to one that's hidden.
2. If a use could mean several things, I see all of them.
3. No caller is missing: every use that may mean a function shows among its callers.
4. A function that an entry point may reach is never listed as unreached, and every other one is.
5. Recursion is marked on the row where it closes, nowhere else, and unfolding always ends.
6. Going back puts me on the exact line that I left.
7. My files are only read, and a listing can't make the explorer read outside the source folder.
