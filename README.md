# Callers and Callees

A full-screen terminal program for finding out what depends on a function. It loads a plain listing
of definitions, scopes, imports and uses, with the source files that it describes, and unfolds who
calls a function and what it calls. It only reads files.

    stet build
    tmp/main example/shop.xref example

The arguments are the listing, and the folder where its paths begin, which is the working folder if
you leave it out. In the example, type `total`, press Enter, and then `e` and `*`:

    ╭ Callers ──────────────────────────────────╮╭ cart.py:16 ─────────────────────────────────────────╮
    │▾ total in cart.Cart             cart.py:16││  8         self.lines = []                          │
    │├─▸ print_bill in checkout   checkout.py:19││  9                                                  │
    │└─· split in cart.Cart           cart.py:21││ 10     def add(self, item, count):                  │
    │                                           ││ 11         self.lines.append((item, count))         │
    ╰───────────────────────────────────────────╯│ 12                                                  │
    ╭ Callees ──────────────────────────────────╮│ 13     def subtotal(self):                          │
    │▾ total in cart.Cart             cart.py:16││ 14         return sum(unit_price(item) * n for item,│
    │├─▾ subtotal in cart.Cart        cart.py:17││ 15                                                  │
    ││ ├─· sum not found              cart.py:14││▶16     def total(self):                             │
    ││ └─▾ price in prices            cart.py:14││ 17         cents = self.subtotal()                  │
    ││   └─▾ bundle_price in prices prices.py:10││ 18         return cents + cents * rate() // 100     │
    ││     ├─· sum not found        prices.py:15││ 19                                                  │
    ││     ├─· price ↻ recursion in prices      ││ 20     def split(self, people):                     │
    ││     └─· math.floor external  prices.py:16││ 21         return share(self.total(), people)       │
    │├─· rate ? 1 of 2 in tax         cart.py:18││ 22                                                  │
    │└─· rate ? 2 of 2 in tax         cart.py:18││ 23                                                  │
    ╰───────────────────────────────────────────╯╰─────────────────────────────────────────────────────╯

## Keys

| Key | What it does |
|-|-|
| `/` | Find a name by any part of it. With a dot, as in `cart.add`, its whole path counts |
| ↑ ↓, `k` `j` | Move. Page Up, Page Down, Home and End (`g`, `G`) go further |
| → ←, `l` `h` | Unfold or fold a row, or scroll the source sideways |
| `*` | Unfold all that's below a row, each function once. A guess stays folded, unless you press it there |
| `x` | Hide the callees that are external or not found, or show them again |
| `c`, `e` | Go to the callers, or to the callees |
| Tab | Go to the source, or back from it |
| Enter | Jump to the row, or to what the line of source names. If that's several things, choose one |
| `b` or Backspace, `f` | Go back or forward along the trail |
| `t` | List the trail |
| `u` | List the functions that no entry point reaches |
| `?`, Esc, `q` | Show help, close it or a list, and quit. While you're typing a name, press Esc first |

Each row is one use, and the source shows its line. `? 1 of 2` marks one candidate of an ambiguous
use, and `↻ recursion` a function that's already above it in the tree. In the source, a name is cyan
if it's linked, yellow if it's ambiguous, guessed or overridden, and red if it isn't found. A tree's
border counts the rows that are out of sight, as `↑3` above and `↓19` below.

`x` hides the calls that leave the listing, at every depth of the callees, whichever name is open.
Their border then says how many rows it would bring back, as in `6 hidden`. If it hides the selected
row, the nearest one above is selected. The callers, the lists and the source still show every name.

The top row's callers end with each `import NAME from` that brings it in, directly or passed on,
marked `import`. That row doesn't unfold and reaches nothing, so an unreached function may have one.

A listing may not say which method `cart.add` means. So when what's before a dot isn't found, or may
be a variable with no TYPE, a function, or a type that neither has nor inherits the next name, every
method of that name in the listing is a *guess*. A method is a function whose nearest enclosing
definition is a type. A guess counts like any other candidate, and its row is marked `guess`.

`handler.call` is also a use of `handler`: each leading part that may mean a function or a variable,
even by a guess, is a use of its own.

## Inheritance

To list `self` or `this`, give each method a variable of its own type:

    type GiftCart 28
      dotted
      extends Cart 28
      function __init__ 29
        implicit
        variable self of GiftCart 29
        use Cart.__init__ 30
        use self.add 31

- **Parents.** A type that neither defines nor imports a name inherits all that each parent has or
  inherits under it. Unless the type is `dotted`, its code sees those names with no dot, and they
  hide outer scopes. Parents may form a circle.
- **Variables.** `self.add` means what `GiftCart.add` does, and so on along a chain such as
  `order.cart.add`. It guesses too if TYPE isn't found, may mean anything but a type, or may mean a
  type that neither has nor inherits the name.
- **Overrides.** Such a use may also mean what any descendant has or inherits under that name, and
  so may a name with no dot that's found in a type which isn't `dotted`. Those candidates are marked
  `override`. `Cart.__init__`, written on the type itself, has none, so list `super()` that way.
- **Implicit methods.** Each use that may mean a type, but for an `extends`, is followed by a use of
  each implicit method that the type has or inherits, marked `implicit`.

Override and implicit rows count like any others, and `*` unfolds them.

## Limits
- A wrong or missing parent, or a wrong TYPE, can hide a caller, and put a live method on the
  unreached list.
- A guess goes by name alone. So it may show a caller that never calls, or keep a dead method off
  the unreached list.
- Only methods are guessed, and only after a dot. A use with no candidate is not found, is nobody's
  caller and reaches nothing. So before you delete an unreached function, look for calls that the
  listing can't link, such as one through a variable that holds its module, or one from a parent
  that isn't listed.
- `import *` from a module that isn't listed hides nothing, so a use may link further out, and look
  surer than it is.
- A module's files share their imports, unlike in Go. Two that import different things under one
  name make it ambiguous.

## The listing

A listing is UTF-8 text for any language, which you write by hand or with a script. A line that's
indented by more spaces is inside the one above. Blank lines and lines that begin with `#` are
skipped. example/shop.xref is a whole one.

    module cart cart.py
      import price from prices as unit_price 2
      type Cart 6
        function subtotal 13
          entry
          use unit_price 14

| Line | What it says |
|-|-|
| `module NAME PATH` | A module and its file. Name it again to go on in another file |
| `function NAME LINE`, `type NAME LINE` | A definition, with a scope inside it |
| `variable NAME LINE` | A definition with nothing inside it |
| `variable NAME of TYPE LINE` | The same, and it holds a TYPE or a descendant |
| `scope` | A scope with no name, such as a loop's body |
| `entry` | The function, type or module around this line is an entry point |
| `dotted` | The type directly around this line hides its names from the scopes inside it |
| `extends NAME LINE` | Each type that NAME may mean is a parent of the type directly around this line |
| `implicit` | The function directly around this line, which is directly in a type, is called without being named |
| `import MODULE [as ALIAS] LINE` | Brings the module's name into this scope |
| `import NAME from MODULE [as ALIAS] LINE` | Brings in one of its names |
| `import * from MODULE LINE` | Brings in all of its names |
| `use NAME LINE` | A call, or any other use. In `prices.label`, the dot looks inside a module or a type |

LINE is a line of the module's file, from 1. A name has no spaces or dots, so write a nested module
as `shop/cart`. A use links to the nearest scope around it that defines or imports its name, and if
that scope has the name more than once, each is a candidate. As in Python, no scope inside a
`dotted` type sees the names that it defines or imports, except after a dot, though a use that's
written directly in the type does.

An `extends` is a use in the type's own code, but its name is looked up from the scope around the
type. TYPE is looked up from the variable's scope, and isn't a use. Both may have dots, and neither
is looked for through parents or typed variables. NOTES.md has the finer rules.

## What's proved, and what's tested

Proved, for calls that return. The proofs begin with the listing as it was read, and end before the
keys and the drawing.
- **Scopes.** For a written use with no dots, every definition of its name in a scope around it is a
  candidate, unless a nearer scope defines that name, imports it, has an `import *`, or has an
  `extends` and isn't `dotted`. Overrides aside, only the nearest scope's definitions are candidates,
  unless a scope from the use out to that one has such an import or `extends`, and none is a guess.
  A `dotted` type counts as a scope only for a use that's directly in it, and an `extends` starts
  from the scope around its type. What an import or a parent brings in, and which outer scopes that
  hides, is only tested.
- **Parents.** Given each type's parents, and which types define or import a name, the search through
  parents for that name always ends. It finds exactly the types that have it and that some route
  reaches without passing another that does. Working out the parents and those types, and using the
  answer, is only tested. So are the searches for descendants and for implicit methods.
- **Uses and guesses.** No use in the listing is lost, and any that's added is on the line of one,
  and is a leading part of it or marked implicit. A use that guesses at a name has every method of
  that name as a candidate. Which uses guess, at what name, and which leading parts and implicit uses
  are added, is only tested.
- **Callers and callees.** Given each use's candidates, a definition's callers are exactly the uses
  that may mean it, even as an override or a guess. Its callees are exactly the candidates of the
  uses in its code, and the names there that aren't found, but for uses that can only mean variables.
  Each is recorded as an override exactly when it was found only as one, and as a guess exactly when
  it wasn't found without guessing. A row that shows and is unfolded has a row under it for each of
  these that isn't hidden, and for nothing else, except that the top row of the callers also has one
  for each import that brings it in. Which imports do, the rows' order, and that none shows twice, is
  only tested.
- **Hiding.** A tree that's hiding leaves out each call to an external or to a name that isn't found,
  and never its top row or the row of something that the listing defines. The other rows keep their
  order and what's unfolded. The rows that show and the count of hidden ones add up to the tree as
  it's unfolded. A tree of callers never hides. Which row is selected afterward is only tested.
- **Unreached functions.** Given each use's candidates, a function is listed exactly when no entry
  point leads to it, through uses with their overrides and guesses, the definitions around reached
  code, the types in it and the modules that it imports.
- **Recursion.** A row is found to be recursive exactly when it isn't an import's, and a row on its
  path from the root has the same definition. Asking such a row to unfold does nothing, any other
  row that has links unfolds when it's asked to, an import's row has none, and unfolding one row or
  all of them always ends. Which rows `*` unfolds below its own is only tested.
- **The trail.** A jump arrives on the line of the definition that was chosen, and records the place
  that's left just as it is, with its line and its unfolded rows. Going back, going forward or
  choosing a stop from the trail's list arrives at that stop, and loses none. Wherever you arrive,
  the callees take the setting for hiding. If a stop was left with the other setting, that can change
  which of its callees show and which is selected. Nothing else in any stop changes.
- **Files.** No file is changed, and no program is run. A source is only opened by a path inside the
  source folder.

Checked at run time: a link in a source's path can't lead out of the source folder. Tests try links
to files and to folders.

Only tested:
- Reading the listing's scopes and lines, following imports, dots and typed variables, finding
  overrides and implicit methods, the names on each line and what Enter offers there, how far `*`
  unfolds, and each drawn row's line and marks. These are compared with a slow model on random
  programs.
- That whichever descendant a variable holds, the method that would run has that use among its
  callers, and is reached. A test tries the parents of random types in random orders.
- Mistakes in a listing, which source is shown, finding names, the keys, the colors, the borders'
  counts and the rest of the drawing. One test presses random keys, and checks that going back or
  forward shows the very screen that was left, or the same source if the setting for hiding differs.

A listing of Python's standard library, with a million lines and 150,000 uses that guess, loads in 1
to 2 seconds and takes about 400 MB. One with 3,000 modules that all reach each other by `import *`
takes 1 to 4 seconds. `*` is slow on a very long chain that another branch has unfolded already: 15
seconds for 100,000 calls. Each guess that it uncovers is a row in memory, so on code that calls all
of that library it makes 12 million rows, in 1.5 seconds and another 750 MB. `x` takes 0.2
seconds on 10 million rows. Under a function with a million hidden calls, each key can take as long.

With its parents and `self` listed, and every type descending from one, that library loads in about
2 seconds and takes 430 MB. A million lines where 20,000 types override the same methods take 3 to 4
seconds. Depth costs more: one chain of 3,000 types, each overriding the last, takes 4 seconds, and
that grows as the square of its length. `*` unfolds overrides, so where thousands of them each make a
call that may mean all the others, it makes a row for every pair, and can run out of memory.
