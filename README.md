# Callers and Callees

Before you change a function, you want to know what depends on it. This program shows you, in a
terminal. You type part of a name, and it opens that definition beside its source, with who calls it
and what it calls, and you unfold either to any depth. It also lists the functions that nothing
reaches from where your program starts. It only reads files.

It works for any language, because it doesn't parse your code. It reads a *listing*, which is a
plain text file of your code's definitions, scopes, imports and uses. You write that by hand or with
a script, as [The listing](#the-listing) describes.

## Try it

The example is a small shop in Python, with its listing. From the top of this project, run:

    stet build
    tmp/main example/shop.xref example

The first argument is the listing. The second is the folder where its paths begin, which is the
working folder if you leave it out. Type `total`, and press Enter to open it. Then press `e` to go
to its callees, and `*` to unfold them all. A terminal of 100 columns and 22 rows shows these panes:

    ╭ Callers ──────────────────────────────────╮╭ cart.py:16 ─────────────────────────────────────────╮
    │▾ total in cart.Cart             cart.py:16││  8         self.lines = []                          │
    │├─▸ print_bill in checkout   checkout.py:19││  9                                                  │
    │└─· split in cart.Cart           cart.py:21││ 10     def add(self, item, count):                  │
    │                                           ││ 11         self.lines.append((item, count))         │
    ╰───────────────────────────────────────────╯│ 12                                                  │
    ╭ Callees ──────────────────────────────────╮│ 13     def subtotal(self):                          │
    │▾ total in cart.Cart             cart.py:16││ 14         return sum(unit_price(item) * n for item,│
    │├─▾ subtotal in cart.Cart        cart.py:17││ 15                                                  │
    ││ ├─· sum not found              cart.py:14││▶16     def total(self):                             │
    ││ └─▾ price in prices            cart.py:14││ 17         cents = self.subtotal()                  │
    ││   └─▾ bundle_price in prices prices.py:10││ 18         return cents + cents * rate() // 100     │
    ││     ├─· sum not found        prices.py:15││ 19                                                  │
    ││     ├─· price ↻ recursion in prices      ││ 20     def split(self, people):                     │
    ││     └─· math.floor external  prices.py:16││ 21         return share(self.total(), people)       │
    │├─· rate ? 1 of 2 in tax         cart.py:18││ 22                                                  │
    │└─· rate ? 2 of 2 in tax         cart.py:18││ 23                                                  │
    ╰───────────────────────────────────────────╯╰─────────────────────────────────────────────────────╯

So `print_bill` and `split` call `total`, and `total` calls `subtotal` and one of two functions
named `rate`. Move to a row to see its line in the source, press Enter to jump to its definition,
and press `b` to come back to the line that you left. Press `q` to quit.

## Reading the screen

Below the top row of a tree, each row is a use of a name, or an import. Any use counts as a call,
even one that passes a function as a callback, though the callees leave out those that can only mean
variables. The definitions that a use may mean are its *candidates*. A row may have these marks:

| Mark | What it means |
|-|-|
| `? 1 of 2` | The use is ambiguous, and this is one of its candidates |
| `↻ recursion` | This function is already above the row in the tree, so the row doesn't unfold |
| `not found` | The use has no candidate |
| `external` | The name is imported, but the listing doesn't define it. See [Imports](#imports) |
| `guess` | Only the name suggests this method. See [Dots and guesses](#dots-and-guesses) |
| `override` | A descendant of the type has this instead. See [Inheritance](#inheritance) |
| `implicit` | The use of a type calls this method without naming it, as it does a constructor |
| `import` | This imports the top row's definition by name. See [Imports](#imports) |
| `entry` | This is an *entry point*, where the listing says that your program starts |

Among callers, `? 1 of 2`, `guess`, `override` and `implicit` say how the caller's use means the
function that it's under.

In the source, a name is cyan if it's linked, yellow if it's ambiguous, guessed or overridden, and
red if it isn't found. A tree's border counts the rows that are out of sight, as `↑3` above and
`↓19` below. The top line of the screen is the *trail*, with a stop for each place that you've
jumped to.

## Keys

| Key | What it does |
|-|-|
| `/` | Find a name by any part of it. With a dot, as in `cart.add`, its whole path counts |
| ↑ ↓, `k` `j` | Move. Page Up, Page Down, Home and End (`g`, `G`) go further |
| → ←, `l` `h` | Unfold or fold a row, or scroll the source sideways |
| `*` | Unfold all that's below a row, each function once |
| `x` | Hide the callees that are external or not found, or show them again |
| `c`, `e` | Go to the callers, or to the callees |
| Tab | Go to the source, or back from it |
| Enter | Jump to the row, or to what the line of source names. If that's several things, choose one |
| `b` or Backspace, `f` | Go back or forward along the trail |
| `t` | List the trail |
| `u` | List the functions that no entry point reaches |
| `?`, Esc, `q` | Show help, close it or a list, and quit. While you're typing a name, press Esc first |

`x` hides those calls at every depth of the callees, whichever name is open, and at any stop that
you come back to. Their border then says how many rows it would bring back, as in `6 hidden`. If it
hides the selected row, the nearest one above is selected. The callers, the lists and the source
still show every name.

`u` counts any doubt as reached. An entry point is reached, and so is every candidate of a use in
reached code. So are the definition around reached code, the types in it and the modules that it
imports, since their own code runs when they're loaded. With no entry point, every function is
listed. Read the [limits](#limits) before you delete one.

## The listing

A listing is UTF-8 text. A line that's indented by more spaces is inside the one above. Blank lines
and lines that begin with `#` are skipped. These lines from example/shop.xref say that cart.py
imports `price` under another name on line 2, and that a method of `Cart` uses it on line 14:

    module cart cart.py
      import price from prices as unit_price 2
      type Cart 6
        function subtotal 13
          use unit_price 14

| Line | What it says |
|-|-|
| `module NAME PATH` | A module and its file. Name it again to go on in another file |
| `function NAME LINE`, `type NAME LINE` | A definition, with a scope inside it |
| `variable NAME LINE` | A definition with nothing inside it |
| `variable NAME of TYPE LINE` | The same, and it holds a TYPE or a descendant |
| `scope` | A scope with no name, such as a loop's body |
| `entry` | The function, type or module around this line is an entry point |
| `dotted` | The type directly around this line hides its names from the scopes inside it |
| `extends NAME LINE` | Each type that NAME may mean is a parent of the type directly around this line |
| `implicit` | The function directly around this line, which is directly in a type, is called without being named |
| `import MODULE [as ALIAS] LINE` | Brings the module's name into this scope |
| `import NAME from MODULE [as ALIAS] LINE` | Brings in one of its names |
| `import * from MODULE LINE` | Brings in all of its names |
| `use NAME LINE` | A call, or any other use. In `prices.label`, the dot looks inside a module or a type |

LINE is a line of the module's file, from 1. TYPE is the name of a type, and may have dots, as the
name in a `use` or an `extends` may. No other name has dots, and none has spaces, so write a nested
module as `shop/cart`. A *method* is a function whose nearest enclosing definition is a type.

### Scopes

A use links to the nearest scope around it that defines or imports its name. If that scope has the
name more than once, whether by definitions, imports or both, each is a candidate.

A type's methods see its names, as in Java, unless the type is `dotted`. Then, as in Python, no
scope inside it sees the names that it defines or imports, except after a dot, though a use that's
written directly in the type does.

### Imports

An *external* stands for something that's imported, but that the listing doesn't define. It's a
module that isn't listed, a name in such a module, such as `math.floor`, or a name that's imported
from a listed module which lacks it. An `import *` from a module that isn't listed brings in
nothing.

The top row's callers end with each `import NAME from` that brings it in, directly or passed on.
Such a row is marked `import`, and is never recursion. It doesn't unfold and reaches nothing, so an
unreached function may have one.

### Dots and guesses

A listing may not say which method `cart.add` means. So when what's before a dot isn't found, or may
be a variable with no TYPE, a function, or a type that neither has nor inherits the next name, every
method of that name in the listing is a *guess*. A guess counts like any other candidate, and Enter
follows it at once if it's a line's only link. But `*` leaves it folded, unless you press that on
the guess's own row.

`handler.call` is also a use of `handler`: each leading part that may mean a function or a variable,
even by a guess, is a use of its own. So is one that may mean a type which only inherits the next
name, as in `Gift.create`, since an inherited factory may make a `Gift`.

### Inheritance

`extends` gives a type a *parent*, and the type is then an *heir* of that. Its *descendants* are its
heirs, their heirs, and so on. To list `self` or `this`, give each method a variable of its own
type:

    type GiftCart 28
      dotted
      extends Cart 28
      function __init__ 29
        implicit
        variable self of GiftCart 29
        use Cart.__init__ 30
        use self.add 31

- **Parents.** A type that neither defines nor imports a name inherits all that each parent has or
  inherits under it. Unless the type is `dotted`, its code sees those names with no dot, and they
  hide outer scopes. Parents may form a circle.
- **Variables.** `self.add` means what `GiftCart.add` does, and so on along a chain such as
  `order.cart.add`. It guesses too if TYPE isn't found, may mean anything but a type, or may mean a
  type that neither has nor inherits the name.
- **Overrides.** Such a use may also mean what any descendant has or inherits under that name, and
  so may a name with no dot that's found in a type which isn't `dotted`. Those candidates are marked
  `override`. `Cart.__init__`, written on the type itself, has none, so list `super()` that way.
- **Implicit methods.** Each use that may mean a type, but for an `extends`, is followed by a use of
  each implicit method that the type has or inherits, marked `implicit`. A type that's an entry
  point reaches them too, with no row in either tree.

Override and implicit rows count like any others, and `*` unfolds them.

An `extends` is a use in the type's own code, but its name is looked up from the scope around the
type. TYPE is looked up from the variable's scope, and isn't a use. Both may have dots, and both
find inherited names wherever a use in that scope would, in whatever order the types are listed.
Neither has overrides, or looks through typed variables.

Some `extends` lines can't be settled without their own answers, as when `R` extends `R.X`, or `P`
extends `Q.X` and `Q` extends `P.X`. Those are looked up without the parents that they give. If one
would then mean other types, once every parent counts, it's not found and gives no parent.

NOTES.md has the finer rules.

## Limits

A listing says less than the code does. So these limits can hide a caller, give a wrong link that
looks sure, or put a live function on the unreached list:

- A wrong or missing parent, or a wrong TYPE, can hide a caller, and put a live method on the
  unreached list.
- Only methods are guessed, and only after a dot. A use with no candidate is not found, is nobody's
  caller and reaches nothing. So before you delete an unreached function, look for calls that the
  listing can't link, such as one through a variable that holds its module, or one from a parent
  that isn't listed.
- A listing can't say whether a call makes an object. So `Gift.create` is a use of `Gift` whenever
  `create` is inherited, which may keep a dead constructor off the unreached list. It isn't one if
  `Gift` defines or imports `create`, or lacks it. If such a factory makes a `Gift` without naming
  it, as by `cls()`, add a `use Gift` there, or the constructor may be listed as unreached.
- `import *` from a module that isn't listed hides nothing, so a use may link further out, and look
  surer than it is.
- A method hides its parent's overloads, so a call links only to the heir's, with no mark, and the
  parent's may be listed as unreached. Beside a call that may mean the parent's, add `use Base.put`.
- A type that's listed in two files, like a C# partial class, is two types, so a name in one part
  may link further out than the other part. Give each part an `extends` of the type's own name, and
  they inherit from each other.
- A name from an unlisted parent reaches no override. With no dot it's not found, and a descendant's
  method of that name may be listed as unreached. List the parent with that method, or list the call
  on a variable of the type, as in `this.interrupt`.
- A dotted name that a listed module lacks, such as `os.getcwd`, is not found. So it isn't among the
  callers of the external that `import getcwd from os` gives. Define or import the name in `os`.

These can show a link that isn't there:

- A guess goes by name alone. So it may show a caller that never calls, or keep a dead method off
  the unreached list.
- A module's files share their imports, unlike in Go. Two that import different things under one
  name make it ambiguous.

And these are limits of the display:

- Sources are read as UTF-8, and any other encoding may show as nonsense. Convert a copy of them,
  and give its folder.
- `*` may not go on below a repeat that was unfolded by hand. Press it again on the row that stayed
  folded.

### Time and memory

A listing of a million lines, such as one of Python's standard library, loads in 1 to 4 seconds and
takes 400 to 650 MB, even if 20,000 types override the same methods. One with 3,000 modules that all
reach each other by `import *` loads as quickly. A key is then answered at once, even in a minified
file with megabytes on a line. These things cost more:

- **A deep chain of parents.** Loading grows as the square of its length, if each type in it
  overrides a method or looks up a name through the rest. A chain of 3,000 types takes up to 4
  seconds.
- **`*` where there are many guesses or overrides.** Each row that it uncovers stays in memory. On
  code that calls all of Python's library, it makes 12 million rows and takes another 750 MB. Where
  thousands of overrides each make a call that may mean all the others, it makes a row for every
  pair, and can run out of memory. Unfold such rows one at a time.
- **`*` on a very long chain of calls** that another branch has unfolded already. That takes 15
  seconds for 100,000 calls.
- **Hiding in a huge tree.** `x` takes 0.2 seconds on 10 million rows, and under a function with a
  million hidden calls, each key can take as long.
- **Scrolling far along a long line.** Each key works out the columns up to the pane's right edge.

## What's proved, and what's tested

### Proved

The proofs begin with the listing as it was read, and end before the keys and the drawing. They don't
rule out a crash, or running out of memory.

Working out what a use may mean is proved only in part, by the first three rules. The rest take each
use's candidates as given. So a mistake in following an import, a dot or a parent, or in adding an
implicit use, could still lose a caller or put a live function on the unreached list.

- **Scopes.** A name that's written with no dots means every definition of it in the nearest visible
  scope that has one. Any other candidate is an override, and none is a guess. This is only tested,
  not proved, if that scope or a nearer one imports the name, has an `import *`, or has an `extends`
  and isn't `dotted`.
- **Parents.** The search through parents for a name always ends. It finds each ancestor that has
  the name, unless every route there passes another that has it, and it finds nothing else. Working
  out each type's parents and names, that this ends, and using what's found, is only tested.
- **Uses and guesses.** No use in the listing is lost. Any that's added is a leading part of a listed
  use, or an implicit use on its line. A use that guesses at a name has every method of that name as
  a candidate. Which uses are added, which guess, and at what name, is only tested.
- **Callers and callees.** A definition's callers are exactly the uses that may mean it. Its callees
  are exactly what the uses in its code may mean, and the names there that aren't found, leaving out
  uses that can only mean variables. Each is rightly recorded as found, an override or a guess.
- **Rows.** An unfolded row has a row under it for each of its callers or callees that isn't hidden.
  It has no others, but for the imports under the top row of the callers, which have nothing under
  them. Which imports those are, the rows' order, and that none shows twice, is only tested.
- **Hiding.** While the callees are hiding, they leave out every call to an external or to a name that
  isn't found. They never leave out the top row, or something that the listing defines. The other
  rows keep their order and what's unfolded, and with the hidden count they add up to the whole
  unfolded tree. Callers are never hidden. That `x`, and nothing else, switches the setting is only
  tested, and so is which row is selected afterward.
- **Unreached functions.** A function is listed exactly when no entry point leads to it. Reached code
  leads to all that its uses may mean, the definition around it, the types in it and the modules that
  it imports. An entry point also leads to the implicit methods that were found for it. Finding them
  is only tested.
- **Recursion.** A row counts as recursion exactly when its definition is already on its path from
  the top row, unless it's an import. Asking that one row to unfold does nothing, and any other that
  has rows to show unfolds when it's asked to. Unfolding always ends, even with `*`. Which rows `*`
  unfolds below its own, and that it leaves recursion folded, is only tested.
- **The trail.** A jump arrives on the line of the chosen definition, and records the place that you
  left, with its line and its unfolded rows. Going back, going forward or choosing a stop arrives at
  that stop as you left it, and changes or loses no other. Wherever you arrive, the callees take the
  setting for hiding, which can change only which of them show and which is selected.
- **Files.** No file is changed, and no program is run. A source is only opened by a path inside the
  source folder.

Checked at run time: a link in a source's path can't lead out of the source folder. Tests try links
to files and to folders.

### Only tested

- Reading the listing's scopes and lines, following imports, dots and typed variables, finding
  overrides and implicit methods, the names on each line and what Enter offers there, how far `*`
  unfolds, and each drawn row's line and marks. These are compared with a slow model on random
  programs.
- That whichever descendant a variable holds, the method that would run has that use among its
  callers, and is reached. A test tries the parents of random types in random orders.
- That the constructor which would run is reached, if its type is an entry point or is made by an
  inherited factory. That's tested in the same way.
- That a TYPE or an `extends` never means anything but what a use in its place does. A test compares
  them on random nested types.
- Mistakes in a listing, which source is shown, finding names, the keys, the colors, the borders'
  counts and the rest of the drawing. One test presses random keys, and checks that going back or
  forward shows the very screen that was left, or the same source if the setting for hiding differs.
