# Reviews

## 2027-01-07, at 169dabb

Two bugs, both small: one of speed and one of order. I found no panic, and no wrong link, lost caller
or wrong line on the trail, beyond the gaps that are listed for the owner below.

I ran the built program in a terminal, and tried:
- The ticket's six cases, and `x` together with `*`, folding, `b`, `f` and the trail's list.
- A million-line listing of Python's standard library, with and without `dotted`. It loads in 1.5
  seconds, and no key took over 0.3 seconds, even on trees of 400,000 rows.
- 500 random listings with 400 random keys each, on resized screens from 1 by 1 up, with wide,
  invisible and control characters in names, paths and sources, and line numbers up to 2^56.
- Odd paths, links inside and out of the folder, an empty listing, a piped one, a source that's
  replaced during the run, and tabs and wide text scrolled sideways.
- Large shapes: 100,000 modules, webs of `import *`, many overloads and many overrides.

### Bugs

**1. While a minified file shows, every key takes seconds.** This writes a bundle of 2.7 MB on one
line, and its listing:

    names = ["n" * (1 + i % 30) + str(i) if i < 400 else f"f{i}" for i in range(40000)]
    pairs = list(zip(names, names[1:] + names[:1]))
    body = "(a,b){return a.x>b[0]?%s(a,b+1):{k:a,v:[b,1,2]}}"
    open("min.js", "w").write("".join(f"function {f}" + body % g for f, g in pairs) + "\n")
    open("min.xref", "w").write(
        "module m min.js\n" + "".join(f" function {f} 1\n  use {g} 1\n" for f, g in pairs))

Run `tmp/main min.xref`, type `f5000`, and press Enter and `e`. Then press `j` and `k` ten times each.
- **Right:** the selection moves at once, as it does in any other file. The tree has two rows, only
  about 60 characters of the line show, and a project may well have a vendored bundle.
- **Seen:** it takes about a minute to catch up, at 2.8 seconds a key. With 10,000 functions (660 KB),
  it's 0.5 seconds a key. A 4.75 MB line is slow too with only 26 names listed on it: 11 seconds to
  open a name and press two keys. README.md gives no such limit.

**2. With a dot in what's typed, Find doesn't put starts before other parts.**

    module minicart m.src
      function add 1
    module cart m.src
      function add_all 2

Type `cart.ad`.
- **Right:** `cart.add_all` is first. NOTES.md says "Whole names come first, then starts, then other
  parts", and with a dot the whole path counts.
- **Seen:** `minicart.add` is first, so Enter opens that. In Python's standard library, `re.comp` puts
  `asyncore.compact_traceback` first, and `re.compile` 51st.

### For the owner to decide

The first five put live code on the unreached list, or give a wrong link that looks sure. Nothing on
the screen warns of them.

1. **Should a TYPE or an `extends` see an inherited type?** README.md says that neither does, but that
   breaks rules 1, 4 and 9 of NOTES.md on a listing that's correct, as this one is for Java:

       module m m.src
         type Node 1
           function visit 2
         type Base 3
           type Node 4
             function visit 5
         type Sub 6
           extends Base 6
           function go 7
             entry
             variable n of Node 8
             use n.visit 9

   Line 9 links, with no mark, to the hidden `visit` on line 2, and the one on line 5 is unreached.
   `use Node.visit` in the same place gets line 5. A type inside `Sub` that extends `Node` also gets
   the hidden one.
2. **Should a type that's an entry point reach its implicit methods?** It doesn't. With `entry` directly
   in `type App`, its implicit `init` is unreached, and so is what only that calls. No page says so.
3. **Should the unreached list warn of what it can miss?** It has `do_GET` of a used type that extends
   the external `http.Handler`, and `lib.save` when that's called as `backend.save` on a variable. If
   a used type overrides an implicit `init` without saying `implicit`, it has both of them. Only
   README.md and NOTES.md warn of these.
4. **`import *` from an unlisted module** in a function leaves `sqrt` linked to the outer module's, with
   no mark. This was settled as a limit.
5. **Should a source that has changed be noticed?** After two lines are added at its top, a caller's row
   shows a comment as its call. Only a file that's too short gets a warning.
6. **Should `*` stop at some number of rows?** With 5,000 types whose `toString` calls `toString` on a
   field of their common parent, one `*` makes 25 million rows and takes 2 GB. That grows as the
   square, so 20,000 types would need about 30 GB, which I didn't run. The trail would be lost with it.
7. **Do many modules with the same names have to load quickly?** README.md gives 1 to 4 seconds for 3,000
   modules that reach each other by `import *`. If each defines and uses the same 20 names, it's 36
   seconds and 6 GB. It's 35 seconds where 3,000 modules `import *` from one that does so from 3,000
   more, and all import and use the same 30 libraries. 1,000 overloads of one name with 100,000 uses
   take 4 seconds and 3.5 GB. I made these up, and don't know of a real project like the first two.
8. **Should `x` hide an ambiguous use whose candidates are all externals?** It does, as NOTES.md asks
   about, and counts them. On a 50-column screen, large counts cut `1500 hidden` to `1500 …`.
9. **Should a listing be read from a pipe?** `tmp/main <(script) src` works. `script | tmp/main /dev/stdin src`
   stops with "can't use the terminal: the path or the operation is invalid".

## 2027-01-07, second review, at 0e1af3c

One very small bug, in `*`. I found no panic, and no link that breaks README.md's rules. The code is
the same as in the review above, so its bugs and questions still stand. I looked where it didn't:
- 40,000 random listings that mix imports, parents, typed variables and implicit methods, against a
  model that I wrote in Python. Every use had the same candidates and marks, and so did the added
  ones. This ran on a copy with a `main` that prints them, and didn't tell externals apart.
- A 3-million-line listing of Go's library and compiler. It loads in 2.6 seconds and 840 MB, and none
  of the keys that I tried took over 0.2 seconds.
- The terminal: Ctrl-Z with a resize, Ctrl-C, signals, a hangup, pasting, editing in Find, NO_COLOR,
  redirected output, and a session of over 20,000 keys.
- Ways to name the listing and the folder, odd file names, line endings and encodings, Unicode spaces
  as indentation, and Greek, Turkish, German and Korean names in Find.
- Listings that are right for Java, C# or Python, but that the rules misread. Those are below.

### Bugs

**1. `*` doesn't go on below an unfolded guess that's under a repeat.**

    module m m.src
      function main 1
        use f 2
        use f 3
      function f 4
        use x.g 5
      type T 6
        function g 7
          use h 8
      function h 9
        use len 10

Open `main`, and press `e`, `j`, `j`, `l`, `j` and `l`, which unfolds the second `f` and the guess `g`
under it. Then press `g` and `*`.
- **Right:** `h` unfolds, and shows `len`. It's below the top row, it isn't a guess, and it has no other
  row. NOTES.md says that `*` "goes on below one that's unfolded already".
- **Seen:** `h` stays folded, and `len` shows nowhere.

### For the owner to decide

The first four follow the written rules, but put live code on the unreached list with no warning.
README.md's limits cover only the fourth, as a missing parent.

1. **Should an overload hide its parent's?** In Java, Sub's `put(String)` doesn't hide Base's `put(int)`.
   Here line 7 links only to Sub's, with no mark, and Base's has no caller and is unreached. If the
   call is `s.put(1)`, that breaks rule 9 of NOTES.md. A listing can't say that the two differ.

       module m m.src
         type Base 1
           function put 2
         type Sub 3
           extends Base 3
           function put 4
         function main 5
           entry
           variable s of Sub 6
           use s.put 7

2. **Should `Gift.create` be a use of `Gift`?** Say that `create` is inherited from `Cart`, and makes the
   object by `cls()`, as a Python factory does. `Gift` shows no callers, and its implicit `init` is
   unreached, even if `create` lists `variable cls of Cart`, `use cls` and `use Cart`.
3. **Should a type go on in another file, as a module can?** A C# partial class has to be listed once
   for each file, and those are separate types. Here line 4 links, with no mark, to the `save` on line
   1, which the class hides. The one that runs is unreached.

       module m m.src
         function save 1
         type Form 2
           function click 3
             entry
             use save 4
       module m n.src
         type Form 1
           function save 2

4. **Should a name with no dot reach an override of an unlisted parent's method?** `Base` extends the
   external `Thread`, its entry point calls `interrupt`, and `Sub` extends `Base` and overrides that.
   The use is not found, so `x` hides it, and Sub's `interrupt` is unreached.
5. **Should `os.getcwd` mean the same external as `import getcwd from os`?** If `os` is listed but doesn't
   have the name, as when it takes `*` from an unlisted `posix`, only the import gives an external.
   The dotted use is not found, so the external's callers leave it out, and look complete.
6. **Should Find match all of an external's name?** With `import perf_counter from time`, the row reads
   `time.perf_counter`, but typing `time` gives "No name matches." `perf` and `time.` find it.
7. **Are sources always UTF-8?** A UTF-16 one, even with its byte order mark, shows as `��d?e?f? ?a???`,
   and nothing says why. One whose lines end in a lone CR is one line, and is called out of date.
8. **Should `j` and `G` scroll the help page?** It doesn't fit on 80 by 24, and it lists them as keys that
   move, but there they do nothing. ↓ and End work.
