import ./model
import ./parser
import ./random_programs

// Returns the full names of each use's candidates, with a space between them.
fn links(text: Str) -> List<Text> {
  resolved = resolve(parser.parse(text))
  resolved.meanings.items.map(meaning => {
    resolved.candidates(meaning).map(id => resolved.listing.full_name(id)).join(" ")
  })
}

// Returns the lines of the definitions that each use may mean.
fn linked_lines(text: Str) -> List<List<Int>> {
  resolved = resolve(parser.parse(text))
  resolved.meanings.items.map(meaning => {
    resolved.candidates(meaning).map(id => Int(resolved.listing.definitions[id].location.line))
  })
}

test "the nearest scope hides the ones around it" {
  text = """
    module m m.c
      function f 1
      function outer 2
        function f 3
        scope
          variable f 5
          use f 6
        scope
          use f 8
      use f 9
    """
  expect linked_lines(text) == [[5], [3], [1]]
}

test "a use sees nothing in an inner scope, a neighbor or another module" {
  text = """
    module m m.c
      function a 1
        variable x 2
      function b 3
        use x 4
      use x 5
      use y 6
    module n n.c
      variable y 1
    """
  expect linked_lines(text) == [[], [], []]
}

test "every definition in the nearest scope is a candidate, even one after the use" {
  text = """
    module m m.c
      function f 1
      type T 2
        function f 3
        use f 4
        function f 5
    """
  expect linked_lines(text) == [[3, 5]]
}

const library = """

  module lib lib.py
    function f 1
      variable local 2
    type T 3
      function method 4
  """

test "an import brings in a name, under its alias if it has one" {
  text = """
    module m m.py
      import f from lib as g 1
      import T from lib 2
      use g 3
      use f 4
      use T 5
      use lib 6
    """
  expect links(text + library) == ["lib.f", "", "lib.T", ""]
}

test "dots look inside a module or a type, and nowhere else" {
  text = """
    module m m.py
      import lib as l 1
      use l.T.method 2
      use l.T.f 3
      use l.f.local 4
    """
  expect links(text + library) == ["lib.T.method", "", "lib.f", ""]
}

test "an import hides outer scopes only where it's written" {
  text = """
    module m m.py
      function f 1
      function g 2
        import * from lib 3
        use f 4
        use g 5
      use f 6
    """
  expect links(text + library) == ["lib.f", "m.g", "m.f"]
}

test "a scope's imports and definitions are all candidates, and each is one only once" {
  text = """
    module m m.py
      import * from other 1
      import * from lib 2
      import f from lib 3
      function f 4
      use f 5
    module other other.py
      function f 1
    """
  expect links(text + library) == ["m.f other.f lib.f"]
}

test "a module passes on what it imports, even in a circle" {
  text = """
    module a a.py
      import * from b 1
      use g 2
      use nothing 3
    module b b.py
      import * from a 1
      import f from lib as g 2
    """
  expect links(text + library) == ["lib.f", ""]
}

test "an import that leads out of the listing, or nowhere, still hides outer scopes" {
  text = """
    module m m.py
      function sqrt 1
      function gone 2
      function g 3
        import sqrt from math 4
        import gone from lib 5
        use sqrt 6
        use gone 7
    """
  expect links(text + library) == ["math.sqrt", "lib.gone"]
}

test "an external is one definition, however it's imported" {
  text = """
    module m m.py
      import math 1
      import sqrt from math 2
      import sqrt from math 3
      use math.sqrt 4
      use sqrt 5
    """
  resolved = resolve(parser.parse(text))
  expect links(text) == ["math.sqrt", "math.sqrt"]
  expect resolved.meanings.items[0] == resolved.meanings.items[1]
}

test "a module passes on a name that it imports from one that lacks it" {
  text = """
    module a a.py
      import gone from b 1
      use gone 2
    module b b.py
      import gone from lib 1
      use gone 2
    """
  expect links(text + library) == ["lib.gone", "lib.gone"]
}

test "a parent is looked up around its type, and through other parents" {
  text = """
    module m m.py
      type Base 1
        type Inner 2
      type Sub 3
        extends Base 3
        type Base 4
          extends Inner 4
          extends Sub.Inner 4
        use Inner 5
    """
  expect links(text) == ["m.Base", "m.Base.Inner", "m.Sub", "m.Base.Inner", "m.Base.Inner"]
}

test "a TYPE or an extends gets no overrides, and doesn't look through a typed variable" {
  text = """
    module m m.py
      type Base 1
        type Node 2
          function f 3
        type Leaf 4
          extends Node 4
          extends base.Node 4
        variable node of Node 5
        variable other of base.Node 6
      type Sub 7
        extends Base 7
        type Node 8
          function f 9
      variable base of Base 10
      use base.node.f 11
      use base.other.f 12
    """
  expect links(text) == [
    "m.Base.Node",
    "m.base",
    "",
    "m.Base",
    "m.base",
    "m.Base.node",
    "m.Base.Node.f",
    "m.base",
    "m.Base.other",
    "m.Base.Node.f m.Sub.Node.f",
  ]
}

test "an extends that needs its own answer is found, unless that would change it" {
  // Inner's parent is looked for among what Outer inherits from Inner. Leaf only waits for it.
  (member, expected) = each(("Other", "m.Base"), ("Base", ""))
  text = """
    module m m.py
      type Base 1
        type {member} 2
      type Outer 3
        extends Outer.Inner 3
        type Inner 4
          extends Base 4
        type Leaf 5
          extends Base 5
    """
  expect links(text) == ["m.Outer.Inner", expected, "m.Base"]
}

test "an extends that needs its own answer sees the parents that other lines give" {
  text = """
    module m m.py
      type Sub 1
        extends Sub.Mixin 1
        extends Base 1
        use f 2
      type Base 3
        type Mixin 4
          function f 5
    """
  expect links(text) == ["m.Sub", "m.Base.Mixin", "m.Base", "m.Base.Mixin.f"]
}

test "an extends names externals only by its final meaning, and in the listing's order" {
  // Until Sub has its parent, Twig's Node seems to be the module's, and Sub has no io.
  text = """
    module m m.py
      import Node from ext 1
      import os 2
      type Sub 3
        type Twig 4
          extends Node.Leaf 4
          extends io.File 5
          extends os.Path 6
        extends Base 7
      type Base 8
        import io 9
        type Node 10
    """
  listing = resolve(parser.parse(text)).listing
  externals = listing.definitions.filter(each => each.kind is :external)
  expect externals.map(each => "{each.name} {each.location.line}")
    == ["ext.Node 1", "os 2", "io 9", "io.File 5", "os.Path 6"]
}

test "what a type imports is inherited, and hides what its parents have" {
  text = """
    module m m.py
      type Base 1
        function f 2
      type Mid 3
        extends Base 3
        import {each("f", "*")} from lib 4
      type Leaf 5
        extends Mid 5
        use f 6
      use Leaf.f 7
    """
  expect links(text + library) == ["m.Base", "m.Mid", "lib.f", "m.Leaf", "lib.f"]
}

test "a dot looks inside a variable's TYPE, and guesses only if that doesn't settle it" {
  (type_name, expected) = each(
    ("lib.T", "lib.T.method"),
    ("Heir", "m.Other.method"),
    ("Box", "m.Other.method lib.T.method"),
    ("lib", "m.Other.method lib.T.method"),
    ("Missing", "m.Other.method lib.T.method"),
    ("Twin", "m.Other.method lib.T.method"),
  )
  text = """
    module m m.py
      import lib 1
      type Other 2
        function method 3
      type Heir 4
        extends Other 4
      type Twin 5
        extends Other 5
      function Twin 6
      type Box 7
        variable item of {type_name} 8
      variable box of Box 9
      use box.item.method 10
    """
  expect links(text + library) == ["m.Other", "m.Other", "m.box", "m.Box.item", expected]
}

test "README.md's ways round a partial type, an unlisted parent and a missing name work" {
  text = """
    module m m.cs
      import os 1
      import getcwd from os 1
      function save 1
      type Form 2
        extends Form 2
        use save 3
      type Base 4
        extends Thread 4
        variable this of Base 4
        use this.interrupt 5
      type Sub 6
        extends Base 6
        function interrupt 7
      use os.getcwd 8
      use getcwd 8
    module m n.cs
      type Form 1
        extends Form 1
        function save 2
    module os os.py
      import getcwd from posix 1
    """
  found = links(text)
  expect found[1] == "m.Form.save" and found[4] == "m.Sub.interrupt"
  expect found[6..8] == ["posix.getcwd", "posix.getcwd"]
}

test "an imported name means all that it does in the module that it's from" (seed: u32) {
  program = random_programs.random_imports(seed)
  resolved = resolve(parser.parse(program.text))
  var meant = Map<(Text, Text), Set<DefinitionId>>()
  for id: UseId, use in resolved.listing.uses {
    module = resolved.listing.full_name(resolved.listing.user(id))
    meant[(module, use.name)] = Set.of(resolved.candidates(resolved.meanings[id]))
  }

  for line in program.lines {
    for (module, name), there in meant {
      alias = match line.statement {
        :import_member(source, member, renamed) if source == module and member == name => renamed
        :import_all(source) if source == module => name
        else => continue
      }

      expect meant[(line.scope, alias)].has_all(there)
    }
  }
}

// Returns what's found for one more use, which is written after all of the others.
fn found_by(listing: Listing, name: Str, scope: ScopeId) -> List<DefinitionId> {
  use = Use { name, scope, location: listing.definitions[0].location }
  meanings = resolve(Listing { ..listing, uses: listing.uses + [use] }).meanings.items
  meanings[meanings.size - 1].found
}

test "a TYPE or an extends never means anything but what a use in its place does" (seed: u32) {
  listing = parser.parse(random_programs.random_nesting(seed).text)
  for id, type_name in listing.variable_types {
    Definition { name, scope: some(scope), .. } =
      listing.definitions[id] else panic("it has a scope")
    expect found_by(listing, "{name}.f", scope) == found_by(listing, "{type_name}.f", scope)
  }

  resolved = resolve(listing)
  for id: UseId, use in resolved.listing.uses {
    found = resolved.meanings[id].found
    if use.role is :extends(around) and not found.is_empty() {
      expect found == found_by(listing, use.name, around)
    }
  }
}

test "every use has the candidates that the model gives it" (seed: u32) {
  program = random_programs.each_program(seed)
  resolved = resolve(parser.parse(program.text))
  uses = program.uses()
  expect resolved.listing.uses.map(use => use.name) == uses.map(use => use.name)
  for at, use in uses {
    meaning = resolved.meanings.items[at]
    expect in_model(resolved, program, resolved.candidates(meaning)) == use.candidates
    for id in resolved.candidates(meaning) {
      expect resolved.basis(meaning, id).name == use.basis(in_model(resolved, program, [id])[0])
    }

    expect (meaning.overrides is none) == use.overrides.is_empty()
    expect resolved.candidate_count(meaning) == use.candidates.size
    expect (meaning.guessed_name is none) == use.guesses.is_empty()
  }
}

fn in_model(resolved: Resolved, program: model.Program, ids: [DefinitionId]) -> List<Text> {
  ids.map(id => program.meaning(Int(id), resolved.listing.definitions[id].name)).sorted()
}
