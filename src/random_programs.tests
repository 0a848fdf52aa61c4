// Four kinds of random program, for the tests that compare the explorer with the model.
import random
import ./model { Program, Statement }

// With so few names, they often hide each other and collide. Module z is never in the listing.
const names = ["f", "g", "h"]
pub const modules = ["a", "b", "c", "z"]

pub fn random_program(seed: u32) -> Program {
  var rng = random.new(seed), program = Program {}, path = List<Text>(), number = 1
  for _ in 0..rng.below(90) {
    // A module that's named again goes on in either of its two files, and starts from the top.
    if path.is_empty() or rng.below(12) == 0 {
      module = modules[rng.below(3)]
      (path, number) = ([module], 1)
      program.start_module(module, "{module}{rng.below(2)}.src")
    }

    while path.size > 1 and rng.below(4) == 0 { _ = path.pop() }

    scope = path.join("/")
    if rng.below(12) == 0 {
      path.push("{program.add(scope, :scope, number: number).id}")
      continue
    }

    if rng.below(3) > 0 { number += 1 }
    is_dotted = program.kind(scope) == "type" and rng.below(3) == 0
    statement = if is_dotted { Statement.dotted } else { random_statement(edit rng) }
    line = program.add(scope, statement, number: number)
    if statement is :define("type" | "function", _) { path.push("{line.id}") }
  }

  program
}

// Returns a program that's mostly imports, so that they make chains and circles. Each of its
// modules uses every name.
pub fn random_imports(seed: u32) -> Program {
  var rng = random.new(seed), program = Program {}
  listed = ["a", "b", "c", "d", "e", "i"].first_items(1 + rng.below(6))
  for module in listed {
    program.start_module(module, "{module}.src")
    statements = List.filled_by(rng.below(5), _ => {
      (name, source) = (names[rng.below(2)], listed.get(rng.below(listed.size + 1)) else "z")
      match rng.below(8) {
        0 => Statement.define("function", name)
        1..=3 => :import_all(source)
        4..=6 => :import_member(source, name, name)
        else => :import_member(source, name, names[rng.below(3)])
      }
    })

    for statement in statements + names.map(name => Statement.use(name)) {
      _ = program.add(module, statement, number: program.lines.size + 1)
    }
  }

  program
}

const type_names = ["A", "B", "C", "D", "E"]

// Returns a program that's mostly types, which extend each other in chains, diamonds and circles.
pub fn random_types(seed: u32) -> Program {
  var rng = random.new(seed), program = Program {}
  for (module, other, types) in [("a", "b", type_names[..2]), ("b", "a", type_names[2..])] {
    program.start_module(module, "{module}.src")
    grow(edit program, edit rng, module, :import_all(other))
    grow(edit program, edit rng, module, :import_module(other, other))
    for name in types {
      grow(edit program, edit rng, module, :define("type", name))
      if rng.below(2) == 0 {
        grow(edit program, edit rng, module, random_member(program, edit rng, module))
      }
    }
  }

  program
}

// Adds a line, and some random ones inside it if it opens a scope.
fn grow(edit program: Program, edit rng: random.Rng, scope: Str, statement: Statement) {
  has_type = statement is :define("variable", _) and rng.below(6) > 0
  line = program.add(scope, statement, if has_type { random_type_name(edit rng) } else { none })
  depth = scope.count("/") + 1
  if statement is not :define("type" | "function", _) or depth > 3 { return }

  for _ in 0..rng.below(if depth == 1 { 8 } else { 4 }) {
    grow(edit program, edit rng, line.defined(), random_member(program, edit rng, line.defined()))
  }
}

fn random_member(program: Program, edit rng: random.Rng, scope: Str) -> Statement {
  (name, is_in_type) = (names[rng.below(3)], program.kind(scope) == "type")
  is_in_method = program.kind(scope) == "function" and program.kind(scope.cut_last('/').0) == "type"
  match rng.below(24) {
    0..=4 if is_in_method => :implicit
    5 if is_in_method => :entry
    0..=6 if is_in_type => :extends(random_type_name(edit rng))
    7..=12 if is_in_type => :define("function", name)
    13..=16 => :define("variable", name)
    17 => :define("type", name)
    18 | 19 => random_statement(edit rng)
    20 | 21 if is_in_type => :dotted
    22 if is_in_type => :entry
    else => {
      first = if rng.below(4) == 0 { random_type_name(edit rng) } else { Text(name) }
      :use(first + List.filled_by(rng.below(3), _ => ".{names[rng.below(3)]}").join(""))
    }
  }
}

// It usually means one type, but may mean several things of any kind, or nothing.
fn random_type_name(edit rng: random.Rng) -> Text {
  (outer, inner) = (type_names[rng.below(5)], names[rng.below(3)])
  match rng.below(12) {
    0 => inner
    1 => "{outer}.{inner}"
    2 => "{modules[rng.below(2)]}.{outer}"
    3 => "{names[rng.below(3)]}.{inner}"
    else => outer
  }
}

// Returns a program of nested types with few names, so that a TYPE or an `extends` often names one
// that's inherited, or needs its own answer. No TYPE or `extends` names a variable.
pub fn random_nesting(seed: u32) -> Program {
  var rng = random.new(seed), program = Program {}
  program.start_module("a", "a.src")
  for name in type_names[..3] { nest(edit program, edit rng, "a", name) }
  program
}

fn nest(edit program: Program, edit rng: random.Rng, scope: Str, name: Str) {
  body = program.add(scope, :define("type", name)).defined()
  if rng.below(6) == 0 { _ = program.add(body, :dotted) }
  if rng.below(12) == 0 {
    _ = program.add(body, :import_member("a", type_names[rng.below(3)], "B"))
  }

  for _ in 0..(1 + rng.below(4)) / 2 { _ = program.add(body, :extends(random_path(edit rng))) }
  if rng.below(2) == 0 { _ = program.add(body, :define("function", "f")) }
  if rng.below(3) == 0 {
    variable = "v{program.lines.size}"
    _ = program.add(body, :define("variable", variable), random_path(edit rng))
    _ = program.add(body, :use("{variable}.f"))
  }

  for _ in 0..rng.below(3 - scope.count("/")) {
    nest(edit program, edit rng, body, type_names[rng.below(3)])
  }
}

fn random_path(edit rng: random.Rng) -> Text {
  List.filled_by([1, 1, 1, 2, 2, 3][rng.below(6)], _ => type_names[rng.below(3)]).join(".")
}

// The test that calls this runs once for each kind of random program.
pub fn each_program(seed: u32) -> Program {
  match each(0..4) {
    0 => random_program(seed)
    1 => random_imports(seed)
    2 => random_types(seed)
    else => random_nesting(seed)
  }
}

fn random_statement(edit rng: random.Rng) -> Statement {
  (name, other, module) = (names[rng.below(3)], names[rng.below(3)], modules[rng.below(4)])
  first = if rng.below(3) == 0 { module } else { names[rng.below(3)] }
  match rng.below(26) {
    0..=4 => :define("function", name)
    5 | 6 => :define("type", name)
    7 => :define("variable", name)
    8 => :entry
    9 => :import_module(module, name)
    10 | 11 => :import_module(module, module)
    12 | 13 => :import_member(module, name, other)
    14 => :import_all(module)
    15 | 16 => :use("{first}.{name}")
    17 | 18 => :use("{first}.{name}.{other}")
    19 => :use(first)
    else => :use(name)
  }
}
