// Random programs, and a slow model of what README.md says their names mean. It calls nothing of
// the explorer's. A scope is a path such as a/4/7: a module, and then the lines that open scopes.
import random

pub type Statement =
  | define(kind: Text, name: Text)
  | entry
  | use(name: Text)
  | import_module(module: Text, alias: Text)
  | import_member(module: Text, name: Text, alias: Text)
  | import_all(module: Text)

pub data Line { number: Int, scope: Text, statement: Statement }
pub data Program { text: Text = "", modules: Set<Text> = Set(), lines: List<Line> = [] }

// With so few names, they often hide each other and collide. Module z is never in the listing.
const names = ["f", "g", "h"]
const modules = ["a", "b", "c", "z"]

pub fn random_program(seed: u32) -> Program {
  var rng = random.new(seed), program = Program {}, path = List<Text>()
  for number in 1..=rng.below(70) {
    if path.is_empty() or rng.below(12) == 0 {
      module = modules[rng.below(3)]
      program.text.add("module {module} {module}.src\n")
      program.modules.add(module)
      path = [module]
    }

    while path.size > 1 and rng.below(4) == 0 { _ = path.pop() }

    indent = "  ".repeat(path.size)
    if rng.below(12) == 0 {
      program.text.add("{indent}scope\n")
      path.push("{number}")
      continue
    }

    statement = random_statement(edit rng)
    program.text.add("{indent}{written(statement, number)}\n")
    program.lines.push(Line { number, scope: path.join("/"), statement })
    if statement is :define(kind, _) and kind != "variable" { path.push("{number}") }
  }

  program
}

fn random_statement(edit rng: random.Rng) -> Statement {
  (name, other, module) = (names[rng.below(3)], names[rng.below(3)], modules[rng.below(4)])
  match rng.below(20) {
    0..=4 => :define("function", name)
    5 => :define("type", name)
    6 => :define("variable", name)
    7 => :entry
    8 => :import_module(module, name)
    9 | 10 => :import_member(module, name, other)
    11 => :import_all(module)
    12 | 13 => :use("{name}.{other}")
    else => :use(name)
  }
}

fn written(statement: Statement, number: Int) -> Text {
  match statement {
    :define(kind, name) => "{kind} {name} {number}"
    :entry => "entry"
    :use(name) => "use {name} {number}"
    :import_module(module, alias) => "import {module} as {alias} {number}"
    :import_member(module, name, alias) => "import {name} from {module} as {alias} {number}"
    :import_all(module) => "import * from {module} {number}"
  }
}

// A meaning is the path of the scope that a definition opens, or would open, or else ?NAME for an
// external. Each pair says that a name, written as "SCOPE NAME", has that meaning.
type Facts = Set<(Text, Text)>

fn meanings(facts: Facts, scope: Str, name: Str) -> List<Text> {
  facts.keys().filter(fact => fact.0 == "{scope} {name}").map(fact => fact.1)
}

// Applies every line again and again, until nothing more is learned.
fn Program.facts(self, dead_imports: [Int]) -> Facts {
  var facts: Facts = Set()
  loop {
    known = facts.size
    for line in @lines {
      for (name, meaning) in @bindings(line, facts, dead_imports.has(line.number)) {
        facts.add(("{line.scope} {name}", meaning))
      }
    }

    if facts.size == known { return facts }
  }
}

fn Program.bindings(self, line: Line, facts: Facts, is_dead: Bool) -> List<(Text, Text)> {
  match line.statement {
    :define(_, name) => [(name, "{line.scope}/{line.number}")]
    :import_module(module, alias) if @modules.has(module) => [(alias, module)]
    :import_module(module, alias) => [(alias, "?{module}")]
    :import_member(module, name, alias) if is_dead or not @modules.has(module) => [
      (alias, "?{module}.{name}"),
    ]
    :import_member(module, name, alias) => meanings(facts, module, name).map(each => (alias, each))
    :import_all(module) =>
      names.flat_map(name => meanings(facts, module, name).map(each => (Text(name), each)))
    :entry | :use(_) => []
  }
}

pub fn Program.kind(self, meaning: Str) -> Text {
  for line in @lines {
    if line.statement is :define(kind, _) and meaning == "{line.scope}/{line.number}" {
      return kind
    }
  }

  if @modules.has(meaning) { "module" } else { "" }
}

pub data Meant { line: Line, candidates: List<Text> }

// Returns each use with its sorted candidates.
pub fn Program.uses(self) -> List<Meant> {
  first_facts = @facts([])
  dead = @lines.filter(line => {
    line.statement is :import_member(module, name, _)
      and meanings(first_facts, module, name).is_empty()
  })

  facts = @facts(dead.map(line => line.number))
  @lines.filter_map(line => {
    :use(name) = line.statement else return none
    Meant { line, candidates: Set.of(@candidates(facts, line.scope, name)).keys().sorted() }
  })
}

fn Program.candidates(self, facts: Facts, scope: Str, name: Str) -> List<Text> {
  if name.cut_last('.') is (front, some(last)) {
    return @candidates(facts, scope, front).flat_map(owner => {
      if owner.starts_with("?") { return List.filled(1, "{owner}.{last}") }
      if @kind(owner) is "module" | "type" { meanings(facts, owner, last) } else { [] }
    })
  }

  here = meanings(facts, scope, name)
  (outer, inner) = scope.cut_last('/')
  if here.is_empty() and inner is not none { @candidates(facts, outer, name) } else { here }
}

// Returns the part of a meaning that the explorer shows too: a line, a module or an external.
pub fn label(meaning: Str) -> Text { meaning.cut_last('/').1 else meaning }

// Returns the definition whose code a scope is part of.
fn Program.owner(self, scope: Str) -> Text {
  if @kind(scope).is_empty() { @owner(scope.cut_last('/').0) } else { scope }
}

pub fn Program.unreached_lines(self) -> List<Int> {
  var reached = Set<Text>(), known = -1
  uses = @uses()
  while reached.size > known {
    known = reached.size
    for use in uses {
      if reached.has(@owner(use.line.scope)) { reached.extend(use.candidates) }
    }

    for line in @lines {
      owner = @owner(line.scope)
      match line.statement {
        :entry => reached.add(owner)
        :define(kind, _) => {
          defined = "{line.scope}/{line.number}"
          if reached.has(defined) { reached.add(owner) }
          if kind == "type" and reached.has(owner) { reached.add(defined) }
        }
        :import_module(module, _)
          | :import_member(module, _, _)
          | :import_all(module) => if reached.has(owner) { reached.add(module) }
        :use(_) => {}
      }
    }
  }

  unreached = @lines.filter(line => {
    line.statement is :define("function", _) and not reached.has("{line.scope}/{line.number}")
  })

  unreached.map(line => line.number)
}
