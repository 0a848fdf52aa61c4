// A program's lines, and a slow model of what README.md says their names mean. It calls nothing of
// the explorer's. A scope is a path such as a/4/7: a module, and then the ids of the lines that
// open scopes.

pub type Statement =
  | define(kind: Text, name: Text)
  | scope
  | entry
  | dotted
  | implicit
  | use(name: Text)
  | extends(name: Text)
  | import_module(module: Text, alias: Text)
  | import_member(module: Text, name: Text, alias: Text)
  | import_all(module: Text)

// A line of the listing. Several may have the same `location`, which is written as FILE:LINE.
pub data Line {
  id: Int,
  location: Text,
  scope: Text,
  statement: Statement,
  type_name: Text? = none,  // A variable may have one.
}

pub data Program {
  text: Text = "",
  file: Text = "",  // The one that new lines are in.
  modules: Set<Text> = Set(),
  lines: List<Line> = [],
  definitions: List<Text> = [],  // The meaning of each module and definition, in the order written.
}

pub fn Program.start_module(edit self, name: Str, file: Str) {
  @text.add("module {name} {file}\n")
  @file = file
  @modules.add(name)
  @definitions.push_unique(name)
}

// Adds a line, and returns it. Unless it's given a number, it often shares one with a neighbor.
pub fn Program.add(
  edit self,
  scope: Str,
  statement: Statement,
  type_name: Text? = none,
  number: Int? = none,
) -> Line {
  id = @lines.size + 1
  at = number else (1 + id * 2 / 3)
  line = Line { id, location: "{@file}:{at}", scope, statement, type_name }
  text = if statement is :define(_, name) and type_name is some(held) {
    "variable {name} of {held} {at}"
  } else {
    written(statement, at)
  }

  @text.add("{"  ".repeat(scope.count("/") + 1)}{text}\n")
  @lines.push(line)
  if statement is :define(_, _) { @definitions.push(line.defined()) }
  line
}

fn written(statement: Statement, number: Int) -> Text {
  match statement {
    :define(kind, name) => "{kind} {name} {number}"
    :scope => "scope"
    :entry => "entry"
    :dotted => "dotted"
    :implicit => "implicit"
    :use(name) => "use {name} {number}"
    :extends(name) => "extends {name} {number}"
    :import_module(module, alias) => "import {module}{renaming(module, alias)} {number}"
    :import_member(module, name, alias) =>
      "import {name} from {module}{renaming(name, alias)} {number}"
    :import_all(module) => "import * from {module} {number}"
  }
}

fn renaming(name: Str, alias: Str) -> Text {
  if alias == name { "" } else { " as {alias}" }
}

// Returns the meaning of what a line defines.
pub fn Line.defined(self) -> Text { "{@scope}/{@id}" }

// Returns the scope that a line's name is looked up from.
fn Line.start(self) -> Str {
  if @statement is :extends(_) { @scope.cut_last('/').0 } else { @scope }
}

// A meaning is the path of the scope that a definition opens, or would open, or else ?NAME for an
// external. Each pair says that a name, written as "SCOPE NAME", has that meaning.
type Facts = Set<(Text, Text)>

fn meanings(facts: Facts, scope: Str, name: Str) -> List<Text> {
  facts.keys().filter(fact => fact.0 == "{scope} {name}").map(fact => fact.1)
}

fn Line.is_dead(self, facts: Facts) -> Bool {
  @statement is :import_member(module, name, _) and meanings(facts, module, name).is_empty()
}

// Returns the imports that name an external, though their module may be listed. An import that
// gives nothing is one, unless it could get the name from another without passing it back.
fn Program.external_imports(self) -> List<Int> {
  var externals = List<Int>()
  loop {
    facts = @facts(externals)
    dead = @lines.filter(line => line.is_dead(facts) and not externals.has(line.id))
    facts_with = Map.of(dead, line => (line.id, @facts(externals + [line.id])))
    first = dead.first_where(line => {
      dead.all(
        other => line.is_dead(facts_with[other.id]) or not other.is_dead(facts_with[line.id])
      )
    })

    externals.push(first?.id else return externals)
  }
}

// Applies every line again and again, until nothing more is learned.
fn Program.facts(self, external_imports: [Int]) -> Facts {
  var facts: Facts = Set()
  loop {
    known = facts.size
    for line in @lines {
      for (name, meaning) in @bindings(line, facts, external_imports.has(line.id)) {
        facts.add(("{line.scope} {name}", meaning))
      }
    }

    if facts.size == known { return facts }
  }
}

fn Program.bindings(self, line: Line, facts: Facts, is_external: Bool) -> List<(Text, Text)> {
  match line.statement {
    :define(_, name) => [(name, line.defined())]
    :import_module(module, alias) if @modules.has(module) => [(alias, module)]
    :import_module(module, alias) => [(alias, "?{module}")]
    :import_member(module, name, alias) if is_external or not @modules.has(module) => [
      (alias, "?{module}.{name}"),
    ]
    :import_member(module, name, alias) => meanings(facts, module, name).map(each => (alias, each))
    :import_all(module) => facts.keys()
      .filter_map(((key, meaning)) => { (Text(try key.strip_prefix("{module} ")), meaning) })
    :scope | :entry | :dotted | :implicit | :use(_) | :extends(_) => []
  }
}

pub fn Program.kind(self, meaning: Str) -> Text {
  for line in @lines {
    if line.statement is :define(kind, _) and meaning == line.defined() { return kind }
  }

  if @modules.has(meaning) { "module" } else { "" }
}

// A name on a line, its sorted candidates, and those of them that are overrides or guesses.
pub data Meant {
  line: Line,
  name: Text,
  candidates: List<Text>,
  overrides: List<Text> = [],
  guesses: List<Text> = [],
  is_implicit: Bool = false,
}

pub fn Meant.basis(self, candidate: Str) -> Text {
  if @guesses.has(candidate) {
    "guess"
  } else if @overrides.has(candidate) {
    "override"
  } else {
    "found"
  }
}

// What names are resolved with. Each of `parents` is a type and one of its parents, and `types`
// has all that each variable's TYPE may mean. `given_up` has each `extends` that isn't found
// because its own answer would change it.
pub data World {
  facts: Facts,
  parents: List<(Text, Text)> = [],
  types: Map<Text, List<Text>> = Map(),
  given_up: List<Line> = [],
  has_overrides: Bool = false,
}

// Returns what a TYPE or an `extends` is resolved with: parents, but no typed variables or
// overrides.
pub fn Program.type_world(self) -> World {
  var start = World { facts: @facts(@external_imports()) }
  loop {
    var world = copy start, answers = Map<Line, Set<Text>>()
    var open = @lines.filter(line => line.statement is :extends(_) and not world.given_up.has(line))
    while not open.is_empty() {
      // A line is ready if it needs no other, or only those that need it in turn.
      needs = @needs(world, open)
      ready = open.filter(line => needs[line].keys().all(other => needs[other].has(line)))
      for line in ready { answers[line] = @parents_from(world, line) }
      for line in ready {
        for parent in answers[line] { world.parents.push((line.scope, parent)) }
      }

      open.retain(line => not ready.has(line))
    }

    changed = answers.keys().filter(line => @parents_from(world, line) != answers[line])
    if changed.is_empty() { return world }
    start.given_up.extend(changed)
  }
}

pub fn Program.parents_from(self, world: World, line: Line) -> Set<Text> {
  :extends(name) = line.statement else panic("it's an extends")
  found = @found(world, line.start(), name, with_overrides: false)
  Set.of(found.filter(meaning => @kind(meaning) == "type"))
}

// Returns the open lines whose answers each of them needs, directly or through others.
pub fn Program.needs(self, world: World, open: [Line]) -> Map<Line, Set<Line>> {
  var needs = Map.of(open, line => {
    :extends(name) = line.statement else panic("it's an extends")
    asked = @asked_for_parents(world, line.start(), name)
    (line, Set.of(open.filter(other => asked.has(other.scope))))
  })

  for middle in open {
    for line in open {
      if needs[line].has(middle) { needs[line] = needs[line].union(needs[middle]) }
    }
  }

  needs
}

// Returns the scopes whose parents matter in looking up a name.
fn Program.asked_for_parents(self, world: World, scope: Str, name: Str) -> List<Text> {
  if name.cut_last('.') is (front, some(last)) {
    owners = @found(world, scope, front, with_overrides: false)
    return @asked_for_parents(world, scope, front)
      + owners.flat_map(owner => world.lacking(owner, last))
  }

  var asked = List<Text>()
  path = scope.split('/').list()
  for depth in reverse 1..=path.size {
    around = path[..depth].join("/")
    if not @is_dotted(around) {
      asked.extend(world.lacking(around, name))
      if not world.members(around, name).is_empty() { break }
    } else if around == scope and not meanings(world.facts, around, name).is_empty() {
      break
    }
  }

  asked
}

// Returns a scope and its ancestors, as far as those that have a name.
fn World.lacking(self, scope: Str, name: Str, route: [Text] = []) -> List<Text> {
  if not meanings(@facts, scope, name).is_empty() or route.has(scope) { return [] }

  List.filled(1, Text(scope)) + @parents
    .filter(pair => pair.0 == scope)
    .flat_map(pair => @lacking(pair.1, name, route + [pair.0]))
}

// Returns what a use is resolved with.
fn Program.use_world(self, type_world: World) -> World {
  var world = World { ..type_world, has_overrides: true }
  for line in @lines {
    if line.type_name is some(name) {
      world.types[line.defined()] = @meant(type_world, line, name).candidates
    }
  }

  world
}

// Returns what a scope has or inherits, by every route that doesn't come back on itself.
fn World.members(self, scope: Str, name: Str, route: [Text] = []) -> List<Text> {
  own = meanings(@facts, scope, name)
  if not own.is_empty() or route.has(scope) { return own }

  @parents
    .filter(pair => pair.0 == scope)
    .flat_map(pair => @members(pair.1, name, route + [pair.0]))
}

fn World.on_object(self, scope: Str, name: Str, with_overrides: Bool) -> List<Text> {
  if not with_overrides { return @members(scope, name) }

  var family = Set.of([Text(scope)]), known = 0
  while family.size > known {
    known = family.size
    for (child, parent) in @parents {
      if family.has(parent) { family.add(child) }
    }
  }

  family.keys().flat_map(each => @members(each, name))
}

// Returns each definition, import and use, with the leading parts and implicit uses that they add.
pub fn Program.names(self) -> List<Meant> {
  type_world = @type_world()
  world = @use_world(type_world)
  @lines.flat_map(line => match line.statement {
    :scope | :entry | :dotted | :implicit => List<Meant>()
    :define(_, name) => [Meant { line, name, candidates: [line.defined()] }]
    :import_all(name) if @modules.has(name) => [Meant { line, name, candidates: [name] }]
    :import_all(name) => [Meant { line, name, candidates: ["?{name}"] }]
    :import_module(_, name) | :import_member(_, _, name) => [@meant(type_world, line, name)]
    :extends(name) => @leading_uses(type_world, line, name) + [@meant(type_world, line, name)]
    :use(name) => (@leading_uses(world, line, name) + [@meant(world, line, name)]).flat_map(
      use => List.filled(1, use) + @implicit_uses(world, use)
    )
  })
}

fn Program.implicit_uses(self, world: World, use: Meant) -> List<Meant> {
  types = use.candidates.filter(meaning => @kind(meaning) == "type")
  @lines.filter_map(line => {
    :define("function", name) = line.statement else return none
    method = line.defined()
    is_called = types.any(each => world.members(each, name).has(method))
      and @lines.any(each => each.statement is :implicit and each.scope == method)
    if is_called {
      Meant { line: use.line, name, candidates: [method], is_implicit: true }
    } else {
      none
    }
  })
}

fn Program.leading_uses(self, world: World, line: Line, name: Str) -> List<Meant> {
  (front, some(last)) = name.cut_last('.') else return []
  meant = @meant(world, line, front)
  is_use = meant.candidates.any(meaning => match @kind(meaning) {
    "function" | "variable" => true
    "type" => meanings(world.facts, meaning, last).is_empty()
      and not world.members(meaning, last).is_empty()
    else => false
  })

  @leading_uses(world, line, front) + if is_use { [meant] } else { List<Meant>() }
}

pub fn Program.uses(self) -> List<Meant> {
  @names().filter(each => each.line.statement is :use(_) | :extends(_))
}

fn Program.meant(self, world: World, line: Line, name: Str) -> Meant {
  if world.given_up.has(line) and line.statement == :extends(name) {
    return Meant { line, name, candidates: [] }
  }

  found = @found(world, line.start(), name, with_overrides: false)
  sure = Set.of(@found(world, line.start(), name, with_overrides: world.has_overrides)).keys()
  overrides = sure.filter(meaning => not found.has(meaning))
  guesses = @methods_to_guess(world, line, name).filter(method => not sure.has(method))
  Meant { line, name, candidates: (sure + guesses).sorted(), overrides, guesses }
}

// Returns every method of the last name, if what's before its dot doesn't settle which is meant.
fn Program.methods_to_guess(self, world: World, line: Line, name: Str) -> List<Text> {
  (front, some(last)) = name.cut_last('.') else return []
  owners = @meant(world, line, front).candidates
  is_unsettled = owners.is_empty() or owners.any(owner => match @kind(owner) {
    "function" => true
    "variable" => {
      types = world.types.get(owner) else []
      types.is_empty()
        or types.any(held => @kind(held) != "type" or world.members(held, last).is_empty())
    }
    "type" => world.members(owner, last).is_empty()
    else => false
  })

  if not is_unsettled { return [] }

  @lines
    .filter(each => each.statement == :define("function", last))
    .filter(each => @kind(@owner(each.scope)) == "type")
    .map(each => each.defined())
}

// Returns what a name means without guessing.
fn Program.found(self, world: World, scope: Str, name: Str, with_overrides: Bool) -> List<Text> {
  if name.cut_last('.') is (front, some(last)) {
    return Set.of(@found(world, scope, front, with_overrides)).keys().flat_map(owner => {
      if owner.starts_with("?") { return List.filled(1, "{owner}.{last}") }
      if @kind(owner) is "module" | "type" { return world.members(owner, last) }
      @types_of(world, owner).flat_map(held => world.on_object(held, last, with_overrides))
    })
  }

  path = scope.split('/').list()
  for depth in reverse 1..=path.size {
    around = path[..depth].join("/")
    is_dotted = @is_dotted(around)
    here = if is_dotted { meanings(world.facts, around, name) } else { world.members(around, name) }
    if here.is_empty() { continue }
    if not is_dotted { return world.on_object(around, name, with_overrides) }
    if around == scope { return here }
  }

  []
}

fn Program.types_of(self, world: World, variable: Str) -> List<Text> {
  (world.types.get(variable) else []).filter(meaning => @kind(meaning) == "type")
}

pub fn Program.is_dotted(self, scope: Str) -> Bool {
  @lines.any(line => line.statement is :dotted and line.scope == scope)
}

// Returns each `import NAME from`, under every meaning that it brings in.
pub fn Program.importers(self) -> Map<Text, List<Line>> {
  externals = @external_imports()
  facts = @facts(externals)
  var importers = Map<Text, List<Line>>()
  for line in @lines.filter(each => each.statement is :import_member(_, _, _)) {
    for (_, meaning) in @bindings(line, facts, externals.has(line.id)) {
      importers.get_or_insert(meaning, []).push(line)
    }
  }

  importers
}

// Returns the meaning of the explorer's definition with this number and name. Externals come last.
pub fn Program.meaning(self, number: Int, name: Str) -> Text {
  if number < @definitions.size { @definitions[number] } else { "?{name}" }
}

// Returns the definition whose code a scope is part of.
pub fn Program.owner(self, scope: Str) -> Text {
  if @kind(scope).is_empty() { @owner(scope.cut_last('/').0) } else { scope }
}

pub fn Program.unreached(self) -> List<Text> {
  var reached = Set<Text>(), known = -1
  uses = @uses()
  world = @type_world()
  for line in @lines.filter(each => each.statement is :entry) {
    start = Meant { line, name: "", candidates: [@owner(line.scope)] }
    for use in @implicit_uses(world, start) { reached.extend(use.candidates) }
  }

  while reached.size > known {
    known = reached.size
    for use in uses {
      if reached.has(@owner(use.line.scope)) { reached.extend(use.candidates) }
    }

    for line in @lines {
      owner = @owner(line.scope)
      match line.statement {
        :entry => reached.add(owner)
        :define(kind, _) => {
          defined = line.defined()
          if reached.has(defined) { reached.add(owner) }
          if kind == "type" and reached.has(owner) { reached.add(defined) }
        }
        :import_module(module, _)
          | :import_member(module, _, _)
          | :import_all(module) => if reached.has(owner) { reached.add(module) }
        :scope | :dotted | :implicit | :use(_) | :extends(_) => {}
      }
    }
  }

  unreached = @lines.filter(line => {
    line.statement is :define("function", _) and not reached.has(line.defined())
  })

  unreached.map(line => line.defined())
}
