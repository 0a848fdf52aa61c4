import random
import ./parser
import ./random_programs

pub fn without_sources(text: Str) -> Project { Project.new(parser.parse(text), _ => :lines([])) }

test "each line has the names that the model gives it, with every candidate" (seed: u32) {
  program = random_programs.each_program(seed)
  project = without_sources(program.text)
  var found = Set<(Text, Text, List<Text>)>()
  for file: FileId, _ in project.listing().files {
    for line in 1..=project.line_count(file) {
      at = Location { file, line }
      for name in project.names_on(at).names {
        meanings = project.candidates(name.meaning)
          .map(id => program.meaning(Int(id), project.definition(id).name))
        found.add((project.listing().file_and_line(at), name.text, meanings.sorted()))
      }
    }
  }

  expected = program.names().map(each => (each.line.location, each.name, each.candidates))
  expect found == Set.of(expected)
}

// Module m, with types from T0 up. Some have an implicit `init`, and some have a `create`. Each has
// a variable `next` of its own type.
type Family { text: Text, parents: List<List<Int>>, has_init: List<Bool>, has_factory: List<Bool> }

fn random_family(edit rng: random.Rng) -> Family {
  count = 1 + rng.below(10)
  parents = List.filled_by(count, _ => List.filled_by(rng.below(3), _ => Int(rng.below(count))))
  has_init = List.filled_by(count, _ => rng.below(2) == 0)
  has_factory = List.filled_by(count, _ => rng.below(3) == 0)

  var text = "module m m.c\n"
  for at in 0..count {
    text.add(" type T{at} 1\n  variable next of T{at} 1\n")
    if rng.below(2) == 0 { text.add("  dotted\n") }
    for parent in parents[at] { text.add("  extends T{parent} 1\n") }
    if has_init[at] { text.add("  function init 2\n   implicit\n") }
    if has_factory[at] { text.add("  function create 3\n") }
  }

  Family { text, parents, has_init, has_factory }
}

// Languages differ in the order that they try a type's parents, so this takes any order.
fn type_that_runs(
  edit rng: random.Rng,
  parents: [List<Int>],
  has_method: [Bool],
  held: Int,
) -> Int? {
  var waiting: List<Int> = [held], tried = Set<Int>()
  while not waiting.is_empty() {
    next = waiting.swap_remove(rng.below(waiting.size))
    if has_method[next] { return next }
    if tried.add(next) { waiting.extend(parents[next]) }
  }

  none
}

test "whichever descendant a variable holds, the method that runs is called and reached" (
  seed: u32,
) {
  var rng = random.new(seed)
  Family { text, parents, has_factory, .. } = random_family(edit rng)

  // Each type narrows `next` to itself, so either use may be on any descendant of T0.
  use = each("v.create", "v.next.create")
  project = without_sources("{text} entry\n variable v of T0 1\n use {use} 1")
  is_first = List.filled_by(parents.size, at => at == 0)
  for held in 0..parents.size {
    if type_that_runs(edit rng, parents, is_first, held) is none { continue }

    owner = type_that_runs(edit rng, parents, has_factory, held) else continue
    method = project.search.find("m.T{owner}.create")[0]
    expect project.listing().full_name(method) == "m.T{owner}.create"
    expect project.links(method, :callers).size == 1 and not project.unreached.has(method)
  }
}

// Each of these may make an object of the type that's imported as Made.
const makers = [
  "use Made.create 1",
  "use Made.create.send 1",
  "use app.Made.create 1",
  "variable shop of Outlet 1\n use shop.Made.create 1",
  "variable shop of Shop 1\n use shop.Made.create 1",  // Here it's only an override.
]

test "whichever type an inherited factory makes, the constructor that runs is reached" (seed: u32) {
  var rng = random.new(seed)
  Family { text, parents, has_init, has_factory } = random_family(edit rng)
  maker = makers[each(0..makers.size)]
  for made in 0..parents.size {
    if has_factory[made] or type_that_runs(edit rng, parents, has_factory, made) is none {
      continue
    }

    owner = type_that_runs(edit rng, parents, has_init, made) else continue
    app = """
      module app app.c
       entry
       import app 1
       import T{made} from m as Made 1
       type Shop 1
       type Outlet 1
        extends Shop 1
        import T{made} from m as Made 1
       {maker}
      """
    expect not unreached_names(text + app).has("m.T{owner}.init")
  }
}

test "whichever type is an entry point, the constructor that runs is reached" (seed: u32) {
  var rng = random.new(seed)
  Family { text, parents, has_init, .. } = random_family(edit rng)
  entry = each("  entry\n", "  scope\n   entry\n")
  for start in 0..parents.size {
    owner = type_that_runs(edit rng, parents, has_init, start) else continue
    heading = " type T{start} 1\n"
    expect not unreached_names(text.replace(heading, heading + entry)).has("m.T{owner}.init")
  }
}

fn unreached_names(text: Str) -> List<Text> {
  project = without_sources(text)
  project.unreached.map(id => project.listing().full_name(id))
}
