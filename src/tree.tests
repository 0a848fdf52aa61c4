import ./project { without_sources }
import ./random_programs

// Each pair is a function and the names that it uses. The first function is DefinitionId(1).
fn project_of(functions: [(Text, Text)]) -> Project {
  var text = "module m m.c\n"
  for (name, used) in functions {
    text.add("  function {name} 1\n")
    for each in used.words() { text.add("    use {each} 1\n") }
  }

  without_sources(text)
}

// A dot is a level, and ! marks recursion.
fn outline(project: Project, tree: Tree) -> Text {
  rows = tree.rows.map(at => {
    node = tree.nodes[at]
    name = if node.definition is some(id) { project.definition(id).name } else { "?" }
    mark = if tree.repeated_ancestor(at) is none { "" } else { "!" }
    "{".".repeat(node.depth)}{name}{mark}"
  })

  rows.join(" ")
}

test "recursion is marked where it closes, and doesn't unfold" {
  project = project_of([("a", "b a"), ("b", "c gone"), ("c", "b a")])
  var tree = Tree.new(project, DefinitionId(1), :callees)
  expect outline(project, tree) == "a .b .a!"

  tree.unfold_all(project, 0)
  for node in 0..tree.nodes.size { tree.unfold(project, node) }
  expect outline(project, tree) == "a .b ..c ...b! ...a! ..? .a!"
}

test "callers unfold the other way" {
  project = project_of([("a", ""), ("b", "a c"), ("c", "b"), ("d", "c")])
  var tree = Tree.new(project, DefinitionId(1), :callers)
  tree.unfold_all(project, 0)
  expect outline(project, tree) == "a .b ..c ...b! ...d"
}

test "a function on two branches isn't recursion, and its repeat unfolds by hand" {
  project = project_of([("a", "b c"), ("b", "d"), ("c", "d"), ("d", "e"), ("e", "")])
  var tree = Tree.new(project, DefinitionId(1), :callees)
  tree.unfold_all(project, 0)
  expect outline(project, tree) == "a .b ..d ...e .c ..d"

  tree.unfold(project, tree.rows[5])
  expect outline(project, tree) == "a .b ..d ...e .c ..d ...e"
}

test "unfolding all passes over folded guesses, and goes on below one that's unfolded" {
  project = without_sources("""
    module m m.c
      use x.save 1
      use x.load 1
      use helper 1
      function helper 1
        use T.load 1
      type T 1
        function save 1
          use write 1
          use x.load 1
        function load 1
          use gone 1
      function write 1
        use gone 1
    """)
  var tree = Tree.new(project, DefinitionId(0), :callees)
  tree.unfold_all(project, 0)
  expect outline(project, tree) == "m .helper ..load ...? .save .load"

  tree.unfold(project, tree.rows[4])
  tree.unfold_all(project, 0)
  expect outline(project, tree) == "m .helper ..load ...? .save ..write ...? ..load .load"
}

test "an import isn't recursion, and doesn't keep a caller from unfolding" {
  project = without_sources("""
    module m m.c
      function f 1
        import f from m 1
      function g 1
        use f 1
      function h 1
        import f from m 1
        import g from m 1
        use g 1
      use h 1
    """)
  var tree = Tree.new(project, DefinitionId(1), :callers)
  tree.unfold_all(project, 0)
  expect outline(project, tree) == "f .g ..h ...m .f .h"
}

test "folding remembers what was unfolded inside" {
  project = project_of([("a", "b d"), ("b", "c"), ("c", "d"), ("d", "")])
  var tree = Tree.new(project, DefinitionId(1), :callees)
  tree.unfold_all(project, 0)
  tree.fold(project, 1)
  expect outline(project, tree) == "a .b .d"

  tree.unfold(project, 1)
  expect outline(project, tree) == "a .b ..c ...d .d"
}

test "hiding leaves out the calls that leave the listing, and counts those that would show" {
  project = project_of([("a", "gone b gone"), ("b", "gone a gone")])
  var tree = Tree.new(project, DefinitionId(1), :callees)
  tree.set_hiding(project, true)
  expect outline(project, tree) == "a .b" and tree.hidden_count == 2

  tree.unfold_all(project, 0)
  expect outline(project, tree) == "a .b ..a!" and tree.hidden_count == 4

  tree.fold(project, 0)
  expect outline(project, tree) == "a" and tree.hidden_count == 0

  tree.unfold(project, 0)
  tree.set_hiding(project, false)
  expect outline(project, tree) == "a .? .b ..? ..a! ..? .?" and tree.hidden_count == 0
}

test "unfolding everything is quick when there are 2^500 paths" {
  project = project_of(List.filled_by(500, n => ("f{n}", "f{n + 1} f{n + 1}")))
  var tree = Tree.new(project, DefinitionId(1), :callees)
  tree.unfold_all(project, 0)
  expect tree.rows.size == 1001
}

// Checks the rows from `row` on against the project's links, and returns the row after them.
fn check_rows(project: Project, tree: Tree, row: Size, path: [DefinitionId]) -> Size {
  at = tree.rows[row]
  node = tree.nodes[at]
  is_recursive = node.definition is some(id) and path.has(id) and not node.is_import()
  expect node.depth == path.size and (tree.repeated_ancestor(at) is not none) == is_recursive
  if not node.is_unfolded { return row + 1 }

  expect not is_recursive and not node.is_import()
  id = node.definition else panic("a name that wasn't found is unfolded")
  var next = row + 1
  var links = project.links(id, tree.direction)
  if row == 0 and tree.direction is :callers {
    links.extend(calls.import_links(project.resolved, id))
  }

  for link in links {
    child = tree.nodes[tree.rows[next]]
    expect child.origin == link.origin and child.definition == link.definition
    next = check_rows(project, tree, next, path + [id])
  }

  next
}

type Step = unfold(u8) | unfold_all(u8) | fold(u8)

// The step acts on one of `rows`.
fn Tree.apply(edit self, project: Project, step: Step, rows: [Size]) {
  match step {
    :unfold(row) => @unfold(project, rows[row % rows.size])
    :unfold_all(row) => @unfold_all(project, rows[row % rows.size])
    :fold(row) => @fold(project, rows[row % rows.size])
  }
}

test "the rows always follow the links" (seed: u32, direction: Direction, steps: List<Step>) {
  project = without_sources(random_programs.random_program(seed).text)
  for root: DefinitionId, _ in project.listing().definitions {
    var tree = Tree.new(project, root, direction)
    for step in steps {
      tree.apply(project, step, tree.rows)
      expect check_rows(project, tree, 0, []) == tree.rows.size
    }
  }
}

test "hiding keeps just what the listing defines, and counts the rest" (
  seed: u32,
  steps: List<Step>,
) {
  program = random_programs.each_program(seed)
  project = without_sources(program.text)
  for root: DefinitionId, _ in project.listing().definitions {
    var whole = Tree.new(project, root, :callees), tree = Tree.new(project, root, :callees)
    tree.set_hiding(project, true)
    for step in steps {
      whole.apply(project, step, tree.rows)
      tree.apply(project, step, tree.rows)
      expect tree.rows == whole.rows.filter(at => {
        at == 0 or (whole.nodes[at].definition is some(id) and Int(id) < program.definitions.size)
      })

      expect tree.rows.size + tree.hidden_count == whole.rows.size
      expect tree.rows[1..].all(at => tree.nodes[at].parent is some(above) and tree.rows.has(above))
    }

    tree.set_hiding(project, false)
    expect tree == whole
  }
}
