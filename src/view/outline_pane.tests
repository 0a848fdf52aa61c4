import random
import /src/listing { DefinitionId }
import /src/model
import /src/random_programs
import ./driver { Driver, down, left, page_down, right }

// Returns a module in which f0 calls f1, and so on. What follows it defines the last, if anything.
fn chain_to(last: Size) -> Text {
  "module m tax.py\n" + List.filled_by(last, n => " function f{n} 1\n  use f{n + 1} 2\n").join("")
}

test "a name opens with its callers and its callees" {
  var user = Driver.new()
  expect user.press("total\r").contains("▶16 def total(self):")
  expect user.pane("Callers") == [
    "▾ total in cart.Cart cart.py:16",
    "├─▸ print_bill in checkout checkout.py:19",
    "└─· split in cart.Cart cart.py:21",
  ]
  expect user.pane("Callees") == [
    "▾ total in cart.Cart cart.py:16",
    "├─▸ subtotal in cart.Cart cart.py:17",
    "├─· rate ? 1 of 2 in tax cart.py:18",
    "└─· rate ? 2 of 2 in tax cart.py:18",
  ]
}

test "the source follows the selected row to the line of the call" {
  var user = Driver.new()
  expect user.press("total\r{down}").contains(`▶19 print("total"`)
  expect user.press("e{down}").contains("▶17 cents = self.subtotal()")
  expect user.press("c").contains(`▶19 print("total"`)
}

test "Right unfolds and steps in, and Left folds and steps out" {
  var user = Driver.new()
  expect user.select("total\r{down}{right}") == "├─▾ print_bill in checkout checkout.py:19"
  expect user.select(right) == "│ └─▸ main entry in checkout checkout.py:10"
  expect user.select(left) == "├─▾ print_bill in checkout checkout.py:19"
  expect user.select(left) == "├─▸ print_bill in checkout checkout.py:19"
  expect user.select("{left}{left}{left}") == "▸ total in cart.Cart cart.py:16"
}

test "recursion is marked, and so are names that weren't found or are outside the listing" {
  var user = Driver.new()
  _ = user.press("price\re*G{right}")
  expect user.pane("Callees") == [
    "▾ price in prices prices.py:8",
    "└─▾ bundle_price in prices prices.py:10",
    "├─· sum not found prices.py:15",
    "├─· price ↻ recursion in prices prices.py:15",
    "└─· math.floor external prices.py:16",
  ]
}

const dotted_type = """
  module m m.src
    function label 1
    type Cart 2
      dotted
      function label 3
        use label 4
      use label 5
    function main 6
      entry
      use Cart.label 7
  """

test "a method of a dotted type calls the module's function of its name, and not itself" {
  var user = Driver.with_listing(dotted_type)
  _ = user.press("Cart.label\r")
  expect user.pane("Callees")[1..] == ["└─· label in m m.src:4"]
  expect user.pane("Callers")[1..] == ["├─· Cart type in m m.src:5", "└─· main entry in m m.src:7"]
  expect user.unreached() == ["Every function is reached."]
}

test "a method of any other type calls itself" {
  var user = Driver.with_listing(dotted_type.replace("    dotted\n", ""))
  _ = user.press("Cart.label\r")
  expect user.pane("Callees")[1..] == ["└─· label ↻ recursion in m.Cart m.src:4"]
  expect user.unreached() == ["label in m m.src:1"]
}

test "a caller that may mean another function is marked" {
  var user = Driver.new()
  expect user.select("rate{down}\r{down}") == "└─▸ total ? 2 of 2 in cart.Cart cart.py:18"
}

test "a function's callers end with the imports that bring it in, which reach nothing" {
  var user = Driver.with_listing("""
    module a a.src
      entry
      import old from b as prior 1
    module b b.src
      import old from c 1
    module c c.src
      function old 1
      function user 2
        use old 3
    module d d.src
      import * from c 1
    """)
  _ = user.press("old\r*")
  expect user.pane("Callers")[1..]
    == ["├─· user in c c.src:3", "├─· a import entry module a.src:1", "└─· b import module b.src:1"]

  expect user.unreached() == ["old in c c.src:1", "user in c c.src:2"]
  expect user.press("G\r").starts_with("old › b\n")
}

test "a row at any depth shows its name" {
  var user = Driver.with_listing(chain_to(300))
  expect user.select("f0\re*G") == "300 └─· f300 not found tax.py:2"
}

test "a long name doesn't push its marks off an 80-column screen" {
  var user = Driver.with_listing("""
    module m tax.py
      function parse_parenthesized_expression 1
        use parse_parenthesized_expression 2
        use convert_to_internal_representation 3
        use report_unbalanced_parentheses 4
      function convert_to_internal_representation 5
      function convert_to_internal_representation 6
    """)
  user.session.resize((80, 24))
  expect user.select("parse\re{down}") == "├─· parse_parenthesized_express… ↻"
  expect user.select(down) == "├─· convert_to_internal_… ? 1 of 2"
  expect user.select("G") == "└─· report_unbalanced_p… not found"
  expect user.select("k\t\r") == "convert_to_internal_repr… ? 1 of 2"
}

test "every mark shows, whatever the name, the depth and the width" (size: u8, extra_columns: u8) {
  set_time_limit(120s)
  (name, depth) = (each("n", "名").repeat(1 + size % 60), each(0, 4, 12))
  last = " function f{depth} 1\n  use {name} 1\n"

  // The name is defined twice, and the first of those uses it and a name that's nowhere.
  twins = " function {name} 1\n  use {name} 1\n  use {name}x 1\n function {name} 1"
  var user = Driver.with_listing("{chain_to(depth)}{last}{twins}")
  user.session.resize((50 + extra_columns % 100, 12))
  _ = user.press("f0\re*G")

  // These are the last rows, from the bottom up.
  for expected in ["? 2 of 2", "not found", "? 2 of 2", "? 1 of 2,↻", "? 1 of 2"] {
    row = user.select("")
    shown = ["? 1 of 2", "? 2 of 2", "↻", "not found"].filter(mark => row.contains(mark))
    expect shown.join(",") == expected
    _ = user.press("k")
  }
}

test "a guess's marks all show too, whatever the depth and the width" {
  depth = each(0, 4, 12)
  methods = " type T 1\n  function run 1\n   use x.run 1\n  function run 1"
  var user = Driver.with_listing("{chain_to(depth)} function f{depth} 1\n  use x.run 1\n{methods}")
  user.session.resize((each(50, 51, 60, 80), 12))
  expect user.select("f0\rej" + "lj".repeat(depth + 1)).contains(" guess ? 1 of 2 ↻")
}

test "an override's marks all show from 54 columns, whatever the depth" {
  depth = each(0, 4, 12)
  types = " type T 1\n  function run 1\n type U 1\n  extends T 1\n  function run 1\n   use x.run 1"
  last = " function f{depth} 1\n  use U.run 1\n variable x of T 1\n"
  var user = Driver.with_listing("{chain_to(depth)}{last}{types}")
  user.session.resize((each(54, 55, 60, 80), 12))
  expect user.select("f0\re*G").contains(" override ? 2 of 2 ↻")
}

test "a pane's border counts the rows that are out of sight" {
  callers = List.filled_by(30, n => " function g{n} 1\n  use f 1\n").join("")
  var user = Driver.with_listing("module m tax.py\n function f 1\n{callers}")
  user.session.resize((80, 24))
  _ = user.press("f\r")
  expect user.pane("Callers").size == 12 and user.border("Callers") == "Callers ↓19"

  _ = user.press("\x1b[F")
  expect user.border("Callers") == "Callers ↑19"
  expect user.border("Callees") == "Callees"
}

test "long counts show whole on a narrow screen" {
  var user = Driver.with_listing("module m tax.py\n function f 1\n" + " use f 1\n".repeat(21_000))
  user.session.resize((50, 24))
  _ = user.press("f\r")
  if edit user.explorer.trail is some(trail) { trail.here.callers.selected_row = 10_506 }
  expect user.border("Cal") == "Cal… ↑10500 ↓10489"
}

test "every row is in sight or counted, in both panes, after any key" (seed: u32) {
  set_time_limit(120s)
  var rng = random.new(seed)
  count = rng.below(40)

  // f calls each of these and each calls f, so gN is row N of both trees.
  calls = List.filled_by(count, n => "  use g{n + 1} 1\n").join("")
  callers = List.filled_by(count, n => " function g{n + 1} 1\n  use f 1\n").join("")
  var user = Driver.with_listing("module m tax.py\n function f 1\n{calls}{callers}")
  _ = user.press("f\r")
  keys = ["j", "k", "g", "G", "c", "e", "\t", page_down]
  for _ in 0..8 {
    user.session.resize((50 + rng.below(40), 14 + rng.below(20)))
    _ = user.press(keys[rng.below(keys.size)])
    for title in ["Callers", "Callees"] {
      shown = user.pane(title)
      name = shown[0].words().get(1) else panic("a row has a name")
      above = name.trim_prefix("g").to_int() else 0
      below = count + 1 - above - shown.size
      counts = (if above > 0 { " ↑{above}" } else { "" }) + if below > 0 { " ↓{below}" } else { "" }
      expect user.border(title) == title + counts
    }
  }
}

// What a row should show of one candidate of one use, or of an import.
data ModelRow {
  meaning: Text?,
  location: Text,
  candidate_count: Size,
  is_guess: Bool = false,
  is_override: Bool = false,
  is_implicit: Bool = false,
  is_import: Bool = false,
}

// Returns the rows that belong under each meaning.
fn model_rows(program: model.Program, direction: Direction) -> Map<Text, List<ModelRow>> {
  var rows = Map<Text, List<ModelRow>>()
  for use in program.uses() {
    (user, count) = (program.owner(use.line.scope), use.candidates.size)
    row = ModelRow {
      meaning: none,
      location: use.line.location,
      candidate_count: max(count, 1),
      is_implicit: use.is_implicit,
    }

    is_call = use.candidates.any(meaning => program.kind(meaning) != "variable")
    if direction is :callees and count == 0 { rows.get_or_insert(user, []).push(row) }
    for meaning in use.candidates {
      (is_guess, is_override) = (use.guesses.has(meaning), use.overrides.has(meaning))
      match direction {
        :callers => rows.get_or_insert(meaning, [])
          .push(ModelRow { ..row, meaning: user, is_guess, is_override })
        :callees => if is_call {
          rows.get_or_insert(user, []).push(ModelRow { ..row, meaning, is_guess, is_override })
        }
      }
    }
  }

  for _, edit under in rows { under.sort_by(row => row.is_guess) }
  rows
}

fn import_row(program: model.Program, line: model.Line) -> ModelRow {
  ModelRow {
    meaning: program.owner(line.scope),
    location: line.location,
    candidate_count: 1,
    is_import: true,
  }
}

// Returns the N of a mark such as "? 1 of N", or 1 if there's none.
fn marked_count(row: Row) -> Size {
  mark = row.marks.first_where(each => each.text.starts_with(" ? ")) else return 1
  (mark.text.cut_last(' ').1 else "").to_int() else panic("a mark ends with a number")
}

test "rows are drawn and marked as the model says" (seed: u32, direction: Direction) {
  program = random_programs.each_program(seed)
  project = Driver.with_listing(program.text).project
  (expected, importers) = (model_rows(program, direction), program.importers())
  for root: DefinitionId, _ in project.listing().definitions {
    var tree = Tree.new(project, root, direction)
    tree.unfold_all(project, 0)

    // The meanings from the root down to the current row, and the rows that were seen under each.
    var path = List<Text?>(), seen = Map<Text, List<ModelRow>>()
    for at in tree.rows {
      (node, row) = (tree.nodes[at], row_of(project, tree, at, 80))
      meaning = node.definition.map(id => program.meaning(Int(id), project.definition(id).name))
      path.truncate(node.depth)
      is_import = row.marks.any(each => each.text == " import")
      expect row.marks.any(each => each.text.contains("↻")) == (path.has(meaning) and not is_import)
      if is_import { expect node.depth == 1 and not tree.can_unfold(project, at) }

      is_guess = row.marks.any(each => each.text == " guess")
      if meaning is some(shown) and not is_guess and not is_import {
        _ = seen.get_or_insert(shown, [])
      }

      if is_guess { expect not node.is_unfolded }
      if path.last() is some(some(above)) {
        location = project.listing().file_and_line(row.location)
        seen[above].push(ModelRow {
          meaning,
          location,
          candidate_count: marked_count(row),
          is_guess,
          is_override: row.marks.any(each => each.text == " override"),
          is_implicit: row.marks.any(each => each.text == " implicit"),
          is_import,
        })
      }

      path.push(meaning)
    }

    // Each definition that shows other than as a guess or an import has been unfolded just once.
    for meaning, under in seen {
      var wanted = copy expected.get(meaning) else []
      if direction is :callers and path[0] == meaning {
        wanted.extend((importers.get(meaning) else []).map(line => import_row(program, line)))
      }

      // The model doesn't put one use's candidates in order.
      expect under.map(row => ModelRow { ..row, meaning: none, is_override: false })
        == wanted.map(row => ModelRow { ..row, meaning: none, is_override: false })
      expect wanted.all(
        row => under.count(each => each == row) == wanted.count(each => each == row)
      )
    }
  }
}

// Returns the guides of a row, from just the depths of the rows that show.
fn model_guides(depths: [Size], row: Size) -> Text {
  levels = List.filled_by(depths[row], outer => {
    goes_on = depths[row + 1..].first_where(depth => depth <= outer + 1) == outer + 1
    if outer + 1 == depths[row] {
      if goes_on { "├─" } else { "└─" }
    } else {
      if goes_on { "│ " } else { "  " }
    }
  })

  levels.join("")
}

test "hiding changes nothing in the other rows but their guides, which join them" (seed: u32) {
  project = Driver.with_listing(random_programs.each_program(seed).text).project
  for root: DefinitionId, _ in project.listing().definitions {
    var tree = Tree.new(project, root, :callees)
    tree.unfold_all(project, 0)
    whole = tree.rows.map(at => (tree.nodes[at].depth, row_of(project, tree, at, 600)))
    kept = whole.filter(((depth, row)) => {
      depth == 0
        or not (row.marks + row.details).any(each => each.text is " external" | " not found")
    })

    tree.set_hiding(project, true)
    expect tree.rows.size == kept.size and tree.hidden_count == whole.size - kept.size

    depths = kept.map(each => each.0)
    for at, (_, was) in kept {
      lead = [run(model_guides(depths, at), muted), was.lead[1]]
      expect row_of(project, tree, tree.rows[at], 600) == Row { ..was, lead }
    }
  }
}
