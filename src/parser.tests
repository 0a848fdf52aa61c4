const shop = """
  # A comment, and then a blank line.

  module cart my shop/cart.py
    import prices 1
    import total from prices as sum 2
    import * from util 3
    type Cart 5
      function add 6
        entry
        scope
          variable item 7
          use prices.total 8
    use Cart 10
  """

test "indentation nests definitions and scopes" {
  listing = parse(shop)
  names = listing.definitions.map(definition => definition.name)
  expect names == ["cart", "Cart", "add", "item"]
  expect listing.full_name(DefinitionId(3)) == "cart.Cart.add.item"
  expect listing.definitions.map(definition => definition.is_entry) == [false, false, true, false]

  owners = listing.uses.map(use => listing.full_name(listing.scopes[use.scope].owner))
  expect owners == ["cart.Cart.add", "cart"]
  expect listing.file_and_line(listing.uses[0].location) == "my shop/cart.py:8"
}

test "an import names a module, one member or all of them" {
  imports = parse(shop).imports
  expect imports.map(each => each.module) == ["prices", "prices", "util"]
  expect imports[0].imported == :whole_module("prices")
  expect imports[1].imported == :member("total", "sum")
  expect imports[2].imported == :every_member
}

test "a module can go on in another file" {
  listing = parse("module m a.go\n function f 1\nmodule m b.go\n  function g 2")
  expect listing.modules.size == 1 and listing.definitions[1].scope == listing.definitions[2].scope
  expect listing.file_and_line(listing.definitions[2].location) == "b.go:2"
}

test "a byte-order mark and CR LF are accepted" {
  expect parse("\u{feff}module m a.c\r\n  use f 1\r\n") == parse("module m a.c\n  use f 1")
}

fn failure_of(text: Str) -> InvalidListing? {
  _ = parse(text) catch e { return e }
  none
}

test "a mistake is reported with its line" {
  cases: List<(Str, Problem)> = [
    ("  call f 1", :unknown_word),
    ("module n", :bad_module),
    ("  function g", :bad_name_and_line),
    ("  use g 1 2", :bad_name_and_line),
    ("  variable s of 8", :bad_variable),
    ("  variable s of T U 8", :bad_variable),
    ("  variable s as T 8", :bad_name_and_line),
    ("  variable s of T. 8", :bad_name),
    ("  variable s.t of T 8", :bad_name),
    ("  import", :bad_import),
    ("  import a of b 1", :bad_import),
    ("  import * from b as c 1", :bad_name),
    ("  entry main", :extra_words),
    ("  dotted T", :extra_words),
    ("  dotted", :stray_dotted),
    ("  function a.b 1", :bad_name),
    ("  use a..b 1", :bad_name),
    ("  use f 0", :bad_line_number),
    ("  use f -1", :bad_line_number),
    ("  use f 99999999999999999999", :bad_line_number),
    ("module n /etc/passwd", :bad_path),
    ("module n a/../../b", :bad_path),
    ("use f 1", :outside_module),
    ("  module n b.c", :nested_module),
    (" use f 1", :bad_indent),
    ("    use f 1", :bad_indent),
    ("\tuse f 1", :tab_indent),
  ]

  for (line, expected) in cases {
    text = "module m a.c\n  variable v 1\n{line}"
    expect failure_of(text) == InvalidListing { line_number: 3, problem: expected }
  }
}

test "dotted has to be directly inside a type, and alone on its line" {
  in_type = "module m a.c\n type T 1\n"
  expect failure_of("{in_type}  function f 2\n  dotted\n  dotted") is none
  expect failure_of("{in_type}  dotted T")
    == InvalidListing { line_number: 3, problem: :extra_words }
  expect failure_of("{in_type}  {each("scope", "function f 2")}\n   dotted")
    == InvalidListing { line_number: 4, problem: :stray_dotted }
}

test "extends has to be directly inside a type, with a name and a line" {
  in_type = "module m a.c\n type T 1\n"
  expect failure_of("{in_type}  extends A 1\n  function f 2\n  extends lib.B 1") is none
  expect failure_of("{in_type}  extends {each("", "A", "A B 1")}")
    == InvalidListing { line_number: 3, problem: :bad_name_and_line }
  expect failure_of("{in_type}  extends {each("*", "A.")} 1")
    == InvalidListing { line_number: 3, problem: :bad_name }
  expect failure_of("{in_type}{each("module n a.c", "  scope", "  function f 2")}\n   extends A 1")
    == InvalidListing { line_number: 4, problem: :stray_extends }
}

test "implicit has to be directly inside a function that's directly inside a type" {
  openers = ["type T 1", "function f 1", "scope"]
  (outer, inner) = (each(0..3), each(0..3))
  failure =
    failure_of("module m a.c\n type T 1\n  {openers[outer]}\n   {openers[inner]}\n    implicit")
  if (outer, inner) == (0, 1) {
    expect failure is none
  } else {
    expect failure == InvalidListing { line_number: 5, problem: :stray_implicit }
  }
}

test "no damage to a listing makes the parser panic" (at: u8, removed: u8, inserted: Text) {
  damaged = shop.first_bytes(at) + inserted + shop.last_bytes(removed)
  if failure_of(damaged) is some(e) { expect 1 <= e.line_number <= damaged.lines().size }
}
