import random
import /src/listing { FileId }
import ./driver { Driver, down }

test "the names on the current line are spelled out, with every candidate" {
  var user = Driver.new()
  expect user.press("total\r").contains("total is defined here")

  screen = user.press("\t{down}{down}")
  expect screen.contains("cents → cart.Cart.total.cents (cart.py:17)")
  expect screen.contains("rate may be tax.rate (tax.py:5) or tax.rate (tax.py:8)")
  expect user.press("kkkk").contains("sum isn't found unit_price → prices.price (prices.py:8)")
}

test "only whole words are colored, by how they link" {
  expect Driver.new().colored(18, "é cents*rate(prorate)", FileId(1))
    == [run("é "), run("cents", linked), run("*"), run("rate", ambiguous), run("(prorate)")]
}

test "a name with punctuation in it, or beside it, is colored too" {
  user = Driver.with_listing("""
    module m m.lisp
      function valid? 1
      function valid? 2
      function list 3
      use valid? 9
      use make-list 9
      use list 9
    """)
  expect user.colored(9, "valid? make-list→list") == [
    run("valid?", ambiguous),
    run(" "),
    run("make-list", missing),
    run("→"),
    run("list", linked),
  ]
}

test "Enter follows a line's only link, to the nearest definition, and b returns to that line" {
  var user = Driver.with_listing("""
    module m checkout.py
      function label 22
      function print_bill 13
        function label 14
        use label 18
    """)
  expect user.press("print_bill\r\tjjjjj\r").contains("▶14 def label(cents):")
  expect user.press("jjb").contains("▶18 print(item, count")
}

test "Enter lists every candidate of an ambiguous use" {
  var user = Driver.new()
  screen = user.press("total\r\tjj\r")
  expect screen.contains("Names on cart.py:18 (3)") and screen.contains("rate ? 1 of 2 in tax")
  expect user.select("G") == "rate ? 2 of 2 in tax tax.py:8"
  expect user.press("\rj").contains("▶9 return 20")
  expect user.press("b").contains("▶18 return cents")
}

test "Enter follows an import, and opens another definition in the file" {
  var user = Driver.new()
  expect user.press("total\r\tgj\r").contains("▶ 8 def price(item):")
  expect user.press("Gk\r").starts_with("total › price › label\n")
}

test "Enter says so if the line has nothing to open" {
  var user = Driver.new()
  expect user.press("subtotal\r\t\r").contains("Nothing on this line leads anywhere else.")
  expect user.press("k\r").contains("Nothing on this line leads anywhere else.")
}

test "the links of a file that's missing can still be followed" {
  var user = Driver.with_listing("module m gone.c\n function f 1\n  use g 3\n function g 9")
  expect user.press("f\r\tjj\r").starts_with("f › g\n")
}

test "a word that two names on a line share never looks surer than either of them" {
  // These are ambiguous, guessed, not found, linked and defined here.
  names = ["use f 9", "use x.f 9", "use empty.f 9", "use T.f 9", "scope\n  variable f 9"]
  styles = [ambiguous, ambiguous, missing, linked, strong]
  (first, second) = (each(0..5), each(0..5))
  if first == second { return }

  listing = """
    module empty m.c
    module m m.c
     import empty 1
     function f 1
     function f 2
     type T 3
      function f 4
    """
  user = Driver.with_listing("{listing}\n {names[first]}\n {names[second]}")
  expect user.colored(9, "f") == [run("f", styles[min(first, second)])]
}

const name_parts = ["a", "b", "é", "e\u{301}", "名", "_", "$", "1", "-", "?", "!", "'", "+", "→"]
const separators = [" ", "(", ", ", "\t", "\u{a0}", "”", "、"]

test "any name that a listing allows has its own color, and nothing else has one" (seed: u32) {
  var rng = random.new(seed), listing = "module m m.c\n", styles = Map<Text, Style>()
  var expected = List<Run>()
  for _ in 0..=rng.below(6) {
    name = List.filled_by(1 + rng.below(3), _ => name_parts[rng.below(name_parts.size)]).join("")
    if not styles.has(name) {
      count = rng.below(3)
      styles[name] = [missing, linked, ambiguous][count]
      listing.add(" function {name} 1\n".repeat(count) + " use {name} 9\n")
    }

    expected.extend([run(name, styles[name]), run(separators[rng.below(separators.size)])])
  }

  text = expected.map(each => each.text).join("")
  user = Driver.with_listing(listing)
  expect user.colored(9, text) == expected
}
