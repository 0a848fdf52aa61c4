import ./driver { Driver, down, left, right }

// Returns the rows in the left column's panes, without borders and blank rows.
fn left_rows(edit user: Driver) -> List<Text> {
  user.frame().text().lines().filter_map(line => {
    inner = try line.strip_prefix("│")
    words = inner.cut_text("││").0.words().list()
    if words.is_empty() { none } else { words.join(" ") }
  })
}

test "a name opens with its callers and its callees" {
  var user = Driver.new()
  expect user.press("total\r").contains("▶16 def total(self):")
  expect left_rows(edit user) == [
    "▾ total in cart.Cart cart.py:16",
    "├─▸ print_bill in checkout checkout.py:19",
    "└─· split in cart.Cart cart.py:21",
    "▾ total in cart.Cart cart.py:16",
    "├─▸ subtotal in cart.Cart cart.py:17",
    "├─· rate ? 1 of 2 in tax cart.py:18",
    "└─· rate ? 2 of 2 in tax cart.py:18",
  ]
}

test "the source follows the selected row to the line of the call" {
  var user = Driver.new()
  expect user.press("total\r{down}").contains(`▶19 print("total"`)
  expect user.press("e{down}").contains("▶17 cents = self.subtotal()")
  expect user.press("c").contains(`▶19 print("total"`)
}

test "Right unfolds and steps in, and Left folds and steps out" {
  var user = Driver.new()
  expect user.select("total\r{down}{right}") == "├─▾ print_bill in checkout checkout.py:19"
  expect user.select(right) == "│ └─▸ main entry in checkout checkout.py:10"
  expect user.select(left) == "├─▾ print_bill in checkout checkout.py:19"
  expect user.select(left) == "├─▸ print_bill in checkout checkout.py:19"
  expect user.select("{left}{left}{left}") == "▸ total in cart.Cart cart.py:16"
}

test "recursion is marked, and so are names that weren't found or are outside the listing" {
  var user = Driver.new()
  _ = user.press("price\re*G{right}")
  expect left_rows(edit user).last_items(5) == [
    "▾ price in prices prices.py:8",
    "└─▾ bundle_price in prices prices.py:10",
    "├─· sum not found prices.py:15",
    "├─· price ↻ recursion in prices prices.py:15",
    "└─· math.floor external prices.py:16",
  ]
}

test "a caller that may mean another function is marked" {
  var user = Driver.new()
  expect user.select("rate{down}\r{down}") == "└─▸ total ? 2 of 2 in cart.Cart cart.py:18"
}

test "a row at any depth shows its name" {
  chain = List.filled_by(300, n => "  function f{n} 1\n    use f{n + 1} 2\n")
  var user = Driver.with_listing("module m tax.py\n" + chain.join(""))
  expect user.select("f0\re*G") == "300 └─· f300 not found tax.py:2"
}
