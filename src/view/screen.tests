import ./driver { Driver, down, escape, right }

fn top_row(screen: Str) -> Text { screen.cut('\n').0 }

test "going back shows the very screen that was left, and so does going forward" {
  var user = Driver.new()
  _ = user.press("total\re*{down}{down}{down}\t{down}{down}{down}{right}\t")
  left = user.frame().runs()

  expect user.press("\r{down}").contains("▶10 return bundle_price(item)")
  arrived = user.frame().runs()

  // The top row differs, since it has the new stop.
  expect user.press("b").contains("▶17") and user.frame().runs()[1..] == left[1..]
  _ = user.press("f")
  expect user.frame().runs() == arrived
}

test "the trail records jumps, and its list goes to any stop" {
  var user = Driver.new()
  expect top_row(user.press("share\r{down}\r/main\r")) == "share › split › main"
  expect user.select("t") == "main entry in checkout checkout.py:6"
  expect user.select("g") == "share in cart cart.py:21"
  expect user.select("\r") == "└─· split in cart.Cart cart.py:21"

  // A new jump replaces the stops that were ahead.
  expect top_row(user.press("")) == "share › split › main"
  expect top_row(user.press("/rate\r")) == "share › rate"
}

test "a long trail keeps the current stop in sight" {
  var user = Driver.new()
  row = top_row(user.press("price\r" + "{down}\r/price\r".repeat(20) + "/share\r"))
  expect row.starts_with("… › ") and row.ends_with("price › share")
}

test "looking through a list, and closing it, leaves the place as it was" {
  var user = Driver.new()
  before = user.press("total\r{down}\t{down}")
  expect user.press("/label{down}{escape}t{escape}") == before
}

test "a key that can't act says why, until the next key" {
  var user = Driver.new()
  expect user.press("{escape}t").contains("There's no trail")
  expect user.press("/subtotal\rb").contains("This is the start of the trail.")
  expect user.press("f").contains("This is the end of the trail.")
  expect user.press("\r").contains("This is open already.")
  expect user.press("e{down}\r").contains("No scope around this use has its name.")
  expect not user.press(down).contains("No scope")
}
