import ./driver { Driver, down, escape }

test "typing narrows the list, and the source shows the selected name" {
  var user = Driver.new()
  expect user.press("").contains("Type part of a name")

  screen = user.press("tot")
  expect screen.contains("Find (2)") and screen.contains("▶16 def total(self):")
  expect user.select("") == "total in cart.Cart cart.py:16"
  expect user.press(down).contains("▶13 def subtotal(self):")
  expect user.select(down) == "subtotal in cart.Cart cart.py:13"
}

test "letters that are commands elsewhere are just typed here" {
  var user = Driver.new()
  expect user.press("q/j").contains("No name matches.") and not user.session.has_quit()
  expect user.select("\x7f\x7f\x7fshare") == "share in cart cart.py:24"

  _ = user.press("{escape}q")
  expect user.session.has_quit()
}

test "the unreached list opens a function, and starts there the next time" {
  var user = Driver.new()
  expect user.press("{escape}u").contains("Unreached functions (3)")
  expect user.select("") == "label in checkout checkout.py:22"
  expect user.select("{down}\r") == "· split in cart.Cart cart.py:20"
  expect user.select("u{down}") == "share in cart cart.py:24"
}

test "the unreached list says if it's empty, or if there's no entry point" {
  var user = Driver.with_listing("module m tax.py\n  function f 1\n    entry")
  expect user.press("{escape}u\r").contains("Every function is reached.")

  user = Driver.with_listing("module m tax.py\n  function f 1")
  expect user.press("{escape}u").contains("The listing has no entry point.")
}
