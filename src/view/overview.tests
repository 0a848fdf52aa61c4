import ./driver { Driver, escape }

test "with nothing open, the overview says what was loaded" {
  var user = Driver.new()
  screen = user.press(escape)
  expect screen.contains("Files: 4 (0 unreadable)")
  expect screen.contains("Functions: 16 (3 unreached)")
  expect screen.contains("Uses: 37 (3 ambiguous, 4 not found)")
  expect user.select("/main") == "main entry in checkout checkout.py:6"
}

test "help covers the place until it's closed" {
  var user = Driver.new()
  before = user.press("total\r")
  expect user.press("?").contains("List the trail")
  expect user.press("jb{escape}") == before
}
