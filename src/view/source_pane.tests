import ./driver { Driver }

test "it says so if a source is missing, or shorter than the listing says" {
  var user = Driver.with_listing("module m gone.py\n function f 3\nmodule n tax.py\n function g 90")
  expect user.press("f").contains("Can't show this file: it's gone")

  screen = user.press("\x7fg")
  expect screen.contains("The file ends before this line.") and screen.contains("▶90 ~")
}
