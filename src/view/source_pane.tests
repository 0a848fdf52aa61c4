import ./driver { Driver, down, left, page_down, right }

test "it says so if a source is missing, or shorter than the listing says" {
  var user = Driver.with_listing("module m gone.py\n function f 3\nmodule n tax.py\n function g 90")
  expect user.press("f").contains("Can't show this file: it's gone")

  screen = user.press("\x7fg")
  expect screen.contains("The file ends before this line.") and screen.contains("▶90 ~")
}

test "after Tab, the keys move through the source" {
  var user = Driver.new()
  expect user.press("total\r\t{down}").contains("▶17 cents = self.subtotal()")
  expect user.press("{right}{right}").contains("▶17 self.subtotal()")
  expect user.press("{left}{left}{left}g").contains(`▶ 1 """A customer's cart."""`)
  expect user.press("{page_down}{page_down}").contains("▶25 return cents // people")
}

test "a source that's too short for its listing says so on the lines that it has, too" {
  var user = Driver.with_listing("module m tax.py\n function f 3\n function g 90")
  expect user.press("f\r").contains("The file ends before")
}
