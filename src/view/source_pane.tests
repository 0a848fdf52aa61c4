import /src/project { Project }
import /src/source { Source }
import ./driver { Driver, down, left, page_down, right }

test "it says so if a source is missing, or shorter than the listing says" {
  var user = Driver.with_listing("module m gone.py\n function f 3\nmodule n tax.py\n function g 90")
  expect user.press("f").contains("Can't show this file: it's gone")

  screen = user.press("\x7fg")
  expect screen.contains("The file ends before line 90.") and screen.contains("▶90 ~")
}

test "after Tab, the keys move through the source" {
  var user = Driver.new()
  expect user.press("total\r\t{down}").contains("▶17 cents = self.subtotal()")
  expect user.press("{right}{right}").contains("▶17 self.subtotal()")
  expect user.press("{left}{left}{left}g").contains(`▶ 1 """A customer's cart."""`)
  expect user.press("{page_down}{page_down}").contains(`▶31 super().add("scone", 1)`)
}

test "a source that's too short for its listing says so on the lines that it has, too" {
  var user = Driver.with_listing("module m tax.py\n function f 3\n function g 90")
  expect user.press("f\r").contains("The file ends before")
}

test "wherever the cursor is, it warns exactly if a listed line is past the end" {
  (size, listed) = (each(0..4), each(1..4))
  statement = each("function f", "variable v", "use f", "import os")
  var user = Driver.with_listing("module m m.py\n {statement} {listed}")
  user.project = Project.new(user.project.listing(), _ => Source.of("x\n".repeat(size)))
  screen = user.press("m\r\t" + down.repeat(each(0..3)))
  expect screen.contains("Is the listing out of date?") == (listed > size)
}

test "a module with nothing in it may have an empty file" {
  var user = Driver.with_listing("module m m.py")
  user.project = Project.new(user.project.listing(), _ => Source.of(""))
  expect not user.press("\r\tG").contains("The file ends")
}
