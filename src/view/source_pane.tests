import random
import /src/listing { FileId }
import /src/parser
import /src/project { Project }
import /src/source { Source }
import ./driver { Driver, down, left, page_down, right }

test "it says so if a source is missing, or shorter than the listing says" {
  var user = Driver.with_listing("module m gone.py\n function f 3\nmodule n tax.py\n function g 90")
  expect user.press("f").contains("Can't show this file: it's gone")

  screen = user.press("\x7fg")
  expect screen.contains("The file ends before line 90.") and screen.contains("▶90 ~")
}

test "after Tab, the keys move through the source" {
  var user = Driver.new()
  expect user.press("total\r\t{down}").contains("▶17 cents = self.subtotal()")
  expect user.press("{right}{right}").contains("▶17 self.subtotal()")
  expect user.press("{left}{left}{left}g").contains(`▶ 1 """A customer's cart."""`)
  expect user.press("{page_down}{page_down}").contains(`▶31 super().add("scone", 1)`)
}

test "a source that's too short for its listing says so on the lines that it has, too" {
  var user = Driver.with_listing("module m tax.py\n function f 3\n function g 90")
  expect user.press("f\r").contains("The file ends before")
}

test "wherever the cursor is, it warns exactly if a listed line is past the end" {
  (size, listed) = (each(0..4), each(1..4))
  statement = each("function f", "variable v", "use f", "import os")
  var user = Driver.with_listing("module m m.py\n {statement} {listed}")
  user.project = Project.new(user.project.listing(), _ => Source.of("x\n".repeat(size)))
  screen = user.press("m\r\t" + down.repeat(each(0..3)))
  expect screen.contains("Is the listing out of date?") == (listed > size)
}

test "a module with nothing in it may have an empty file" {
  var user = Driver.with_listing("module m m.py")
  user.project = Project.new(user.project.listing(), _ => Source.of(""))
  expect not user.press("\r\tG").contains("The file ends")
}

// Names, spaces, and characters that are wide, invisible, joined or drawn as ?, with | between.
const line_parts = "a|ab|a-b|名|(|-| |   |\t|\u{a0}|e\u{301}|\u{301}\u{301}|\u{200e}|\u{200b}"
const odd_parts = "👩\u{200d}💻|🇫|\u{fe0f}|\x07|\x0c\x0c\x0c|\r|\u{2028}"

test "any stretch of a line shows as it would if all of the line were drawn" (seed: u32) {
  var rng = random.new(seed)
  parts = line_parts.split('|').list() + odd_parts.split('|').list()
  text = List.filled_by(rng.below(150), _ => parts[rng.below(parts.size)]).join("")
  listing = "module m m.c\n function a 1\n function 名 2\n"
  uses = " use ab 1\n use a-b 1\n use 名 1\n"
  plain = Project.new(parser.parse(listing + uses), _ => :lines([text]))
  at = Location { file: FileId(0), line: 1 }
  runs = line_links.colored(plain, at, text, text.size)

  // However often a name is listed, it looks the same.
  project =
    Project.new(parser.parse(listing + uses.repeat(each(1, 100))), _ => plain.sources[at.file])
  for _ in 0..10 {
    (columns, first_column) = (rng.below(40), rng.below(120))
    var frame = Frame.new((columns, 1)), expected = Frame.new((columns, 1))
    draw_lines(edit frame, project, at, first_column)
    expected.put_row(3 - first_column, 0, runs)
    expected.put(0, 0, "▶1 ", strong)
    expect frame.runs() == expected.runs()
  }
}
