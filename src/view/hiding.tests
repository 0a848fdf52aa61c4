// What the screen shows when `x` hides the calls that leave the listing.
import ./driver { Driver, down, end, escape, left, right }

const runner = """
  module m m.src
    import io 1
    function log 2
      use io.write 3
      use len 4
    function work 5
      use len 6
      use log 7
      use work 8
      use io.flush 9
    function main 10
      entry
      use print 11
      use work 12
      use io.exit 13
      use job.run 14
    type Job 15
      function run 16
  """

// Returns the number of the line that the source is on after these keys.
fn Driver.line_after(edit self, keys: Str) -> Int? {
  screen = @press(keys)
  after_mark = try screen.cut_text("▶").1
  (try after_mark.words().first()).to_int()
}

test "x hides the externals and the names that aren't found, and then shows them again" {
  var user = Driver.with_listing(runner)
  user.session.resize((120, 30))
  whole = user.press("main\re*")
  expect user.pane("Callees").size == 11

  _ = user.press("x")
  expect user.pane("Callees") == [
    "▾ main entry in m m.src:10",
    "├─▾ work in m m.src:12",
    "│ ├─▾ log in m m.src:7",
    "│ └─· work ↻ recursion in m m.src:8",
    "└─· run guess in m.Job m.src:14",
  ]
  expect user.border("Callees") == "Callees 6 hidden" and user.border("Callers") == "Callers"

  expect user.press("x") == whole and user.border("Callees") == "Callees"
}

test "moving skips the hidden rows, and unfolding hides more" {
  var user = Driver.with_listing(runner)
  _ = user.press("main\rex")
  expect user.pane("Callees")[1..] == ["├─▸ work in m m.src:12", "└─· run guess in m.Job m.src:14"]
  expect user.border("Callees") == "Callees 2 hidden"
  expect user.select(down) == "├─▸ work in m m.src:12" and user.line_after("") == 12

  _ = user.press(right)
  expect user.pane("Callees")[2..4]
    == ["│ ├─▸ log in m m.src:7", "│ └─· work ↻ recursion in m m.src:8"]
  expect user.border("Callees") == "Callees 4 hidden"
}

test "Right doesn't step out of a row if all that's under it is hidden, and Left folds it" {
  var user = Driver.with_listing(runner)
  expect user.select("main\rex{down}{right}{right}{right}") == "│ ├─▾ log in m m.src:7"
  expect user.select(right) == "│ ├─▾ log in m m.src:7"
  expect user.border("Callees") == "Callees 6 hidden"
  expect user.select(left) == "│ ├─▸ log in m m.src:7"
  expect user.border("Callees") == "Callees 4 hidden"
}

test "hiding the selected row selects the nearest one above it, and the source follows" {
  var user = Driver.with_listing(runner)
  expect user.select("work\re{end}") == "└─· io.flush external m.src:9"
  expect user.select("x") == "└─· work ↻ recursion in m m.src:8" and user.line_after("") == 8
  expect user.select("x") == "├─· work ↻ recursion in m m.src:8" and user.line_after("") == 8
}

test "the nearest row above may be deeper, and past other hidden rows" {
  var user = Driver.with_listing(runner)
  expect user.select("main\re*{end}k") == "├─· io.exit external m.src:13"
  expect user.select("x") == "│ └─· work ↻ recursion in m m.src:8"
}

test "the source doesn't follow if the keys are in the callers or the source" {
  var user = Driver.with_listing(runner)
  (keys, line) = each(("c", 5), ("\t", 9))
  expect user.line_after("work\re{end}{keys}x") == line
  expect user.select("e") == "└─· work ↻ recursion in m m.src:8"
}

test "the source stays where it was moved to, if the selected row still shows" {
  var user = Driver.with_listing(runner)
  expect user.line_after("work\rejj\tgj\t") == 2
  expect user.line_after("x") == 2 and user.select("") == "├─▸ log in m m.src:7"
}

test "the setting holds for whichever name is opened" {
  var user = Driver.with_listing(runner)
  _ = user.press("main\rx/log\r")
  expect user.pane("Callees") == ["▾ log in m m.src:2"]
  expect user.border("Callees") == "Callees 2 hidden"
  expect user.line_after("e") == 2 and user.line_after(right) == 2
  expect user.pane("Callers")[1..] == ["└─▸ work in m m.src:7"]

  _ = user.press("/run\r")
  expect user.border("Callees") == "Callees 0 hidden"
}

test "a stop takes the setting when I come back, and the source is on the line that I left" {
  var user = Driver.with_listing(runner)
  expect user.line_after("log\r/work\re{end}") == 9

  // It's pressed at another stop, before going back, forward or through the trail's list.
  expect user.line_after(each("\rxb", "bxf", "\rxtk\r")) == 9
  expect user.select("") == "└─· work ↻ recursion in m m.src:8"
  expect user.border("Callees") == "Callees 2 hidden"

  _ = user.press("bxf")
  expect user.pane("Callees").size == 5 and user.border("Callees") == "Callees"
}

test "a stop is as I left it if x is pressed twice elsewhere" {
  var user = Driver.with_listing(runner)
  before = user.press("log\r/work\re{end}")
  expect user.press("bxxf") == before and user.select("") == "└─· io.flush external m.src:9"
}

test "the source still leads to an external, which is the top row of both trees" {
  var user = Driver.with_listing(runner)
  expect user.line_after("main\r\t{down}{down}{down}") == 13 and user.line_after("x") == 13

  _ = user.press("\r")
  expect user.pane("Callees") == ["· io.exit external m.src:13"]
  expect user.border("Callees") == "Callees 0 hidden"
  expect user.pane("Callers") == ["▾ io.exit external m.src:13", "└─· main entry in m m.src:13"]
}

test "in Find, x is a letter" {
  var user = Driver.with_listing(runner)
  expect user.select("main\r/exit") == "io.exit external m.src:13"

  _ = user.press(escape)
  expect user.pane("Callees")[1..].size == 4 and user.border("Callees") == "Callees"
}

test "x does nothing in a list or on the help page, which names it" {
  var user = Driver.with_listing(runner)
  before = user.press("main\r")
  expect user.press("{each("u", "t", "?")}x{escape}") == before
  expect user.press("?").contains("x Hide or show the callees")
}

test "an ambiguous use keeps its marks and its choices when one candidate is hidden" {
  var user = Driver.with_listing("""
    module m m.src
      import parse from fast 1
      function parse 2
      function main 3
        use parse 4
    """)
  _ = user.press("main\rx")
  expect user.pane("Callees")[1..] == ["└─· parse ? 1 of 2 in m m.src:4"]

  _ = user.press("\tj\r")
  expect user.pane("Names")
    == ["parse ? 1 of 2 in m m.src:2", "fast.parse ? 2 of 2 external m.src:1"]
}

test "the border's counts of rows above and below leave out the hidden ones" {
  var user = Driver.with_listing(
    "module m m.src\n function g 1\n function f 1\n" + "  use g 2\n  use gone 2\n".repeat(30)
  )
  user.session.resize((80, 24))
  _ = user.press("f\rex")
  expect user.pane("Callees").size == 12 and user.border("Callees") == "Callees ↓19 30 hidden"

  _ = user.press("j".repeat(15))
  expect user.border("Callees") == "Callees ↑9 ↓10 30 hidden"

  user.session.resize((50, 24))
  expect user.press("").contains("↑9 ↓10 30 hidden")
}
