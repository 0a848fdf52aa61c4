// What the screen shows of dotted uses that the listing can't settle.
import ./driver { Driver }
import ./rows { ambiguous, run }

const on_a_variable = """
  module m m.src
    type Cart 1
      function add 2
      function clear 3
    type Tally 4
      function add 5
    function add 6
    function main 7
      entry
      variable cart 8
      use cart.add 9
      use cart.size 10
      use Cart.add 11
  """

const inherited = """
  module m m.src
    type Base 1
      function save 2
        use write 3
    type Sub 4
    function write 5
    function main 6
      entry
      use Sub.save 7
  """

test "a method that's called on a variable is reached, and so are its namesakes" {
  var user = Driver.with_listing(on_a_variable)
  _ = user.press("main\r")
  expect user.unreached() == ["clear in m.Cart m.src:3", "add in m m.src:6"]
}

test "an inherited method is reached, and so is what it calls" {
  var user = Driver.with_listing(inherited)
  _ = user.press("main\r")
  expect user.unreached() == ["Every function is reached."]
}

test "guesses are marked, and come after the other uses" {
  var user = Driver.with_listing(on_a_variable)
  _ = user.press("main\r")
  expect user.pane("Callees")[1..] == [
    "├─· cart.size not found m.src:10",
    "├─· add in m.Cart m.src:11",
    "├─· add guess ? 1 of 2 in m.Cart m.src:9",
    "└─· add guess ? 2 of 2 in m.Tally m.src:9",
  ]

  _ = user.press("/Cart.add\r")
  expect user.pane("Callers")[1..]
    == ["├─· main entry in m m.src:11", "└─· main guess ? 1 of 2 entry in m m.src:9"]
}

test "a guess doesn't look sure anywhere, even if it's the only candidate" {
  var user = Driver.with_listing(inherited + "\n    use write 7")
  expect user.press("main\rej").contains("write → m.write (m.src:5)")
  expect user.select("j") == "└─▸ save guess in m.Base m.src:7"
  expect user.press("").contains("Sub.save may be m.Base.save (m.src:2, guess)")
  expect user.colored(7, "Sub.save") == [run("Sub."), run("save", ambiguous)]

  expect user.press("?").contains("Uses: 3 (0 ambiguous, 0 not found), 1 with guesses")
  _ = user.press("?\t\r")
  expect user.pane("Names") == ["save guess in m.Base m.src:2", "write in m m.src:5"]
}

test "Enter follows a guess that's a line's only link" {
  var user = Driver.with_listing(inherited)
  expect user.press("main\r\tj\r").starts_with("main › save\n")
}

test "a sure candidate keeps its number among guesses" {
  var user = Driver.with_listing(on_a_variable + "\n  variable Tally 12\n  use Tally.add 13")
  _ = user.press("m\re")
  expect user.pane("Callees").last_items(2)
    == ["├─· add ? 2 of 2 in m.Tally m.src:13", "└─· add guess ? 1 of 2 in m.Cart m.src:13"]
}

test "* leaves a guess folded, unless it's pressed on one" {
  var user = Driver.with_listing(inherited)
  _ = user.press("main\re*")
  expect user.pane("Callees")[1..] == ["└─▸ save guess in m.Base m.src:7"]

  _ = user.press("j*")
  expect user.pane("Callees")[1..] == ["└─▾ save guess in m.Base m.src:7", "└─· write in m m.src:3"]
}

test "a function that's used before a dot is called, even if it's a guess" {
  var user = Driver.with_listing("""
    module lib lib.src
    module m m.src
      import lib 1
      import os 2
      type File 3
        function open 4
        function total 5
      function handler 6
      function main 7
        entry
        use handler.call 8
        use lib.open 9
        use os.open 10
        use order.total.cents 11
    """)
  _ = user.press("main\r")
  expect user.unreached() == ["open in m.File m.src:4"]
  expect user.pane("Callees")[1..] == [
    "├─· handler in m m.src:8",
    "├─· handler.call not found m.src:8",
    "├─· lib.open not found m.src:9",
    "├─· os.open external m.src:10",
    "├─· order.total.cents not found m.src:11",
    "└─· total guess in m.File m.src:11",
  ]
}

test "a variable that's used before a dot has callers" {
  var user = Driver.with_listing(on_a_variable)
  _ = user.press("main.cart\r")
  expect user.pane("Callers")[1..]
    == ["├─· main entry in m m.src:9", "└─· main entry in m m.src:10"]
}

test "a name before a dot that may be a variable is a use of all that it may mean" {
  var user = Driver.with_listing("""
    module m m.src
      type Cart 1
        function add 2
      type Tally 3
        function add 4
      variable Cart 5
      function main 6
        use Cart.add 7
    """)
  _ = user.press("main\r")
  expect user.pane("Callees")[1..] == [
    "├─· Cart ? 1 of 2 type in m m.src:7",
    "├─· Cart ? 2 of 2 variable in m m.src:7",
    "├─· add ? 1 of 2 in m.Cart m.src:7",
    "└─· add guess ? 2 of 2 in m.Tally m.src:7",
  ]
}
