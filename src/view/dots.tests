// What the screen shows of dotted uses that the listing can't settle.
import ./driver { Driver }

const on_a_variable = """
  module m m.src
    type Cart 1
      function add 2
      function clear 3
    type Tally 4
      function add 5
    function add 6
    function main 7
      entry
      variable cart 8
      use cart.add 9
      use cart.size 10
      use Cart.add 11
  """

const inherited = """
  module m m.src
    type Base 1
      function save 2
        use write 3
    type Sub 4
    function write 5
    function main 6
      entry
      use Sub.save 7
  """

test "a method that's called on a variable is reached, and so are its namesakes" {
  var user = Driver.with_listing(on_a_variable)
  _ = user.press("main\r")
  expect user.unreached() == ["clear in m.Cart m.src:3", "add in m m.src:6"]
}

test "an inherited method is reached, and so is what it calls" {
  var user = Driver.with_listing(inherited)
  _ = user.press("main\r")
  expect user.unreached() == ["Every function is reached."]
}
