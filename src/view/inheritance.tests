// What the screen shows of parents, typed variables, overrides and implicit methods.
import ./driver { Driver }
import ./rows { ambiguous, linked, run }

test "a type inherits by every route, even round a circle, unless it hides the name" {
  var user = Driver.with_listing("""
    module m m.src
      type A 1
        extends D 1
        function f 2
        function g 3
      type B 4
        extends A 4
      type C 5
        extends A 5
        function f 6
      type D 7
        extends B 7
        extends C 7
      function main 8
        use D.f 9
        use D.g 10
        use C.f 11
        use D.h 12
    """)
  _ = user.press("main\r")
  expect user.pane("Callees")[1..] == [
    "├─▸ D type in m m.src:9",
    "├─· f ? 1 of 2 in m.A m.src:9",
    "├─· f ? 2 of 2 in m.C m.src:9",
    "├─▸ D type in m m.src:10",
    "├─· g in m.A m.src:10",
    "├─· f in m.C m.src:11",
    "└─· D.h not found m.src:12",
  ]
}

const template_method = """
  module m m.src
    type Base 1
      dotted
      function run 2
        variable self of Base 2
        use self.step 3
      function step 4
    type Sub 5
      dotted
      extends Base 5
      function step 6
        use Base.step 7
    type Other 8
      function step 9
      function run 10
    function main 11
      entry
      variable job of Sub 12
      use job.run 13
  """

test "a call on a variable may run an override, and one on the type itself may not" {
  var user = Driver.with_listing(template_method)
  _ = user.press("main\re*")
  expect user.pane("Callees")[1..] == [
    "└─▾ run in m.Base m.src:13",
    "├─· step ? 1 of 2 in m.Base m.src:3",
    "└─▾ step override ? 2 of 2 in m.Sub m.src:3",
    "└─· step in m.Base m.src:7",
  ]

  expect user.unreached() == ["step in m.Other m.src:9", "run in m.Other m.src:10"]
  _ = user.press("/Base\r")
  expect user.pane("Callers")[1..] == ["└─· Sub type in m m.src:5"]
  _ = user.press("/Sub\r")
  expect user.pane("Callers").size == 1
}

test "an override is yellow in the source, and marked below it and among Enter's choices" {
  var user = Driver.with_listing(template_method)
  expect user.press("Base.run\r\tj\r").contains("Names on m.src:3")
  expect user.pane("Names") == [
    "self variable in m.Base.run m.src:2",
    "step ? 1 of 2 in m.Base m.src:4",
    "step override ? 2 of 2 in m.Sub m.src:6",
  ]

  // Here it's the only candidate.
  user =
    Driver.with_listing(template_method.replace("step 4", "stop 4").replace("step 9", "stop 9"))
  expect user.press("Base.run\r\tj").contains("self.step may be m.Sub.step (m.src:6, override)")
  expect user.colored(3, "step") == [run("step", ambiguous)]
}

const with_no_dot = """
  module m m.src
    function save 1
    type Base 2
      function save 3
    type Mid 4
      extends Base 4
      function close 5
        entry
        use save 6
    type Leaf 7
      extends Mid 7
      function save 8
    type Side 9
      extends Base 9
      function save 10
  """

test "an inherited name with no dot hides outer scopes, and has the overrides below its heir" {
  var user = Driver.with_listing(with_no_dot)
  _ = user.press("close\r")
  expect user.pane("Callees")[1..]
    == ["├─· save ? 1 of 2 in m.Base m.src:6", "└─· save override ? 2 of 2 in m.Leaf m.src:6"]
  expect user.unreached() == ["save in m m.src:1", "save in m.Side m.src:10"]
}

test "a dotted type's code doesn't see what it inherits" {
  var user = Driver.with_listing(with_no_dot.replace("type Mid 4", "type Mid 4\n    dotted"))
  _ = user.press("close\r")
  expect user.pane("Callees")[1..] == ["└─· save in m m.src:6"]
  expect user.unreached()
    == ["save in m.Base m.src:3", "save in m.Leaf m.src:8", "save in m.Side m.src:10"]
}

test "a chain of variables finds what a descendant inherits from another parent" {
  var user = Driver.with_listing("""
    module lib lib.src
      type Cart 1
        function add 2
      type Order 3
        variable cart of Cart 4
    module m m.src
      import lib 1
      type Logged 2
        function add 3
      type Cart 4
        extends Logged 4
        extends lib.Cart 4
      type Tally 5
        function add 6
      function main 7
        entry
        variable order of lib.Order 8
        use order.cart.add 9
    """)
  _ = user.press("main\r")
  expect user.pane("Callees")[1..]
    == ["├─· add ? 1 of 2 in lib.Cart m.src:9", "└─· add override ? 2 of 2 in m.Logged m.src:9"]
  expect user.unreached() == ["add in m.Tally m.src:6"]
  _ = user.press("/Order.cart\r")
  expect user.pane("Callers")[1..] == ["└─· main entry in m m.src:9"]
}

test "an override isn't a guess, even where its use guesses" {
  var user = Driver.with_listing("""
    module m m.src
      import io 1
      type Shape 2
      type Plot 3
        function area 4
      type Disc 5
        extends Shape 5
        extends Missing 5
        function area 6
      function main 7
        variable s of Shape 8
        variable f of io.File 9
        use f.area 10
        use s.area 11
    """)
  _ = user.press("main\r")
  expect user.pane("Callees")[1..] == [
    "├─· area override ? 2 of 2 in m.Disc m.src:11",
    "├─· area guess ? 1 of 2 in m.Plot m.src:10",
    "├─· area guess ? 2 of 2 in m.Disc m.src:10",
    "└─· area guess ? 1 of 2 in m.Plot m.src:11",
  ]

  _ = user.press("/Disc\r")
  expect user.pane("Callees")[1..]
    == ["├─· Shape type in m m.src:5", "└─· Missing not found m.src:5"]
}

const constructors = """
  module m m.src
    type Base 1
      function init 2
        implicit
      function text 3
        implicit
    type Sub 4
      extends Base 4
      function init 5
        implicit
        use Sub 6
    function main 7
      entry
      use Sub 8
  """

test "a use of a type calls the implicit methods that it has or inherits" {
  var user = Driver.with_listing(constructors)
  _ = user.press("main\reGl")
  expect user.pane("Callees")[1..] == [
    "├─▸ Sub type in m m.src:8",
    "├─· text implicit in m.Base m.src:8",
    "└─▾ init implicit in m.Sub m.src:8",
    "├─▸ Sub type in m m.src:6",
    "├─· text implicit in m.Base m.src:6",
    "└─· init implicit ↻ recursion in m.Sub m.src:6",
  ]

  expect user.unreached() == ["init in m.Base m.src:2"]
  _ = user.press("/text\r")
  expect user.pane("Callers")[1..]
    == ["├─▸ init implicit in m.Sub m.src:6", "└─· main implicit entry in m m.src:8"]
}

test "Enter offers a line's implicit methods, which have no color there" {
  var user = Driver.with_listing(constructors)
  expect user.press("main\r\tj").contains("text → m.Base.text (m.src:3, implicit)")
  _ = user.press("\r")
  expect user.pane("Names") == [
    "Sub type in m m.src:4",
    "text implicit in m.Base m.src:3",
    "init implicit in m.Sub m.src:5",
  ]
  expect user.colored(8, "Sub(text, init)") == [run("Sub", linked), run("(text, init)")]
}

test "a leading part of an extends calls no implicit methods" {
  var user = Driver.with_listing("""
    module m m.src
      type Outer 1
        function init 2
          implicit
        type Inner 3
      function Outer 4
      type Sub 5
        extends Outer.Inner 5
    """)
  _ = user.press("Sub\r")
  expect user.pane("Callees")[1..] == [
    "├─· Outer ? 1 of 2 type in m m.src:5",
    "├─· Outer ? 2 of 2 in m m.src:5",
    "└─· Inner type in m.Outer m.src:5",
  ]
}

test "a type is used, with its implicit methods, before a name that it only inherits" {
  var user = Driver.with_listing("""
    module m m.src
      type Cart 1
        dotted
        function init 2
          implicit
        function create 3
      type Gift 4
        dotted
        extends Cart 4
        function init 5
          implicit
        function wrap 6
      function main 7
        entry
        use Gift.create 8
        use Gift.wrap 9
        use Cart.create 10
    """)
  _ = user.press("main\re")
  expect user.pane("Callees")[1..] == [
    "├─▸ Gift type in m m.src:8",
    "├─· init implicit in m.Gift m.src:8",
    "├─· create in m.Cart m.src:8",
    "├─· wrap in m.Gift m.src:9",
    "└─· create in m.Cart m.src:10",
  ]

  expect user.unreached() == ["init in m.Cart m.src:2"]
  _ = user.press("/Gift\r")
  expect user.pane("Callers")[1..] == ["└─· main entry in m m.src:8"]
  _ = user.press("/Cart\r")
  expect user.pane("Callers")[1..] == ["└─▸ Gift type in m m.src:4"]
}

test "a type that's an entry point reaches its implicit methods, with no row for that" {
  var user = Driver.with_listing("""
    module m m.src
      type Base 1
        function init 2
          implicit
        function text 3
          implicit
      type App 4
        entry
        extends Base 4
        function init 5
          implicit
          use helper 6
        function spare 7
      function helper 8
    """)
  _ = user.press("App\r")
  expect user.unreached() == ["init in m.Base m.src:2", "spare in m.App m.src:7"]
  expect user.pane("Callees")[1..] == ["└─· Base type in m m.src:4"]
  _ = user.press("/App.init\r")
  expect user.pane("Callers") == ["· init in m.App m.src:5"]
}
