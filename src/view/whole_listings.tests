// What the screen shows for listings in which several rules meet.
import ./driver { Driver, escape }

// Finds and opens a name, and returns the rows under it in the tree that has this title.
fn Driver.rows_under(edit self, name: Str, title: Str) -> List<Text> {
  _ = @press("{escape}/{name}\r")
  @pane(title)[1..]
}

test "a TYPE isn't a use, and reaches no implicit methods" {
  var user = Driver.with_listing("""
    module m m.src
      type Base 1
        type Node 2
          function visit 3
      type Sub 4
        extends Base 4
        function init 5
          implicit
      function main 6
        entry
        variable n of Sub.Node 7
        use n.visit 8
    """)
  expect user.rows_under("main", "Callees") == ["└─· visit in m.Base.Node m.src:8"]
  expect user.rows_under("Sub", "Callers").is_empty()
  expect user.unreached() == ["init in m.Sub m.src:5"]
}

test "an extends that's given up keeps its leading part, and any other may guess" {
  var user = Driver.with_listing("""
    module m m.src
      type Root 1
        type Part 2
          type Part 3
      type Tool 4
        function Part 5
      type Sub 6
        extends Root 6
        extends Sub.Part 7
      type Leaf 8
        extends Sub.Part 8
      type Odd 9
        extends gone.Part 9
    """)
  expect user.rows_under("Sub", "Callees") == [
    "├─· Root type in m m.src:6",
    "├─· Sub ↻ recursion type in m m.src:7",
    "└─· Sub.Part not found m.src:7",
  ]
  expect user.rows_under("Leaf", "Callees")
    == ["├─▸ Sub type in m m.src:8", "└─· Part type in m.Root m.src:8"]
  expect user.rows_under("Odd", "Callees") == ["└─· Part guess in m.Tool m.src:9"]
}

test "an extends looks through imports, and one may hide an inherited type" {
  var user = Driver.with_listing("""
    module lib lib.src
      type Base 1
        type Node 2
    module m m.src
      import lib as l 1
      import io 2
      type Sub 3
        extends l.Base 3
        extends io.File 3
        type Twig 4
          extends Node 4
        type Bud 5
          import Node from ext 5
          type Leaf 6
            extends Node 6
    """)
  expect user.rows_under("Twig", "Callees") == ["└─· Node type in lib.Base m.src:4"]
  expect user.rows_under("Leaf", "Callees") == ["└─· ext.Node external m.src:6"]
  expect user.rows_under("Sub", "Callees")
    == ["├─· Base type in lib m.src:3", "└─· io.File external m.src:3"]

  _ = user.press("x")
  expect user.pane("Callees")[1..] == ["└─· Base type in lib m.src:3"]
  expect user.border("Callees") == "Callees 1 hidden"
}

test "a candidate has the same marks in both trees and among Enter's choices" {
  var user = Driver.with_listing("""
    module m m.src
      type Shop 1
        function make 2
      type Outlet 3
        extends Shop 3
        type make 4
          function init 5
            implicit
      type Other 6
        function make 7
      function main 8
        entry
        variable s of Shop 9
        variable s 9
        use s.make 10
    """)
  expect user.rows_under("Other.make", "Callers") == ["└─· main guess ? 3 of 3 entry in m m.src:10"]
  expect user.rows_under("main", "Callees") == [
    "├─· make ? 1 of 3 in m.Shop m.src:10",
    "├─· make override ? 2 of 3 type in m.Outlet m.src:10",
    "├─· init implicit in m.Outlet.make m.src:10",
    "└─· make guess ? 3 of 3 in m.Other m.src:10",
  ]

  _ = user.press("\tjj\r")
  expect user.pane("Names on m.src:10") == [
    "s ? 1 of 2 variable in m.main m.src:9",
    "s ? 2 of 2 variable in m.main m.src:9",
    "make ? 1 of 3 in m.Shop m.src:2",
    "make override ? 2 of 3 type in m.Outlet m.src:4",
    "make guess ? 3 of 3 in m.Other m.src:7",
    "init implicit in m.Outlet.make m.src:5",
  ]
}

test "each way of arriving takes the setting for hiding, and leaves the source where it was" {
  var user = Driver.with_listing("""
    module m m.src
      function spare 1
        use len 2
        use old 3
      function old 4
        use len 5
      function main 6
        entry
        use print 7
    """)
  _ = user.press("main\reju\rx")
  expect user.pane("Callees") == ["▾ spare in m m.src:1", "└─▸ old in m m.src:3"]
  expect user.border("Callees") == "Callees 1 hidden"

  expect user.press("tk\r").contains("╭ m.src:7 ")
  expect user.pane("Callees") == ["▾ main entry in m m.src:6"]
  expect user.border("Callees") == "Callees 1 hidden"
  expect user.press("\r").contains("This is open already.")

  expect user.press("xf").contains("╭ m.src:1 ")
  expect user.pane("Callees")[1..] == ["├─· len not found m.src:2", "└─▸ old in m m.src:3"]
  expect user.border("Callees") == "Callees"
}

test "an entry point reaches only the implicit methods that it has or inherits" {
  var user = Driver.with_listing("""
    module lib lib.src
      type Base 1
        function init 2
          implicit
          use setup 3
      function setup 4
    module m m.src
      import Base from lib 1
      type Plain 2
        function init 3
      type App 4
        entry
        extends Plain 4
        extends Base 4
        type Inner 5
          function init 6
            implicit
    """)
  expect user.rows_under("App", "Callees")
    == ["├─· Plain type in m m.src:4", "└─· Base type in lib m.src:4"]
  expect user.unreached() == ["init in m.Plain m.src:3", "init in m.App.Inner m.src:6"]
}
