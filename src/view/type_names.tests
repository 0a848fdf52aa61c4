// What the screen shows where a TYPE or an `extends` names an inherited type.
import ./driver { Driver }

test "a TYPE means an inherited type wherever a use would" {
  (type_name, mark, is_inherited) = each(
    ("Node", "", true),
    ("Sub.Node", "", true),
    ("Sub.Node", "dotted", true),
    ("Node", "dotted", false),
  )
  var user = Driver.with_listing("""
    module m m.src
      type Node 1
        function visit 2
      type Base 3
        type Node 4
          function visit 5
      type Sub 6
        {mark}
        extends Base 6
        function go 7
          entry
          variable n of {type_name} 8
          use n.visit 9
    """)
  _ = user.press("go\r")
  if is_inherited {
    expect user.pane("Callees")[1..] == ["└─· visit in m.Base.Node m.src:9"]
    expect user.unreached() == ["visit in m.Node m.src:2"]
  } else {
    expect user.pane("Callees")[1..] == ["└─· visit in m.Node m.src:9"]
    expect user.unreached() == ["visit in m.Base.Node m.src:5"]
  }
}

test "an extends means an inherited type, even one that's listed after it" {
  var user = Driver.with_listing("""
    module m m.src
      type Leaf 1
        extends Sub.Twig 1
        function visit 2
      type Sub 3
        extends Base 3
        type Twig 4
          extends Node 4
      type Node 5
        function visit 6
      type Base 7
        type Node 8
          function visit 9
      type Bud 10
        extends Sub.Node 10
      function main 11
        entry
        variable n of Base.Node 12
        use n.visit 13
        use Bud.visit 14
    """)
  _ = user.press("Twig\r")
  expect user.pane("Callees")[1..] == ["└─· Node type in m.Base m.src:4"]
  _ = user.press("/Bud\r")
  expect user.pane("Callees")[1..]
    == ["├─▸ Sub type in m m.src:10", "└─· Node type in m.Base m.src:10"]
  _ = user.press("/main\re")
  expect user.pane("Callees")[1..] == [
    "├─· visit override ? 1 of 2 in m.Leaf m.src:13",
    "├─· visit ? 2 of 2 in m.Base.Node m.src:13",
    "├─▸ Bud type in m m.src:14",
    "└─· visit in m.Base.Node m.src:14",
  ]

  expect user.unreached() == ["visit in m.Node m.src:6"]
}

test "an extends that only its own answer could give a meaning isn't found" {
  var user = Driver.with_listing("""
    module m m.src
      type P 1
        extends Q.X 1
      type Q 2
        extends P.X 2
      type R 3
        extends R.X 3
    """)
  (name, parent, line) = each(("P", "Q.X", 1), ("Q", "P.X", 2), ("R", "R.X", 3))
  _ = user.press("{name}\r")
  expect user.pane("Callees")[1..] == ["└─· {parent} not found m.src:{line}"]
}
