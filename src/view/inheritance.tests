// What the screen shows of parents, typed variables, overrides and implicit methods.
import ./driver { Driver }

test "a type inherits by every route, even round a circle, unless it hides the name" {
  var user = Driver.with_listing("""
    module m m.src
      type A 1
        extends D 1
        function f 2
        function g 3
      type B 4
        extends A 4
      type C 5
        extends A 5
        function f 6
      type D 7
        extends B 7
        extends C 7
      function main 8
        use D.f 9
        use D.g 10
        use C.f 11
        use D.h 12
    """)
  _ = user.press("main\r")
  expect user.pane("Callees")[1..] == [
    "├─· f ? 1 of 2 in m.A m.src:9",
    "├─· f ? 2 of 2 in m.C m.src:9",
    "├─· g in m.A m.src:10",
    "├─· f in m.C m.src:11",
    "└─· D.h not found m.src:12",
  ]
}
