import ./parser

// Returns the lines of the definitions that each use may mean.
fn linked_lines(text: Str) -> List<List<Int>> {
  listing = parser.parse(text)
  scopes = Scopes.new(listing)
  listing.uses.map(use => {
    scopes.look_up(use.scope, use.name).map(id => Int(listing.definitions[id].location.line))
  })
}

test "the nearest scope hides the ones around it" {
  text = """
    module m m.c
      function f 1
      function outer 2
        function f 3
        scope
          variable f 5
          use f 6
        scope
          use f 8
      use f 9
    """
  expect linked_lines(text) == [[5], [3], [1]]
}

test "a use sees nothing in an inner scope, a neighbor or another module" {
  text = """
    module m m.c
      function a 1
        variable x 2
      function b 3
        use x 4
      use x 5
      use y 6
    module n n.c
      variable y 1
    """
  expect linked_lines(text) == [[], [], []]
}

test "every definition in the nearest scope is a candidate, even one after the use" {
  text = """
    module m m.c
      function f 1
      type T 2
        function f 3
        use f 4
        function f 5
    """
  expect linked_lines(text) == [[3, 5]]
}
