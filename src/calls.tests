import ./parser
import ./random_programs
import ./resolver

const program = """
  module m m.c
    function main 1
      use count 2
      scope
        use twin 4
      use missing 5
      use helper 6
    function helper 8
    variable count 9
    function twin 10
    variable twin 11
    use helper 12
  """

// Returns the line of each link's use, and the line of the definition at its far end.
fn lines(name: Str, direction: Direction) -> List<(Int, Int?)> {
  resolved = resolver.resolve(parser.parse(program))
  definitions = resolved.listing.definitions
  at = definitions.find_where(definition => definition.name == name) else panic("no such name")
  Calls.new(resolved).links(resolved, DefinitionId(at), direction).map(link => {
    far_line = link.definition.map(id => Int(resolved.listing.definitions[id].location.line))
    (Int(link.origin.location(resolved.listing).line), far_line)
  })
}

test "callees have every candidate, and names that weren't found, but no plain variables" {
  expect lines("main", :callees) == [(4, 10), (4, 11), (5, none), (6, 8)]
}

test "callers include a module's own code, and a use that's ambiguous" {
  expect lines("helper", :callers) == [(6, 1), (12, 1)]
  expect lines("twin", :callers) == [(4, 1)]
  expect lines("count", :callers) == [(2, 1)]
  expect lines("main", :callers).is_empty()
}

test "a function's callers are the definitions that have it as a callee" (seed: u32) {
  resolved = resolver.resolve(parser.parse(random_programs.each_program(seed).text))
  calls = Calls.new(resolved)
  for id: DefinitionId, definition in resolved.listing.definitions {
    for direction in Direction.all {
      links = calls.links(resolved, id, direction)
      expect calls.has_links(resolved, id, direction) == not links.is_empty()
    }

    if definition.kind is not :function { continue }

    var expected = List<Link>()
    for caller: DefinitionId, _ in resolved.listing.definitions {
      for link in calls.links(resolved, caller, :callees) {
        if link.definition == id { expected.push(Link { ..link, definition: caller }) }
      }
    }

    expect calls.links(resolved, id, :callers) == expected.sorted_by(
      link => (link.origin is :use(_, :guess), link.origin.use_id() else panic("it's a use"))
    )
  }
}
