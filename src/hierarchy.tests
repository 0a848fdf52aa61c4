import random
import ./parser

test "a family's sources are those of each descendant in turn" (seed: u32) {
  var rng = random.new(seed)
  count = 1 + rng.below(12)
  insides = ["", "", "", "  function f 1", "  import * from lib 1", "  import * from m 1"]
  types = List.filled_by(count, _ => " type T 1\n{insides[rng.below(insides.size)]}\n")
  listing = parser.parse("module m m.c\n{types.join("")}module lib lib.c\n function f 1")
  bodies = listing.definitions.filter(each => each.kind is :type).filter_map(each => each.body)
  extensions = List.filled_by(rng.below(2 * count), _ => {
    Extension { child: bodies[rng.below(count)], parent: bodies[rng.below(count)] }
  })

  wildcards = Wildcards.new(listing)
  var hierarchy = Hierarchy.new(listing)
  hierarchy.add(extensions)
  for body in bodies {
    var family = Set.of([body])
    for _ in bodies {
      for each in extensions {
        if family.has(each.parent) { family.add(each.child) }
      }
    }

    expected = family.keys().flat_map(member => hierarchy.sources(wildcards, [member], "f"))
    expect Set.of(hierarchy.family_sources(wildcards, body, "f")) == Set.of(expected)
  }
}
