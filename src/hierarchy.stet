// Which types extend which, and where a type gets a name from. A type is known here by its body.
import graph
import ./listing { Listing, ScopeId }
import ./wildcards { Wildcards }

type Parents = Map<ScopeId, List<ScopeId>>

pub data Extension { child: ScopeId, parent: ScopeId }

pub type Hierarchy {
  parents: Parents = Map(),
  children: Map<ScopeId, List<ScopeId>> = Map(),
  holders: Map<Text, Set<ScopeId>> = Map(),  // The types that define a name, or import it by name.
  families: Map<ScopeId, Family> = Map(),    // Each is worked out when it's first needed.
}

// A type and its descendants.
type Family {
  members: Set<ScopeId>,
  with_wildcards: List<ScopeId>,
  mixins: Map<ScopeId, List<ScopeId>>,  // Each parent from outside, and the members that extend it.
}

// No type has a parent yet.
pub fn Hierarchy.new(listing: Listing) -> Hierarchy {
  Hierarchy {
    holders: listing.holders(scope => if listing.is_body_of(:type, scope) { scope } else { none }),
  }
}

pub fn Hierarchy.add(edit self, extensions: [Extension]) {
  for each in extensions {
    @parents.get_or_insert(each.child, []).push(each.parent)
    @children.get_or_insert(each.parent, []).push(each.child)
  }

  @families = Map()
}

pub fn Hierarchy.forget_parents(edit self) { self = Hierarchy { holders: @holders } }

pub fn Hierarchy.parents_of(self, body: ScopeId) -> [ScopeId] { @parents.get(body) else [] }
pub fn Hierarchy.children_of(self, body: ScopeId) -> [ScopeId] { @children.get(body) else [] }

pub fn Hierarchy.with_ancestors(self, body: ScopeId) -> Set<ScopeId> {
  graph.reachable([body], each => copy @parents_of(each))
}

pub fn Hierarchy.with_descendants(self, bodies: [ScopeId]) -> Set<ScopeId> {
  graph.reachable(bodies, each => copy @children_of(each))
}

// Whether a type defines or imports a name, and so hides what its parents have under it.
fn Hierarchy.holds(self, wildcards: Wildcards, body: ScopeId, name: Str) -> Bool {
  (@holders.get(name) is some(types) and types.has(body))
    or not wildcards.sources(body, name).is_empty()
}

// Returns the types that define or import whatever `starts` have or inherit under a name.
pub fn Hierarchy.sources(
  self,
  wildcards: Wildcards,
  starts: [ScopeId],
  name: Str,
) -> List<ScopeId> {
  nearest_holders(@parents, starts, body => @holds(wildcards, body, name))
}

// Returns the types whose parents `sources` looks at, which don't have the name themselves.
pub fn Hierarchy.looked_through(
  self,
  wildcards: Wildcards,
  body: ScopeId,
  name: Str,
) -> List<ScopeId> {
  if @holds(wildcards, body, name) { return [] }
  graph
    .reachable([body], each => {
      @parents_of(each).filter(parent => not @holds(wildcards, parent, name))
    })
    .keys()
}

// Whether a search goes on from `child` to `parent`. It doesn't if the child holds the name.
spec fn looks_through(
  parents: Parents,
  holds: fn(ScopeId) -> Bool,
  child: ScopeId,
  parent: ScopeId,
) -> Bool {
  not holds(child) and parents.get(child) is some(each) and each.has(parent)
}

// Whether `types` has `starts`, and each parent that one of its members looks through to.
spec fn is_closed(
  parents: Parents,
  starts: [ScopeId],
  holds: fn(ScopeId) -> Bool,
  types: Set<ScopeId>,
) -> Bool {
  (every start in starts { types.has(start) }) and every child: ScopeId, parent: ScopeId {
    if types.has(child) and looks_through(parents, holds, child, parent) { types.has(parent) }
  }
}

// What's in sight is the least such set, so it's what all of them have.
spec fn is_in_sight(
  parents: Parents,
  starts: [ScopeId],
  holds: fn(ScopeId) -> Bool,
  body: ScopeId,
) -> Bool {
  every types: Set<ScopeId> {
    if is_closed(parents, starts, holds, types) { types.has(body) }
  }
}

fn nearest_holders(
  parents: Parents,
  starts: [ScopeId],
  holds: pure fn(ScopeId) -> Bool,
) -> List<ScopeId> {
  claim terminates

  // Every holder in sight is found, and none that's only behind a type which hides it.
  claim every body: ScopeId {
    result.has(body) == (holds(body) and is_in_sight(parents, starts, holds, body))
  }

  // This isn't left to `graph.reachable`, which can't be proved to end.
  var searched = Set<ScopeId>(), waiting = copy starts
  spec var unsearched = parents.keys()
  while waiting.pop() is some(body) {
    invariant every start in starts { searched.has(start) or waiting.has(start) }
    invariant every child: ScopeId, parent: ScopeId {
      if searched.has(child) and looks_through(parents, holds, child, parent) {
        searched.has(parent) or waiting.has(parent)
      }
    }

    invariant every types: Set<ScopeId>, each: ScopeId {
      if is_closed(parents, starts, holds, types) and (searched.has(each) or waiting.has(each)) {
        types.has(each)
      }
    }

    invariant every child: ScopeId {
      if parents.has(child) { searched.has(child) or unsearched.has(child) }
    }

    decreases (unsearched.size, waiting.size)

    if searched.add(body) and not holds(body) and parents.get(body) is some(next) {
      prove every parent in next { looks_through(parents, holds, body, parent) }
      spec unsearched = unsearched.filter(child => child != body)
      waiting.extend(next)
    }
  }

  prove is_closed(parents, starts, holds, searched)
  prove every body: ScopeId {
    searched.keys().has(body) == is_in_sight(parents, starts, holds, body)
  }

  searched.keys().filter(body => holds(body))
}

// The same as `sources` for a type and all of its descendants. It may have thousands, of which few
// have any one name. So the search starts from just those, and from the mixins of the rest.
pub fn Hierarchy.family_sources(
  edit self,
  wildcards: Wildcards,
  body: ScopeId,
  name: Str,
) -> List<ScopeId> {
  if not @families.has(body) { @families[body] = @family_of(wildcards, body) }

  family = @families[body]
  var starts = copy family.with_wildcards
  if @holders.get(name) is some(holders) { starts.extend(in_both(holders, family.members)) }
  for mixin, heirs in family.mixins {
    if heirs.any(heir => not @holds(wildcards, heir, name)) { starts.push(mixin) }
  }

  @sources(wildcards, starts, name)
}

fn Hierarchy.family_of(self, wildcards: Wildcards, body: ScopeId) -> Family {
  members = @with_descendants([body])
  var mixins = Map<ScopeId, List<ScopeId>>()
  for member in members {
    for parent in @parents_of(member) {
      if not members.has(parent) { mixins.get_or_insert(parent, []).push(member) }
    }
  }

  with_wildcards = members.keys().filter(member => wildcards.is_importer(member))
  Family { members, with_wildcards, mixins }
}

// It takes time only for the smaller set.
fn in_both(a: Set<ScopeId>, b: Set<ScopeId>) -> List<ScopeId> {
  if a.size <= b.size {
    a.keys().filter(each => b.has(each))
  } else {
    b.keys().filter(each => a.has(each))
  }
}
