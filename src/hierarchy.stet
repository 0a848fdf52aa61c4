// Which types extend which, and where a type gets a name from. A type is known here by its body.
import graph
import ./listing { Listing, ScopeId }
import ./wildcards { Wildcards }

pub data Extension { child: ScopeId, parent: ScopeId }

// It knows only the types that have a parent or a child.
pub type Hierarchy {
  parents: Map<ScopeId, List<ScopeId>> = Map(),
  children: Map<ScopeId, List<ScopeId>> = Map(),
  holders: Map<Text, Set<ScopeId>> = Map(),  // The types that define a name, or import it by name.
  families: Map<ScopeId, Family> = Map(),    // Each is worked out when it's first needed.
}

// A type and its descendants.
type Family {
  members: Set<ScopeId>,
  with_wildcards: List<ScopeId>,
  mixins: Map<ScopeId, List<ScopeId>>,  // Each parent from outside, and the members that extend it.
}

pub fn Hierarchy.empty() -> Hierarchy { Hierarchy {} }

pub fn Hierarchy.new(listing: Listing, extensions: [Extension]) -> Hierarchy {
  var hierarchy = Hierarchy {}
  for each in extensions {
    hierarchy.parents.get_or_insert(each.child, []).push(each.parent)
    hierarchy.children.get_or_insert(each.parent, []).push(each.child)
  }

  for definition in listing.definitions {
    if definition.scope is some(scope) and hierarchy.knows(scope) {
      hierarchy.holders.get_or_insert(definition.name, Set()).add(scope)
    }
  }

  for each in listing.imports {
    if hierarchy.knows(each.scope) and each.imported is not :every_member {
      hierarchy.holders.get_or_insert(each.written_name(), Set()).add(each.scope)
    }
  }

  hierarchy
}

fn Hierarchy.knows(self, body: ScopeId) -> Bool { @parents.has(body) or @children.has(body) }

pub fn Hierarchy.parents_of(self, body: ScopeId) -> [ScopeId] { @parents.get(body) else [] }
pub fn Hierarchy.children_of(self, body: ScopeId) -> [ScopeId] { @children.get(body) else [] }

pub fn Hierarchy.with_ancestors(self, body: ScopeId) -> Set<ScopeId> {
  graph.reachable([body], each => copy @parents_of(each))
}

pub fn Hierarchy.with_descendants(self, bodies: [ScopeId]) -> Set<ScopeId> {
  graph.reachable(bodies, each => copy @children_of(each))
}

// Whether a type defines or imports a name, and so hides what its parents have under it.
fn Hierarchy.holds(self, wildcards: Wildcards, body: ScopeId, name: Str) -> Bool {
  (@holders.get(name) is some(types) and types.has(body))
    or not wildcards.sources(body, name).is_empty()
}

// Returns the types that define or import whatever `starts` have or inherit under a name.
pub fn Hierarchy.sources(
  self,
  wildcards: Wildcards,
  starts: [ScopeId],
  name: Str,
) -> List<ScopeId> {
  searched = graph.reachable(starts, body => {
    if @holds(wildcards, body, name) { List<ScopeId>() } else { copy @parents_of(body) }
  })

  searched.keys().filter(body => @holds(wildcards, body, name))
}

// The same as `sources` for a type and all of its descendants. It may have thousands, of which few
// have any one name. So the search starts from just those, and from the mixins of the rest.
pub fn Hierarchy.family_sources(
  edit self,
  wildcards: Wildcards,
  body: ScopeId,
  name: Str,
) -> List<ScopeId> {
  if not @families.has(body) { @families[body] = @family_of(wildcards, body) }

  family = @families[body]
  var starts = copy family.with_wildcards
  if @holders.get(name) is some(holders) { starts.extend(in_both(holders, family.members)) }
  for mixin, heirs in family.mixins {
    if heirs.any(heir => not @holds(wildcards, heir, name)) { starts.push(mixin) }
  }

  @sources(wildcards, starts, name)
}

fn Hierarchy.family_of(self, wildcards: Wildcards, body: ScopeId) -> Family {
  members = @with_descendants([body])
  var mixins = Map<ScopeId, List<ScopeId>>()
  for member in members {
    for parent in @parents_of(member) {
      if not members.has(parent) { mixins.get_or_insert(parent, []).push(member) }
    }
  }

  with_wildcards = members.keys().filter(member => wildcards.is_importer(member))
  Family { members, with_wildcards, mixins }
}

// It takes time only for the smaller set.
fn in_both(a: Set<ScopeId>, b: Set<ScopeId>) -> List<ScopeId> {
  if a.size <= b.size {
    a.keys().filter(each => b.has(each))
  } else {
    b.keys().filter(each => a.has(each))
  }
}
