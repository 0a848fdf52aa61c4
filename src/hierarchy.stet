// Which types extend which, and where a type gets a name from. A type is known here by its body.
import graph
import ./listing { Listing, ScopeId }
import ./wildcards { Wildcards }

pub data Extension { child: ScopeId, parent: ScopeId }

// It knows only the types that have a parent or a child.
pub type Hierarchy {
  parents: Map<ScopeId, List<ScopeId>> = Map(),
  children: Map<ScopeId, List<ScopeId>> = Map(),
  holders: Map<Text, Set<ScopeId>> = Map(),  // The types that define a name, or import it by name.
}

pub fn Hierarchy.empty() -> Hierarchy { Hierarchy {} }

pub fn Hierarchy.new(listing: Listing, extensions: [Extension]) -> Hierarchy {
  var hierarchy = Hierarchy {}
  for each in extensions {
    hierarchy.parents.get_or_insert(each.child, []).push(each.parent)
    hierarchy.children.get_or_insert(each.parent, []).push(each.child)
  }

  for definition in listing.definitions {
    if definition.scope is some(scope) and hierarchy.knows(scope) {
      hierarchy.holders.get_or_insert(definition.name, Set()).add(scope)
    }
  }

  for each in listing.imports {
    if hierarchy.knows(each.scope) and each.imported is not :every_member {
      hierarchy.holders.get_or_insert(each.written_name(), Set()).add(each.scope)
    }
  }

  hierarchy
}

fn Hierarchy.knows(self, body: ScopeId) -> Bool { @parents.has(body) or @children.has(body) }

pub fn Hierarchy.parents_of(self, body: ScopeId) -> [ScopeId] { @parents.get(body) else [] }

// Whether a type defines or imports a name, and so hides what its parents have under it.
fn Hierarchy.holds(self, wildcards: Wildcards, body: ScopeId, name: Str) -> Bool {
  (@holders.get(name) is some(types) and types.has(body))
    or not wildcards.sources(body, name).is_empty()
}

// Returns the types that define or import whatever `starts` have or inherit under a name.
pub fn Hierarchy.sources(
  self,
  wildcards: Wildcards,
  starts: [ScopeId],
  name: Str,
) -> List<ScopeId> {
  searched = graph.reachable(starts, body => {
    if @holds(wildcards, body, name) { List<ScopeId>() } else { copy @parents_of(body) }
  })

  searched.keys().filter(body => @holds(wildcards, body, name))
}
