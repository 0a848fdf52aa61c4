// The names that each scope has, and the search outward for the nearest scope that has one.
import ./listing { DefinitionId, Listing, Scope, ScopeId }

type Names { parent: ScopeId?, is_dotted: Bool, meanings: Map<Text, List<DefinitionId>> = Map() }

pub type Scopes { tables: List<Names> }
  // Scopes never enclose each other in a circle.
  claim every at, table in @tables {
    if table.parent is some(parent) { Int(parent) < at }
  }

// Whether the scope's own table has this meaning for the name.
pub spec fn Scopes.means(self, scope: ScopeId, name: Str, id: DefinitionId) -> Bool {
  @tables.get(Int(scope)) is some(table) and table.meanings.get(name) is some(ids) and ids.has(id)
}

// Whether there's a table for each of these scopes, with the same parent, and dotted if it is.
pub spec fn Scopes.nests_like(self, scopes: [Scope]) -> Bool {
  @tables.size == scopes.size and every at, scope in scopes {
    @tables[at].parent == scope.parent and @tables[at].is_dotted == scope.is_dotted
  }
}

// Returns the scopes of a listing, each with the names that are defined in it.
pub fn Scopes.new(listing: Listing) -> Scopes {
  claim result.nests_like(listing.scopes)
  claim every scope: ScopeId, name: Text, id: DefinitionId {
    result.means(scope, name, id) == listing.defines(scope, name, id)
  }

  var scopes = Scopes { tables: [] }
  for scope in listing.scopes { scopes.add(scope) }

  for id: DefinitionId, definition in listing.definitions {
    invariant every scope: ScopeId, name: Text, each: DefinitionId {
      scopes.means(scope, name, each)
        == (Int(each) < Int(id) and listing.defines(scope, name, each))
    }

    if definition.scope is some(scope) { scopes.bind(scope, definition.name, id) }
  }

  scopes
}

fn Scopes.add(edit self, scope: Scope) {
  require if scope.parent is some(outer) { Int(outer) < @tables.size }

  @tables.push(Names { parent: scope.parent, is_dotted: scope.is_dotted })
}

// Adds to what a name means in a scope.
pub fn Scopes.bind(edit self, scope: ScopeId, name: Str, meaning: DefinitionId) {
  claim every scopes: List<Scope> { @nests_like(scopes) == (old self).nests_like(scopes) }
  claim every other: ScopeId, word: Text, id: DefinitionId {
    is_added = other == scope and word == name and id == meaning
    @means(other, word, id) == (is_added or (old self).means(other, word, id))
  }

  @tables[Int(scope)].meanings.get_or_insert(name, []).push_unique(meaning)
}

// Returns what a name means in this scope itself, whatever the scopes around it have.
pub fn Scopes.own(self, scope: ScopeId, name: Str) -> [DefinitionId] {
  claim every id: DefinitionId { result.has(id) == @means(scope, name, id) }

  @tables[Int(scope)].meanings.get(name) else []
}

// Whether `outer` is `inner` or a scope around it.
pub spec fn Scopes.encloses(self, outer: ScopeId, inner: ScopeId) -> Bool {
  claim if result { Int(outer) <= Int(inner) }
  decreases Int(inner)

  if outer == inner { return true }
  table = @tables.get(Int(inner)) else return false
  table.parent is some(parent) and Int(parent) < Int(inner) and @encloses(outer, parent)
}

// Whether a use in `inner` can see the names of `outer` without a dot.
pub spec fn Scopes.is_visible(self, outer: ScopeId, inner: ScopeId) -> Bool {
  @encloses(outer, inner) and (outer == inner or @tables.get(Int(outer))?.is_dotted == false)
}

// The tables enclose each other just as the scopes do that they were made from.
pub proof fn nest_alike(tables: Scopes, scopes: [Scope], inner: ScopeId) {
  require tables.nests_like(scopes)
  decreases Int(inner)

  claim every outer: ScopeId {
    tables.encloses(outer, inner) == listing.encloses(scopes, outer, inner)
  }

  if scopes.get(Int(inner))?.parent is some(parent) { nest_alike(tables, scopes, parent) }
}

// Returns the innermost scope that `start` can see, counting itself, in which the name means
// something.
pub fn Scopes.nearest(self, start: ScopeId, name: Str) -> ScopeId? {
  require Int(start) < @tables.size

  claim terminates
  claim if result is some(found) {
    @is_visible(found, start) and not @own(found, name).is_empty()
  }

  // No visible scope that has the name is passed over: any other is around the one that's found.
  claim every other: ScopeId {
    if @is_visible(other, start) and not @own(other, name).is_empty() {
      result is some(found) and @encloses(other, found)
    }
  }

  var scope = start
  while @own(scope, name).is_empty() or (scope != start and @tables[Int(scope)].is_dotted) {
    invariant every other: ScopeId {
      if @encloses(other, scope) { @encloses(other, start) }
    }

    decreases Int(scope)

    scope = try @tables[Int(scope)].parent
  }

  scope
}

// Returns everything that a name may mean where it's used in `start`.
pub fn Scopes.look_up(self, start: ScopeId, name: Str) -> [DefinitionId] {
  // They're all the meanings in the nearest scope, and none from further out.
  claim if @nearest(start, name) is some(found) {
    result == @own(found, name)
  } else {
    result.is_empty()
  }

  if @nearest(start, name) is some(found) { @own(found, name) } else { [] }
}
