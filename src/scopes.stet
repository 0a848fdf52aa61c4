// The names that each scope has: those that it defines, and those that imports have been found to
// give it.
import ./listing { DefinitionId, Listing, ScopeId }

pub type Scopes { tables: List<Map<Text, List<DefinitionId>>> }

// Whether the scope's own table has this meaning for the name.
pub spec fn Scopes.means(self, scope: ScopeId, name: Str, id: DefinitionId) -> Bool {
  @tables.get(Int(scope)) is some(table) and table.get(name) is some(ids) and ids.has(id)
}

// Whether no table has lost a meaning since `earlier`.
pub spec fn Scopes.has_all(self, earlier: Scopes) -> Bool {
  every scope: ScopeId, name: Text, id: DefinitionId {
    if earlier.means(scope, name, id) { @means(scope, name, id) }
  }
}

// Returns the scopes of a listing, each with the names that are defined in it.
pub fn Scopes.new(listing: Listing) -> Scopes {
  claim every scope: ScopeId, name: Text, id: DefinitionId {
    result.means(scope, name, id) == listing.defines(scope, name, id)
  }

  var scopes = Scopes { tables: listing.scopes.map(_ => Map<Text, List<DefinitionId>>()) }
  for id: DefinitionId, definition in listing.definitions {
    invariant every scope: ScopeId, name: Text, each: DefinitionId {
      scopes.means(scope, name, each)
        == (Int(each) < Int(id) and listing.defines(scope, name, each))
    }

    if definition.scope is some(scope) { scopes.bind(scope, definition.name, id) }
  }

  scopes
}

// Adds to what a name means in a scope.
pub fn Scopes.bind(edit self, scope: ScopeId, name: Str, meaning: DefinitionId) {
  claim every other: ScopeId, word: Text, id: DefinitionId {
    is_added = other == scope and word == name and id == meaning
    @means(other, word, id) == (is_added or (old self).means(other, word, id))
  }

  @tables[Int(scope)].get_or_insert(name, []).push_unique(meaning)
}

// Returns what a name means in this scope itself, whatever the scopes around it have.
pub fn Scopes.own(self, scope: ScopeId, name: Str) -> [DefinitionId] {
  claim every id: DefinitionId { result.has(id) == @means(scope, name, id) }

  @tables[Int(scope)].get(name) else []
}
