// What one name means: inside a module or a type, or in the nearest scope that has it. Every use,
// TYPE and `extends` is looked up through here.
part of resolver

// What one place has under a name. It's inherited if a type has it only from its parents.
data Found { ids: List<DefinitionId> = [], is_inherited: Bool = false }

// The scope where a name with no dots was found, and what it means there, in the listing's order.
data Nearest { scope: ScopeId, ids: List<DefinitionId> }

// Whether these are all that a scope's table has under a name.
spec fn Resolver.are_own(self, scope: ScopeId, name: Str, ids: [DefinitionId]) -> Bool {
  every id: DefinitionId { ids.has(id) == @scopes.means(scope, name, id) }
}

// Whether these are all that a type's parents were found to have under a name that it doesn't
// define.
spec fn Resolver.are_inherited(self, body: ScopeId, name: Str, ids: [DefinitionId]) -> Bool {
  @inherited.get(Slot { scope: body, name }) is some(known) and every id: DefinitionId {
    ids.has(id) == known.has(id) and not @listing.defines(body, name, id)
  }
}

// Returns what a scope defines or imports under a name, or else what it inherits.
fn Resolver.own_or_inherited(edit self, scope: ScopeId, name: Str, may_inherit: Bool) -> Found {
  claim identical(@listing, old @listing) and @scopes.has_all(old @scopes)
  claim every id: DefinitionId {
    if (old @scopes).means(scope, name, id) { result.ids.has(id) }
  }

  // It inherits nothing, and asks for no parents, unless it has some and doesn't define the name.
  claim if may_inherit
      and @listing.scopes.get(Int(scope))?.has_extends == true
      and every id: DefinitionId { not @listing.defines(scope, name, id) } {
    @are_own(scope, name, result.ids) or @are_inherited(scope, name, result.ids)
  } else {
    @are_own(scope, name, result.ids) and identical(@inherited, old @inherited)
  }

  @follow_imports(scope, name)
  own = @scopes.own(scope, name)
  if not own.is_empty() or not may_inherit or not @listing.scopes[scope].has_extends {
    return Found { ids: own }
  }

  ids = @from_parents(scope, name)
  Found { ids, is_inherited: not ids.is_empty() }
}

// Returns all that a type's parents have or inherit under a name.
fn Resolver.from_parents(edit self, body: ScopeId, name: Str) -> List<DefinitionId> {
  slot = Slot { scope: body, name }
  if @inherited.get(slot) is some(known) { return known }

  ids = @meanings_in(@hierarchy.sources(@wildcards, @hierarchy.parents_of(body), name), name)
  @inherited[slot] = ids
  ids
}

// Returns all that these scopes define or import under a name.
fn Resolver.meanings_in(edit self, bodies: [ScopeId], name: Str) -> List<DefinitionId> {
  claim @scopes.has_all(old @scopes)

  var meanings = List<DefinitionId>()
  for body in bodies {
    @follow_imports(body, name)
    meanings.extend(@scopes.own(body, name))
  }

  meanings
}

// Looks for a name with no dots, and asks for no parents beyond the nearest scope that has it.
fn Resolver.look_up(edit self, start: ScopeId, name: Str) -> Nearest? {
  // It keeps every meaning that one visible scope has or inherits, and adds none.
  claim if result is some(nearest) {
    listing.is_visible(@listing.scopes, nearest.scope, start)
      and not nearest.ids.is_empty()
      and (@are_own(nearest.scope, name, nearest.ids)
        or (@listing.may_inherit(nearest.scope)
          and @are_inherited(nearest.scope, name, nearest.ids)))
  }

  // No visible scope that has the name is passed over: any other is around the one that's found.
  claim every other: ScopeId, id: DefinitionId {
    if listing.is_visible(@listing.scopes, other, start) and (old @scopes).means(other, name, id) {
      result is some(nearest) and listing.encloses(@listing.scopes, other, nearest.scope)
    }
  }

  // Parents are asked for the name only if they could hide each definition of it.
  claim if (old @inherited).is_empty() and not @inherited.is_empty() {
    has_all_nearest(old @listing, start, name, [])
  }

  spec before = self
  var scope = start
  loop {
    invariant identical(@listing, before.listing) and @scopes.has_all(before.scopes)
    invariant listing.encloses(@listing.scopes, scope, start)
    invariant every outer: ScopeId {
      if listing.encloses(@listing.scopes, outer, scope) {
        listing.encloses(@listing.scopes, outer, start)
      }
    }

    invariant every other: ScopeId, id: DefinitionId {
      if listing.is_visible(@listing.scopes, other, start)
          and before.scopes.means(other, name, id) {
        listing.encloses(@listing.scopes, other, scope)
      }
    }

    invariant if before.inherited.is_empty() and not @inherited.is_empty() {
      has_all_nearest(@listing, start, name, [])
    }

    decreases Int(scope)

    is_dotted = @listing.scopes[scope].is_dotted
    if not is_dotted or scope == start {
      found = @own_or_inherited(scope, name, may_inherit: not is_dotted)
      if not found.ids.is_empty() { return Nearest { scope, ids: in_order(found.ids) } }
    }

    scope = try @listing.scopes[scope].parent
  }
}

// Returns what `owner.name` may mean. Unlike a plain name, it isn't looked for further out.
fn Resolver.look_inside(edit self, owner: DefinitionId, name: Str, at: Location) -> Found {
  definition = @listing.definitions[owner]
  match definition.kind {
    :module | :type => {
      body = definition.body else panic("a module or a type has a body")
      @own_or_inherited(body, name, may_inherit: true)
    }
    :external => Found { ids: [@external("{definition.name}.{name}", at)] }
    :function | :variable => Found {}
  }
}

// Returns the bodies of those that are types.
fn types_among(listing: Listing, ids: [DefinitionId]) -> List<ScopeId> {
  ids.filter_map(id => {
    if listing.definitions[id].kind is :type { listing.definitions[id].body } else { none }
  })
}
