// What one name means: inside a module or a type, or in the nearest scope that has it.
part of resolver

// Whether these are the name's meanings in the nearest visible table that has any.
spec fn Resolver.are_nearest(self, start: ScopeId, name: Str, ids: [DefinitionId]) -> Bool {
  every id: DefinitionId {
    ids.has(id) == any scope: ScopeId {
      @scopes.is_visible(scope, start)
        and @scopes.means(scope, name, id)
        and every other: ScopeId, rival: DefinitionId {
          if @scopes.is_visible(other, start) and @scopes.means(other, name, rival) {
            @scopes.encloses(other, scope)
          }
        }
    }
  }
}

fn Resolver.look_up(edit self, start: ScopeId, name: Str) -> List<DefinitionId> {
  // It keeps every candidate that the lookup returns, and adds none.
  claim @are_nearest(start, name, result)

  var around: ScopeId? = start
  while around is some(scope) {
    @follow_imports(scope, name)
    @follow_parents(scope, name)
    around = @listing.scopes[scope].parent
  }

  in_order(@scopes.look_up(start, name))
}

// Binds what a type inherits under this name, if its code sees that with no dot.
fn Resolver.follow_parents(edit self, scope: ScopeId, name: Str) {
  if not @listing.scopes[scope].has_extends or @listing.scopes[scope].is_dotted { return }
  if not @scopes.own(scope, name).is_empty() { return }

  for meaning in @inherited(scope, name) { @scopes.bind(scope, name, meaning) }
}

// Returns what `owner.name` may mean. Unlike a plain name, it isn't looked for further out.
fn Resolver.look_inside(
  edit self,
  owner: DefinitionId,
  name: Str,
  at: Location,
) -> List<DefinitionId> {
  definition = @listing.definitions[owner]
  match definition.kind {
    :module | :type => {
      body = definition.body else panic("a module or a type has a body")
      @follow_imports(body, name)
      if @scopes.own(body, name).is_empty() { return @inherited(body, name) }
      @scopes.own(body, name)
    }
    :external => [@external("{definition.name}.{name}", at)]
    :function | :variable => []
  }
}

// Returns all that a type's parents have or inherit under a name.
fn Resolver.inherited(edit self, body: ScopeId, name: Str) -> List<DefinitionId> {
  @meanings_in(@hierarchy.sources(@wildcards, @hierarchy.parents_of(body), name), name)
}

fn Resolver.meanings_in(edit self, bodies: [ScopeId], name: Str) -> List<DefinitionId> {
  var meanings = List<DefinitionId>()
  for body in bodies {
    @follow_imports(body, name)
    meanings.extend(@scopes.own(body, name))
  }

  meanings
}

// Returns the bodies of those that are types.
fn types_among(listing: Listing, ids: [DefinitionId]) -> List<ScopeId> {
  ids.filter_map(id => {
    if listing.definitions[id].kind is :type { listing.definitions[id].body } else { none }
  })
}
