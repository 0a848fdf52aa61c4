// What names mean through the parents and the descendants of types.
part of resolver

// The types that a variable's TYPE may mean. It's open if that isn't found, or may mean anything
// else.
data Contents { types: List<ScopeId>, is_open: Bool }

// Works out each type's parents and each variable's types, and returns the parts of each `extends`.
// The variables' types are kept aside until the end, so none of these names looks through one.
fn Resolver.link_types(edit self, methods: Methods) -> Map<Use, List<(Use, Meaning)>> {
  claim every use, parts in result { are_parts(old @listing, use, parts) }

  spec written = @listing
  lines = @listing.uses.filter(each => each.role is :extends(_))
  given_up = @link_parents(lines)
  var parents = Map<Use, List<(Use, Meaning)>>()
  for use in lines {
    spec before = @listing
    var parts = @parts(methods, use, with_overrides: false)
    proof externals_change_no_parts(written, before, use, parts)
    if given_up.has(use) { parts[parts.size - 1].1 = Meaning { found: [] } }
    parents[use] = parts
  }

  var contents = Map<DefinitionId, Contents>()
  for variable, type_name in copy @listing.variable_types {
    contents[variable] = @contents_of(methods, variable, type_name)
  }

  @contents = contents
  parents
}

fn Resolver.contents_of(edit self, methods: Methods, id: DefinitionId, type_name: Str) -> Contents {
  scope = @listing.definitions[id].scope else panic("a variable is in a scope")
  location = @listing.definitions[id].location
  parts = @parts(methods, Use { name: type_name, scope, location }, with_overrides: false)
  meaning = parts[parts.size - 1].1
  types = types_among(@listing, meaning.found)
  is_open = types.is_empty() or types.size < meaning.found.size or meaning.guessed_name is not none
  Contents { types, is_open }
}

// Returns the bodies of those that are types.
fn types_among(listing: Listing, ids: [DefinitionId]) -> List<ScopeId> {
  ids.filter_map(id => {
    if listing.definitions[id].kind is :type { listing.definitions[id].body } else { none }
  })
}

// Binds what a type inherits under this name, if its code sees that with no dot.
fn Resolver.follow_parents(edit self, scope: ScopeId, name: Str) {
  if not @listing.scopes[scope].has_extends or @listing.scopes[scope].is_dotted { return }
  if not @scopes.own(scope, name).is_empty() { return }

  for meaning in @inherited(scope, name) { @scopes.bind(scope, name, meaning) }
}

// Returns all that a type's parents have or inherit under a name.
fn Resolver.inherited(edit self, body: ScopeId, name: Str) -> List<DefinitionId> {
  @meanings_in(@hierarchy.sources(@wildcards, @hierarchy.parents_of(body), name), name)
}

// Returns all that these types and their descendants have or inherit under a name.
fn Resolver.in_descendants(edit self, bodies: [ScopeId], name: Str) -> List<DefinitionId> {
  var sources = List<ScopeId>()
  for body in bodies {
    sources.extend(@hierarchy.family_sources(@wildcards, body, name))
  }

  @meanings_in(sources, name)
}

// A name that's found in a type which isn't dotted has the overrides that it would on a variable of
// that type. It has to have been looked up already.
fn Resolver.overrides_of_plain_name(
  edit self,
  start: ScopeId,
  name: Str,
  at: Location,
) -> GroupId? {
  body = try @scopes.nearest(start, name)
  if @listing.scopes[body].is_dotted or @hierarchy.children_of(body).is_empty() { return none }

  @answer(Question { owners: Owners { held: [body] }, name }, at).meaning.overrides
}

fn Resolver.meanings_in(edit self, bodies: [ScopeId], name: Str) -> List<DefinitionId> {
  var meanings = List<DefinitionId>()
  for body in bodies {
    @follow_imports(body, name)
    meanings.extend(@scopes.own(body, name))
  }

  meanings
}
