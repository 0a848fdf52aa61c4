// The types that each variable's TYPE gives it.
part of resolver

// The types that a variable's TYPE may mean. It's open if that isn't found, or may mean anything
// else.
data Contents { types: List<ScopeId>, is_open: Bool }

// Works out each type's parents and each variable's types, and returns the parts of each `extends`.
// The variables' types are kept aside until the end, so none of these names looks through one.
fn Resolver.link_types(edit self, methods: Methods) -> Map<Use, List<(Use, Meaning)>> {
  claim every use, parts in result { are_parts(old @listing, use, parts) }

  spec written = @listing
  lines = @listing.uses.filter(each => each.role is :extends(_))
  given_up = @link_parents(lines)
  var parents = Map<Use, List<(Use, Meaning)>>()
  for use in lines {
    spec before = @listing
    var parts = @parts(methods, use, finds_overrides: false)
    proof externals_change_no_parts(written, before, use, parts)
    if given_up.has(use) { parts[parts.size - 1].1 = Meaning { found: [] } }
    parents[use] = parts
  }

  var contents = Map<DefinitionId, Contents>()
  for variable, type_name in copy @listing.variable_types {
    contents[variable] = @contents_of(methods, variable, type_name)
  }

  @contents = contents
  parents
}

fn Resolver.contents_of(edit self, methods: Methods, id: DefinitionId, type_name: Str) -> Contents {
  scope = @listing.definitions[id].scope else panic("a variable is in a scope")
  location = @listing.definitions[id].location
  parts = @parts(methods, Use { name: type_name, scope, location }, finds_overrides: false)
  meaning = parts[parts.size - 1].1
  types = types_among(@listing, meaning.found)
  is_open = types.is_empty() or types.size < meaning.found.size or meaning.guessed_name is not none
  Contents { types, is_open }
}
