// The types that each variable's TYPE gives it.
part of resolver

// The types that a variable's TYPE may mean. It's open if that isn't found, or may mean anything
// else.
data Contents { types: List<ScopeId>, is_open: Bool }

// Works out each variable's types. They're kept aside until the end, so no TYPE looks through a
// variable. Nor does an `extends`, since the parents are linked first.
fn Resolver.link_variable_types(edit self) {
  var contents = Map<DefinitionId, Contents>()
  for variable, type_name in copy @listing.variable_types {
    contents[variable] = @contents_of(variable, type_name)
  }

  @contents = contents
}

fn Resolver.contents_of(edit self, id: DefinitionId, type_name: Str) -> Contents {
  scope = @listing.definitions[id].scope else panic("a variable is in a scope")
  location = @listing.definitions[id].location
  meaning = @follow_dots(Use { name: type_name, scope, location }, finds_overrides: false).meaning
  types = types_among(@listing, meaning.found)
  is_open = types.is_empty() or types.size < meaning.found.size or meaning.guessed_name is not none
  Contents { types, is_open }
}
