// The methods that a use of a type, or an entry point, calls without naming them.
part of resolver

// Returns the names of the implicit methods that each type defines.
fn implicit_names(listing: Listing) -> Map<ScopeId, List<Text>> {
  var names = Map<ScopeId, List<Text>>()
  for definition in listing.definitions {
    if definition.is_implicit and definition.scope is some(body) {
      names.get_or_insert(body, []).push(definition.name)
    }
  }

  names
}

// Returns the parts of a use, each followed by its implicit uses.
fn Resolver.parts_and_implicit_uses(edit self, use: Use) -> List<(Use, Meaning)> {
  claim are_parts(old @listing, use, result)

  parts = @follow_dots(use, finds_overrides: true).parts(use)
  if @implicit_names.is_empty() { return parts }

  var all = List<(Use, Meaning)>()
  for part in parts {
    all.push(part)
    called = @implicit_methods(part.1, use.location)
    all.extend(called.map(id => {
      (Use { ..use, name: @listing.definitions[id].name, role: :implicit }, Meaning { found: [id] })
    }))
  }

  all
}

// Returns the implicit methods of each type that's an entry point.
fn Resolver.entry_methods(edit self) -> List<DefinitionId> {
  var methods = List<DefinitionId>()
  for at in 0..@listing.definitions.size {
    Definition { is_entry, location, .. } = @listing.definitions[at]
    if is_entry {
      methods.extend(@implicit_methods(Meaning { found: [DefinitionId(at)] }, location))
    }
  }

  methods
}

// Returns those that any type among the candidates has or inherits, in the listing's order.
fn Resolver.implicit_methods(edit self, meaning: Meaning, at: Location) -> List<DefinitionId> {
  if not meaning.may_be(@listing, @overrides, :type) { return [] }
  if @implicit_calls.get(meaning) is some(known) { return known }

  var inside = List<DefinitionId>()
  for body in types_among(@listing, meaning.found + @overrides.ids_in(meaning.overrides)) {
    var names = Set<Text>()
    for each in @hierarchy.with_ancestors(body) { names.extend(@implicit_names.get(each) else []) }
    for name in names {
      inside.extend(@look_inside(@listing.scopes[body].owner, name, at).ids)
    }
  }

  called = in_order(inside).filter(id => @listing.definitions[id].is_implicit)
  @implicit_calls[meaning] = called
  called
}
