// What a name may also mean in the descendants of a type.
part of resolver

// A name that's found in a type which isn't dotted has the overrides that it would on a variable of
// that type.
fn Resolver.overrides_of_plain_name(edit self, body: ScopeId, name: Str, at: Location) -> GroupId? {
  if @listing.scopes[body].is_dotted or @hierarchy.children_of(body).is_empty() { return none }

  @answer(Question { owners: Owners { held: [body] }, name }, at).meaning.overrides
}

// What's found only inside an override is an override too.
fn Resolver.answer_with_overrides(edit self, question: Question, at: Location) -> Answer {
  name = question.name
  overriders = if question.overrides is some(group) {
    @overriding_owners(group, question.owners.held)
  } else {
    Owners {}
  }

  direct = @answer_without_overrides(question.owners, name, at)
  indirect = @answer_without_overrides(overriders, name, at)
  below = @in_descendants(question.owners.held + overriders.held, name)

  found = direct.meaning.found
  others = in_order(indirect.meaning.found + below).filter(id => not found.has(id))
  Answer {
    meaning: Meaning { found, overrides: @overrides.add(@listing, others) },
    is_settled: direct.is_settled and indirect.is_settled,
    is_inherited: direct.is_inherited or indirect.is_inherited,
  }
}

// Returns the owners in a group of overrides, but for types that descend from `held`. Those would
// add no candidate and no guess, and thousands of heirs may each narrow the same variable's type.
fn Resolver.overriding_owners(edit self, group: GroupId, held: List<ScopeId>) -> Owners {
  key = (group, held)
  if @owners_by_group.get(key) is some(known) { return known }

  var owners = @owners(@overrides.ids_in(group))
  covered = @hierarchy.with_descendants(held)
  owners.held.retain(body => not covered.has(body))
  @owners_by_group[key] = owners
  owners
}

// Returns all that these types and their descendants have or inherit under a name.
fn Resolver.in_descendants(edit self, bodies: [ScopeId], name: Str) -> List<DefinitionId> {
  var sources = List<ScopeId>()
  for body in bodies {
    sources.extend(@hierarchy.family_sources(@wildcards, body, name))
  }

  @meanings_in(sources, name)
}
