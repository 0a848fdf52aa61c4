// What a name means after a dot.
part of resolver

// What a dot looks inside: the modules, types and externals that are named before it, and the types
// of the variables there. It's open if what's there may be something else too.
data Owners { named: List<DefinitionId> = [], held: List<ScopeId> = [], is_open: Bool = false }

// A name after a dot, with what was found before the dot, and the overrides of that.
data Question { owners: Owners, overrides: GroupId? = none, name: Text }

// `meaning` needs no guesses if it's settled. It's inherited if a type that's named before the dot
// only inherits the name.
data Members { meaning: Meaning, is_settled: Bool, is_inherited: Bool }

// Returns what a name may mean after a dot, with any guesses. A guess before the dot settles
// nothing.
fn Resolver.after_dot(
  edit self,
  methods: Methods,
  before: Meaning,
  name: Str,
  at: Location,
) -> Members {
  question = Question { owners: @owners(before.found), overrides: before.overrides, name }
  var members = @answer(question, at)
  is_found = not before.found.is_empty() or before.overrides is not none
  if members.is_settled and is_found and before.guessed_name is none { return members }

  has_guess = methods.named(name).size > members.meaning.method_count(@listing, @overrides)
  if has_guess { members.meaning.guessed_name = name }
  members
}

// An answer that may have overrides is kept, so that the uses which ask for it share their group.
fn Resolver.answer(edit self, question: Question, at: Location) -> Members {
  has_heirs = question.owners.held.any(body => not @hierarchy.children_of(body).is_empty())
  if not has_heirs and question.overrides is none {
    return @members_of(question.owners, question.name, at)
  }

  if @answers.get(question) is some(known) { return known }

  members = @with_overrides(question, at)
  @answers[question] = members
  members
}

// What's found only inside an override is an override too.
fn Resolver.with_overrides(edit self, question: Question, at: Location) -> Members {
  name = question.name
  overriders = if question.overrides is some(group) {
    @overriding_owners(group, question.owners.held)
  } else {
    Owners {}
  }

  direct = @members_of(question.owners, name, at)
  indirect = @members_of(overriders, name, at)
  below = @in_descendants(question.owners.held + overriders.held, name)

  found = direct.meaning.found
  others = in_order(indirect.meaning.found + below).filter(id => not found.has(id))
  Members {
    meaning: Meaning { found, overrides: @overrides.add(@listing, others) },
    is_settled: direct.is_settled and indirect.is_settled,
    is_inherited: direct.is_inherited or indirect.is_inherited,
  }
}

// Returns the owners in a group of overrides, but for types that descend from `held`. Those would
// add no candidate and no guess, and thousands of heirs may each narrow the same variable's type.
fn Resolver.overriding_owners(edit self, group: GroupId, held: List<ScopeId>) -> Owners {
  key = (group, held)
  if @owners_by_group.get(key) is some(known) { return known }

  var owners = @owners(@overrides.members(group))
  covered = @hierarchy.with_descendants(held)
  owners.held.retain(body => not covered.has(body))
  @owners_by_group[key] = owners
  owners
}

fn Resolver.owners(self, ids: [DefinitionId]) -> Owners {
  var owners = Owners {}
  for id in ids {
    if @listing.definitions[id].kind is :module | :type | :external {
      owners.named.push(id)
    } else if @contents.get(id) is some(contents) {
      owners.held.extend(contents.types)
      if contents.is_open { owners.is_open = true }
    } else {
      owners.is_open = true
    }
  }

  owners.held.sort()
  owners.held.dedup()
  owners
}

// Only a module, an external or a type that has or inherits the name settles it.
fn Resolver.members_of(edit self, owners: Owners, name: Str, at: Location) -> Members {
  var found = List<DefinitionId>(), is_settled = not owners.is_open
  for owner in owners.named + owners.held.map(body => @listing.scopes[body].owner) {
    members = @members(owner, name, at)
    if members.is_empty() and @listing.definitions[owner].kind is not :module { is_settled = false }
    found.extend(members)
  }

  is_inherited =
    types_among(@listing, owners.named).any(body => @hierarchy.inherits(@wildcards, body, name))
  Members { meaning: Meaning { found: in_order(found) }, is_settled, is_inherited }
}
