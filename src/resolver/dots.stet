// What a name with dots means, and which of its leading parts are uses of their own.
part of resolver

// What a dot looks inside: the modules, types and externals that are named before it, and the types
// of the variables there. It's open if what's there may be something else too.
data Owners { named: List<DefinitionId> = [], held: List<ScopeId> = [], is_open: Bool = false }

// A name after a dot, with what was found before the dot, and the overrides of that.
data Question { owners: Owners, overrides: GroupId? = none, name: Text }

// `meaning` needs no guesses if it's settled. It's inherited if a type that's named before the dot
// only inherits the name.
data Answer { meaning: Meaning, is_settled: Bool, is_inherited: Bool }

// What a use means, and before that, each of its leading parts that's a use of its own.
data Lookup { leading: List<(Use, Meaning)>, meaning: Meaning }

// Returns the leading parts, and then the whole.
fn Lookup.parts(take self, take use: Use) -> List<(Use, Meaning)> {
  claim result.last() is some(whole) and whole.0 == use
  claim every written: Listing {
    if is_lookup_of(written, use, old self) { are_parts(written, use, result) }
  }

  @leading.push((use, @meaning))
  @leading
}

// Looks up a use's first name in the scopes, and each other one inside what's before its dot.
fn Resolver.follow_dots(edit self, use: Use, finds_overrides: Bool) -> Lookup {
  claim is_lookup_of(old @listing, use, result)

  // Parents are asked for a name only if they could hide all else that the use may mean.
  claim if not finds_overrides and (old @inherited).is_empty() and not @inherited.is_empty() {
    may_be_lost(old @listing, use)
  }

  spec written = @listing
  var end = use.name.find_or_end('.'), leading = List<(Use, Meaning)>()
  var meaning = Meaning { found: [] }
  if @look_up(use.start(), use.name[..end]) is some(Nearest { scope, ids }) {
    meaning.found = ids
    if finds_overrides {
      meaning.overrides = @overrides_of_plain_name(scope, use.name[..end], use.location)
    }
  }

  while end < use.name.size {
    invariant 0 <= end <= use.name.size and (end == use.name.size or use.name[end] == '.')
    invariant obeys_scopes(written, Use { ..use, name: use.name[..end] }, meaning)
    invariant every part in leading {
      is_part_of(part.0, use) and obeys_scopes(written, part.0, part.1)
    }

    // An inherited method may be a factory, which makes an object of the type that it's called on.
    name = use.name[end + 1..].cut('.').0
    next = @after_dot(meaning, name, use.location)
    if next.is_inherited or @may_be_function_or_variable(meaning) {
      leading.push((Use { ..use, name: use.name[..end] }, meaning))
    }

    meaning = next.meaning
    end += 1 + name.size
  }

  Lookup { leading, meaning }
}

fn Resolver.may_be_function_or_variable(self, meaning: Meaning) -> Bool {
  meaning.guessed_name is not none
    or meaning.may_be(@listing, @overrides, :function)
    or meaning.may_be(@listing, @overrides, :variable)
}

// Returns what a name may mean after a dot, with any guesses. A guess before the dot settles
// nothing.
fn Resolver.after_dot(edit self, before: Meaning, name: Str, at: Location) -> Answer {
  question = Question { owners: @owners(before.found), overrides: before.overrides, name }
  var answer = @answer(question, at)
  is_found = not before.found.is_empty() or before.overrides is not none
  if answer.is_settled and is_found and before.guessed_name is none { return answer }

  has_guess = @methods.named(name).size > answer.meaning.method_count(@listing, @overrides)
  if has_guess { answer.meaning.guessed_name = name }
  answer
}

// An answer that may have overrides is kept, so that the uses which ask for it share their group.
fn Resolver.answer(edit self, question: Question, at: Location) -> Answer {
  has_heirs = question.owners.held.any(body => not @hierarchy.children_of(body).is_empty())
  if not has_heirs and question.overrides is none {
    return @answer_without_overrides(question.owners, question.name, at)
  }

  if @answers.get(question) is some(known) { return known }

  answer = @answer_with_overrides(question, at)
  @answers[question] = answer
  answer
}

fn Resolver.owners(self, ids: [DefinitionId]) -> Owners {
  var owners = Owners {}
  for id in ids {
    if @listing.definitions[id].kind is :module | :type | :external {
      owners.named.push(id)
    } else if @contents.get(id) is some(contents) {
      owners.held.extend(contents.types)
      if contents.is_open { owners.is_open = true }
    } else {
      owners.is_open = true
    }
  }

  owners.held.sort()
  owners.held.dedup()
  owners
}

// Only a module, an external or a type that has or inherits the name settles it.
fn Resolver.answer_without_overrides(edit self, owners: Owners, name: Str, at: Location) -> Answer {
  var found = List<DefinitionId>(), is_settled = not owners.is_open, is_inherited = false
  for position, owner in owners.named + owners.held.map(body => @listing.scopes[body].owner) {
    inside = @look_inside(owner, name, at)
    if inside.ids.is_empty() and @listing.definitions[owner].kind is not :module {
      is_settled = false
    }

    if inside.is_inherited and position < owners.named.size { is_inherited = true }
    found.extend(inside.ids)
  }

  Answer { meaning: Meaning { found: in_order(found) }, is_settled, is_inherited }
}
