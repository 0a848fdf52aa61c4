// Works out each type's parents. An `extends` may name an inherited type, so it needs the answers
// of the `extends` lines in each type that its lookup goes through.
part of resolver

// What an `extends` means by the parents that are known so far, the types among that, and in order,
// the names that types' parents were asked for on the way.
data Trial { lookup: Lookup, types: List<ScopeId>, asked: List<Slot> }

// One attempt to settle every `extends`. A line is known by its position in `lines`.
type Attempt {
  lines: List<Use>,
  by_type: Map<ScopeId, List<Size>>,
  answers: Map<Size, List<ScopeId>> = Map(),  // The parents that each settled line gives.
}

// A line that was given up begins as settled, and gives no parent.
fn Attempt.new(take lines: List<Use>, given_up: Set<Use>) -> Attempt {
  var attempt = Attempt { lines, by_type: Map() }
  for at, line in attempt.lines {
    attempt.by_type.get_or_insert(line.scope, []).push(at)
    if given_up.has(line) { attempt.answers[at] = [] }
  }

  attempt
}

// Gives each type its parents, and returns the parts of each `extends`.
//
// Lines that need their own answers are looked up without the parents that they give. If those
// then change an answer, it may be a type that's hidden. So that line is given up, and the rest
// begin again. Each attempt but the last gives up another line, so this ends.
fn Resolver.link_parents(edit self) -> Map<Use, List<(Use, Meaning)>> {
  claim every line, parts in result { are_parts(old @listing, line, parts) }

  spec written = @listing
  lines = @listing.uses.filter(each => each.role is :extends(_))
  defined = @listing.definitions.size
  var given_up = Set<Use>()
  loop {
    invariant adds_only_externals(written, @listing)
    invariant every line in given_up { may_be_lost(written, line) }

    answers = @settle_all(Attempt.new(lines, given_up))

    // A trial that lacked some parents may have named externals that no line means in the end.
    @listing.definitions.truncate(defined)
    @externals.retain((_, id) => Int(id) < defined)

    known = given_up.size
    var parts = Map<Use, List<(Use, Meaning)>>()
    for at, line in lines {
      invariant adds_only_externals(written, @listing)
      invariant every each in given_up { may_be_lost(written, each) }
      invariant every each, its_parts in parts { are_parts(written, each, its_parts) }

      proof externals_change_no_scope(written, @listing)

      // Only an answer that depends on parents can have changed.
      Trial { lookup, types, asked } = @trial(line)
      if not asked.is_empty() and types != answers[at] { given_up.add(line) }
      if given_up.size > known { continue }  // The next attempt will make the parts.

      meaning = if given_up.has(line) { Meaning { found: [] } } else { lookup.meaning }
      parts[line] = Lookup { leading: lookup.leading, meaning }.parts(line)
    }

    if given_up.size == known { return parts }
    @hierarchy.forget_parents()
  }
}

// Returns the parents that each line gives.
fn Resolver.settle_all(edit self, take attempt: Attempt) -> Map<Size, List<ScopeId>> {
  // Most lines need no other. With those done, the rest don't uncover their needs one at a time.
  for at in 0..attempt.lines.size {
    if attempt.answers.has(at) { continue }

    trial = @trial(attempt.lines[at])
    if @needs(attempt, trial).is_empty() { @settle(edit attempt, [(at, trial.types)]) }
  }

  for at in 0..attempt.lines.size {
    if not attempt.answers.has(at) { @settle_from(edit attempt, at) }
  }

  attempt.answers
}

// Settles a line after all that it needs, and together with those that need it in turn. This is the
// path-based search for strongly connected components. It isn't left to `graph`, because settling
// one line may change what another needs.
fn Resolver.settle_from(edit self, edit attempt: Attempt, first: Size) {
  // `waiting` has the unsettled lines that were met. `starts` divides it into groups, whose lines
  // all need each other, and `path` has the lines that the search is inside.
  var waiting: List<Size> = [first], starts: List<Size> = [0], path: List<Size> = [first]
  var positions = Map.of_pairs([(first, Size(0))])
  while path.last() is some(current) {
    var unmet: Size? = none
    trial = @trial(attempt.lines[current])
    for need in @needs(attempt, trial) {
      position = positions.get(need) else {
        unmet = need
        break
      }

      while starts.last() is some(start) and start > position { _ = starts.pop() }
    }

    if unmet is some(next) {
      positions[next] = waiting.size
      starts.push(waiting.size)
      waiting.push(next)
      path.push(next)
    } else {
      _ = path.pop()
      if starts.last() == positions[current] {
        _ = starts.pop()

        // None of the group sees the parents that the rest give.
        group = waiting.split_off(positions[current])
        answers = group.map(at => (at, @trial(attempt.lines[at]).types))
        @settle(edit attempt, answers)
      }
    }
  }
}

// Gives each line's type the parents that were found for it.
fn Resolver.settle(edit self, edit attempt: Attempt, answers: [(Size, List<ScopeId>)]) {
  for (at, parents) in answers {
    @hierarchy.add(parents.map(parent => Extension { child: attempt.lines[at].scope, parent }))
    attempt.answers[at] = parents
  }
}

// Returns the unsettled lines that could change a trial's answer, in the order that it met them.
fn Resolver.needs(self, attempt: Attempt, trial: Trial) -> List<Size> {
  trial.asked
    .flat_map(slot => @hierarchy.looked_through(@wildcards, slot.scope, slot.name))
    .flat_map(body => (attempt.by_type.get(body) else []).filter(at => not attempt.answers.has(at)))
}

// Looks a line up afresh, since what types inherit may have changed. So all that's in `inherited`
// afterward is what this line asked for.
fn Resolver.trial(edit self, line: Use) -> Trial {
  claim is_lookup_of(old @listing, line, result.lookup)
  claim if not result.asked.is_empty() { may_be_lost(old @listing, line) }

  @inherited.clear()
  lookup = @follow_dots(line, finds_overrides: false)
  Trial { types: types_among(@listing, lookup.meaning.found), asked: @inherited.keys(), lookup }
}
