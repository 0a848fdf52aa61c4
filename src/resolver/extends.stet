// Works out each type's parents. An `extends` may name an inherited type, so it needs the answers
// of the `extends` lines in each type that its lookup goes through.
part of resolver

// The types that an `extends` means by the parents that are known so far, and in order, the types
// whose parents were asked for on the way.
data Trial { types: List<ScopeId>, asked: List<ScopeId> }

// One attempt to settle every `extends`. A line is known by its position in `lines`.
type Attempt {
  lines: List<Use>,
  by_type: Map<ScopeId, List<Size>>,
  answers: Map<Size, List<ScopeId>> = Map(),  // The parents that each settled line gives.
}

fn Attempt.new(take lines: List<Use>) -> Attempt {
  var by_type = Map<ScopeId, List<Size>>()
  for at, line in lines { by_type.get_or_insert(line.scope, []).push(at) }
  Attempt { lines, by_type }
}

// Returns the unsettled lines that could change a trial's answer, in the order that it met them.
fn Attempt.needs(self, trial: Trial) -> List<Size> {
  trial.asked.flat_map(body => (@by_type.get(body) else []).filter(at => not @answers.has(at)))
}

// Whether the rule of the nearest scope allows a line to mean nothing.
spec fn may_be_lost(written: Listing, line: Use) -> Bool {
  obeys_scopes(written, line, Meaning { found: [] })
}

// Gives each type its parents, and returns the lines that were given up, which give none.
//
// Lines that need their own answers are looked up without the parents that they give. If those
// then change an answer, it may be a type that's hidden. So that line is given up, and the rest
// begin again. Each attempt but the last gives up another line, so this ends.
fn Resolver.link_parents(edit self, lines: [Use]) -> Set<Use> {
  claim every line in result { may_be_lost(old @listing, line) }

  var given_up = Set<Use>()
  loop {
    var attempt = Attempt.new(lines.filter(line => not given_up.has(line)))
    @settle_all(edit attempt)

    known = given_up.size
    for at, types in attempt.answers {
      // Only an answer that depends on parents can have changed.
      trial = @trial(attempt.lines[at])
      if not trial.asked.is_empty() and trial.types != types { given_up.add(attempt.lines[at]) }
    }

    if given_up.size == known { return given_up }
    @hierarchy.forget_parents()
  }
}

fn Resolver.settle_all(edit self, edit attempt: Attempt) {
  // Most lines need no other. With those done, the rest don't uncover their needs one at a time.
  for at in 0..attempt.lines.size {
    if attempt.needs(@trial(attempt.lines[at])).is_empty() { @settle(edit attempt, [at]) }
  }

  for at in 0..attempt.lines.size {
    if not attempt.answers.has(at) { @settle_from(edit attempt, at) }
  }
}

// Settles a line after all that it needs, and together with those that need it in turn. This is the
// path-based search for strongly connected components. It isn't left to `graph`, because settling
// one line may change what another needs.
fn Resolver.settle_from(edit self, edit attempt: Attempt, first: Size) {
  // `waiting` has the unsettled lines that were met. `starts` divides it into groups, whose lines
  // all need each other, and `path` has the lines that the search is inside.
  var waiting: List<Size> = [first], starts: List<Size> = [0], path: List<Size> = [first]
  var positions = Map.of_pairs([(first, Size(0))])
  while path.last() is some(current) {
    var unmet: Size? = none
    for need in attempt.needs(@trial(attempt.lines[current])) {
      position = positions.get(need) else {
        unmet = need
        break
      }

      while starts.last() is some(start) and start > position { _ = starts.pop() }
    }

    if unmet is some(next) {
      positions[next] = waiting.size
      starts.push(waiting.size)
      waiting.push(next)
      path.push(next)
    } else {
      _ = path.pop()
      if starts.last() == positions[current] {
        _ = starts.pop()
        @settle(edit attempt, waiting.split_off(positions[current]))
      }
    }
  }
}

// Settles lines that need no others. None of them sees the parents that the rest give.
fn Resolver.settle(edit self, edit attempt: Attempt, group: [Size]) {
  var extensions = List<Extension>()
  for at in group {
    line = attempt.lines[at]
    types = @trial(line).types
    extensions.extend(types.map(parent => Extension { child: line.scope, parent }))
    attempt.answers[at] = types
  }

  @hierarchy.add(extensions)
}

// It finds the types that `parts` would. But that defines externals, which mustn't happen until the
// parents are final.
fn Resolver.trial(edit self, line: Use) -> Trial {
  claim if not result.asked.is_empty() { may_be_lost(old @listing, line) }

  @inherited.clear()
  (first, rest) = line.name.cut('.')
  var found = @look_up(line.start(), first)?.ids else []
  for name in if rest is some(names) { names.split('.').list() } else { [] } {
    bodies = @owners(found).named.filter_map(id => @listing.definitions[id].body)
    found = in_order(bodies.flat_map(body => @own_or_inherited(body, name, may_inherit: true).ids))
  }

  asked =
    @inherited.keys().flat_map(slot => @hierarchy.looked_through(@wildcards, slot.scope, slot.name))
  Trial { types: types_among(@listing, found), asked }
}
