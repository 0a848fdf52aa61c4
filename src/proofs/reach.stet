// Why a search finds no more than it should.
part of reach

// Whether a set has each definition that a target stands for.
spec fn covers(resolved: Resolved, live: Set<DefinitionId>, target: Target) -> Bool {
  match target {
    :definition(id) => live.has(id)
    :group(group) => every id: DefinitionId {
      if resolved.overrides.has(group, id) { live.has(id) }
    }
    :methods_named(name) => every id: DefinitionId {
      if resolved.listing.has_method(name, id) { live.has(id) }
    }
  }
}

// A search finds nothing that a closed set lacks, since each find follows from an earlier one.
proof fn is_least(
  resolved: Resolved,
  successors: Successors,
  order: [Target],
  other: Set<DefinitionId>,
  count: Int,
) {
  require is_closed(resolved, other) and 0 <= count <= order.size
  require every from: DefinitionId, to: Target {
    if leads(successors, from, to) {
      has_target(resolved, from, to)
        or (to is :definition(id) and loads(resolved.listing, from, id))
    }
  }

  require every at, target in order {
    (target is :definition(id) and is_start(resolved, id))
      or any earlier in 0..at { is_step(resolved, successors, order[earlier], target) }
  }

  decreases count

  claim every at in 0..count { covers(resolved, other, order[at]) }

  if count > 0 { is_least(resolved, successors, order, other, count - 1) }
}

// A call takes one step, or two if it's an override or a guess.
proof fn follows_call(
  resolved: Resolved,
  successors: Successors,
  found: Set<Target>,
  from: DefinitionId,
  to: DefinitionId,
) {
  require found.has(:definition(from)) and may_call(resolved, from, to)
  require every target: Target {
    if has_target(resolved, from, target) { leads(successors, from, target) }
  }

  require every a: Target, b: Target {
    if found.has(a) and is_step(resolved, successors, a, b) { found.has(b) }
  }

  claim found.has(:definition(to))

  prove every meaning in resolved.meanings.items {
    if meaning.allows(resolved, to) { is_target_of(meaning, first_step(resolved, meaning, to)) }
  }
}

spec fn first_step(resolved: Resolved, meaning: Meaning, to: DefinitionId) -> Target {
  if meaning.overrides is some(group) and resolved.overrides.has(group, to) { return :group(group) }
  if meaning.guessed_name is some(name) and not meaning.found.has(to) {
    return :methods_named(name)
  }

  :definition(to)
}
