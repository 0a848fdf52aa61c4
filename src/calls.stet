// Who calls each definition, and what it calls.
import ./listing { DefinitionId, UseId }
import ./resolver { Resolved }

pub type Direction = callers | callees

// A use, and the definition at its far end: the one that has it among callers, and one that it may
// mean among callees. A callee has none if its name wasn't found.
pub data Link { use: UseId, definition: DefinitionId? }

// Both lists are indexed by a DefinitionId, and hold uses in the listing's order.
pub type Calls { uses_of: List<List<UseId>>, uses_in: List<List<UseId>> }

// Whether `link` belongs among a definition's callers or callees. This is the rule, with no index.
pub spec fn is_link(
  resolved: Resolved,
  id: DefinitionId,
  direction: Direction,
  link: Link,
) -> Bool {
  user = user_of(resolved, link.use) else return false
  candidates = resolved.candidates.items.get(Int(link.use)) else return false
  if direction is :callers { return candidates.has(id) and link.definition == user }
  if user != id { return false }

  callee = link.definition else return candidates.is_empty()
  candidates.has(callee) and any each in candidates {
    resolved.listing.definitions.get(Int(each))?.kind is not some(:variable)
  }
}

// Whether both lists have exactly the uses that they should.
pub spec fn Calls.indexes(self, resolved: Resolved) -> Bool {
  count = resolved.listing.definitions.size
  if @uses_of.size != count or @uses_in.size != count { return false }

  every use: UseId, id: DefinitionId {
    if Int(id) < count {
      is_use_of = user_of(resolved, use) is not none and may_mean(resolved, use, id)
      @uses_of[Int(id)].has(use) == is_use_of
        and @uses_in[Int(id)].has(use) == (user_of(resolved, use) == id)
    }
  }
}

spec fn user_of(resolved: Resolved, id: UseId) -> DefinitionId? {
  use = try resolved.listing.uses.get(Int(id))
  resolved.listing.scopes.get(Int(use.scope))?.owner
}

spec fn may_mean(resolved: Resolved, use: UseId, id: DefinitionId) -> Bool {
  resolved.candidates.items.get(Int(use)) is some(candidates) and candidates.has(id)
}

pub fn Calls.new(resolved: Resolved) -> Calls {
  require resolved.candidates.items.size == resolved.listing.uses.size

  claim result.indexes(resolved)

  listing = resolved.listing
  var uses_in = List.filled(listing.definitions.size, List<UseId>())
  for id: UseId, _ in listing.uses {
    invariant every use: UseId, user: DefinitionId {
      if Int(user) < listing.definitions.size {
        uses_in[Int(user)].has(use) == (Int(use) < Int(id) and user_of(resolved, use) == user)
      }
    }

    uses_in[Int(listing.user(id))].push(id)
  }

  Calls { uses_of: uses_of_each(listing.definitions.size, resolved.candidates.items), uses_in }
}

// Turns the candidates of each use into the uses of each definition.
fn uses_of_each(definition_count: Size, candidates: [List<DefinitionId>]) -> List<List<UseId>> {
  claim result.size == definition_count

  // A use is among a definition's callers exactly when it may mean that definition.
  claim every use: UseId, target: DefinitionId {
    if Int(target) < definition_count {
      result[Int(target)].has(use)
        == (Int(use) < candidates.size and candidates[Int(use)].has(target))
    }
  }

  var uses_of = List.filled(definition_count, List<UseId>())
  for at, targets in candidates {
    for done, each in targets {
      invariant every use: UseId, target: DefinitionId {
        if Int(target) < definition_count {
          uses_of[Int(target)].has(use)
            == if Int(use) == at {
              targets[..done].has(target)
            } else {
              Int(use) < at and candidates[Int(use)].has(target)
            }
        }
      }

      uses_of[Int(each)].push(UseId(at))
    }
  }

  uses_of
}

pub fn Calls.links(self, resolved: Resolved, id: DefinitionId, direction: Direction) -> List<Link> {
  proved require @indexes(resolved)

  claim every link: Link { result.has(link) == is_link(resolved, id, direction, link) }

  match direction {
    :callers => @uses_of[Int(id)].map(use => Link { use, definition: resolved.listing.user(use) })
    :callees => @uses_in[Int(id)].flat_map(use => callee_links(resolved, use))
  }
}

// The same as asking whether `links` has any, but without making them.
pub fn Calls.has_links(self, resolved: Resolved, id: DefinitionId, direction: Direction) -> Bool {
  proved require @indexes(resolved)

  claim result == any link: Link { is_link(resolved, id, direction, link) }

  prove every use in @uses_of.get(Int(id)) else [] {
    is_link(resolved, id, :callers, Link { use, definition: resolved.listing.user(use) })
  }

  prove every use in @uses_in.get(Int(id)) else [] {
    if resolved.candidates.items.get(Int(use)) is some(candidates) and is_callee(resolved, use) {
      is_link(resolved, id, :callees, Link { use, definition: candidates.first() })
    }
  }

  match direction {
    :callers => not @uses_of[Int(id)].is_empty()
    :callees => @uses_in[Int(id)].any(use => is_callee(resolved, use))
  }
}

fn callee_links(resolved: Resolved, use: UseId) -> List<Link> {
  if not is_callee(resolved, use) { return [] }

  candidates = resolved.candidates[use]
  if candidates.is_empty() { return [Link { use, definition: none }] }
  candidates.map(id => Link { use, definition: id })
}

// A use that can only mean a variable is left out, since those would bury the calls.
fn is_callee(resolved: Resolved, use: UseId) -> Bool {
  candidates = resolved.candidates[use]
  candidates.is_empty()
    or candidates.any(id => resolved.listing.definitions[id].kind is not :variable)
}
