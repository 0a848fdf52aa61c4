// Which functions no entry point reaches. People delete what this lists, so any doubt counts as
// reached.
import graph
import ./listing { DefinitionId, Listing, ScopeId }
import ./resolver { Resolved }

part proofs/reach

// For each definition, those that are reached if it is.
type Successors = List<List<DefinitionId>>

spec fn leads(successors: Successors, from: DefinitionId, to: DefinitionId) -> Bool {
  successors.get(Int(from)) is some(next) and next.has(to)
}

// Whether code in `from` has a use that may mean `to`.
spec fn may_call(resolved: Resolved, from: DefinitionId, to: DefinitionId) -> Bool {
  any at, use in resolved.listing.uses {
    is_code_of(resolved.listing, use.scope, from)
      and resolved.candidates.items.get(at) is some(candidates)
      and candidates.has(to)
  }
}

// Whether `to` is around `from`, is a type inside it, or is a module that it imports.
spec fn loads(listing: Listing, from: DefinitionId, to: DefinitionId) -> Bool {
  is_inside(listing, from, to)
    or (is_inside(listing, to, from) and listing.definitions[to].kind is :type)
    or any each in listing.imports {
      is_code_of(listing, each.scope, from) and listing.modules.get(each.module) == to
    }
}

spec fn is_inside(listing: Listing, inner: DefinitionId, outer: DefinitionId) -> Bool {
  listing.definitions.get(Int(inner))?.scope is some(scope) and is_code_of(listing, scope, outer)
}

spec fn is_code_of(listing: Listing, scope: ScopeId, owner: DefinitionId) -> Bool {
  listing.scopes.get(Int(scope))?.owner == owner
}

spec fn is_entry(listing: Listing, id: DefinitionId) -> Bool {
  listing.definitions.get(Int(id))?.is_entry == true
}

// Whether `live` has every entry point, and all that its members may call or load.
spec fn is_closed(resolved: Resolved, live: Set<DefinitionId>) -> Bool {
  every to: DefinitionId {
    is_led_to = any from in live {
      may_call(resolved, from, to) or loads(resolved.listing, from, to)
    }

    if is_entry(resolved.listing, to) or is_led_to { live.has(to) }
  }
}

// What's reached is the least such set, so it's what all of them have.
spec fn is_reached(resolved: Resolved, id: DefinitionId) -> Bool {
  every live: Set<DefinitionId> {
    if is_closed(resolved, live) { live.has(id) }
  }
}

// Whether `id` belongs in the list of unreached functions.
pub spec fn is_unreached_function(resolved: Resolved, id: DefinitionId) -> Bool {
  resolved.listing.definitions.get(Int(id))?.kind is some(:function)
    and not is_reached(resolved, id)
}

// Returns the functions that no entry point reaches, in the listing's order.
pub fn unreached_functions(resolved: Resolved) -> List<DefinitionId> {
  claim every id: DefinitionId { result.has(id) == is_unreached_function(resolved, id) }

  live = reached(resolved)
  var functions = List<DefinitionId>()
  for id: DefinitionId, definition in resolved.listing.definitions {
    if definition.kind is :function and not live.has(id) { functions.push(id) }
  }

  functions
}

fn reached(resolved: Resolved) -> Set<DefinitionId> {
  claim every id: DefinitionId { result.has(id) == is_reached(resolved, id) }

  // Every entry point is reached, and so is everything that a use in reached code may mean.
  claim every at, definition in resolved.listing.definitions {
    if definition.is_entry { result.has(DefinitionId(at)) }
  }

  claim every at, use in resolved.listing.uses {
    if result.has(resolved.listing.scopes[use.scope].owner) {
      every candidate in resolved.candidates.items[at] { result.has(candidate) }
    }
  }

  successors = with_uses(resolved, loaded_by_each(resolved.listing))
  live = search(entries(resolved.listing), successors)
  prove is_closed(resolved, live)
  prove every other: Set<DefinitionId> {
    if is_closed(resolved, other) {
      every id in live.keys() { other.has(id) }
    }
  } by {
    is_least(resolved, successors, live.keys(), other, live.size)
  }

  live
}

fn search(starts: [DefinitionId], successors: Successors) -> Set<DefinitionId> {
  require starts.all(id => Int(id) < successors.size)
  require successors.all(next => next.all(id => Int(id) < successors.size))

  claim every id in starts { result.has(id) }
  claim every from: DefinitionId, to: DefinitionId {
    if result.has(from) and leads(successors, from, to) { result.has(to) }
  }

  claim every at, id in result.keys() {
    starts.has(id) or any earlier in 0..at { leads(successors, result.keys()[earlier], id) }
  }

  found = graph.reachable(starts, id => successors[Int(id)])
  prove every count in 0..=found.size {
    every at in 0..count { Int(found.keys()[at]) < successors.size }
  }

  found
}

fn entries(listing: Listing) -> List<DefinitionId> {
  claim every id in result { is_entry(listing, id) }
  claim every at, definition in listing.definitions {
    if definition.is_entry { result.has(DefinitionId(at)) }
  }

  var entries = List<DefinitionId>()
  for at, definition in listing.definitions {
    if definition.is_entry { entries.push(DefinitionId(at)) }
  }

  entries
}

fn with_uses(resolved: Resolved, take successors: Successors) -> Successors {
  require resolved.candidates.items.size == resolved.listing.uses.size
  require resolved.listing.uses.all(use => Int(use.scope) < resolved.listing.scopes.size)

  claim every at, use in resolved.listing.uses {
    every candidate in resolved.candidates.items[at] {
      result[Int(resolved.listing.scopes[use.scope].owner)].has(candidate)
    }
  }

  claim result.size == (old successors).size
  claim every from: DefinitionId, to: DefinitionId {
    leads(result, from, to) == (leads(old successors, from, to) or may_call(resolved, from, to))
  }

  for at, use in resolved.listing.uses {
    invariant every from: DefinitionId, to: DefinitionId {
      leads(successors, from, to)
        == (leads(old successors, from, to) or any done in 0..at {
          is_code_of(resolved.listing, resolved.listing.uses[done].scope, from)
            and resolved.candidates.items[done].has(to)
        })
    }

    successors[Int(resolved.listing.scopes[use.scope].owner)].extend(resolved.candidates.items[at])
  }

  successors
}

// The code at the top of a module or a type runs when it's loaded, though nothing calls it. So a
// definition reaches the one around it and the types inside it, and an import reaches its module.
fn loaded_by_each(listing: Listing) -> Successors {
  claim every from: DefinitionId, to: DefinitionId {
    leads(result, from, to) == loads(listing, from, to)
  }

  var loaded = List.filled(listing.definitions.size, List<DefinitionId>())
  for id: DefinitionId, definition in listing.definitions {
    invariant every from: DefinitionId, to: DefinitionId {
      leads(loaded, from, to)
        == ((Int(from) < Int(id) and is_inside(listing, from, to))
          or (Int(to) < Int(id)
            and is_inside(listing, to, from)
            and listing.definitions[to].kind is :type))
    }

    outer = listing.container(id) else continue
    loaded[Int(id)].push(outer)
    if definition.kind is :type { loaded[Int(outer)].push(id) }
  }

  spec nested = loaded
  for at, each in listing.imports {
    invariant every from: DefinitionId, to: DefinitionId {
      leads(loaded, from, to)
        == (leads(nested, from, to) or any done in listing.imports[..at] {
          is_code_of(listing, done.scope, from) and listing.modules.get(done.module) == to
        })
    }

    module = listing.modules.get(each.module) else continue
    loaded[Int(listing.scopes[each.scope].owner)].push(module)
  }

  loaded
}
