// Which functions no entry point reaches. People delete what this lists, so any doubt counts as
// reached.
import graph
import ./listing { DefinitionId, Listing }
import ./resolver { Resolved }

// For each definition, those that are reached if it is.
type Successors = List<List<DefinitionId>>

// Returns the functions that no entry point reaches, in the listing's order.
pub fn unreached_functions(resolved: Resolved) -> List<DefinitionId> {
  claim every id in result { not reached(resolved).has(id) }

  live = reached(resolved)
  var functions = List<DefinitionId>()
  for id: DefinitionId, definition in resolved.listing.definitions {
    if definition.kind is :function and not live.has(id) { functions.push(id) }
  }

  functions
}

fn reached(resolved: Resolved) -> Set<DefinitionId> {
  // Every entry point is reached, and so is everything that a use in reached code may mean.
  claim every at, definition in resolved.listing.definitions {
    if definition.is_entry { result.has(DefinitionId(at)) }
  }

  claim every at, use in resolved.listing.uses {
    if result.has(resolved.listing.scopes[use.scope].owner) {
      every candidate in resolved.candidates.items[at] { result.has(candidate) }
    }
  }

  successors = with_uses(resolved, loaded_by_each(resolved.listing))
  graph.reachable(entries(resolved.listing), id => successors[Int(id)])
}

fn entries(listing: Listing) -> List<DefinitionId> {
  claim every at, definition in listing.definitions {
    if definition.is_entry { result.has(DefinitionId(at)) }
  }

  var entries = List<DefinitionId>()
  for at, definition in listing.definitions {
    if definition.is_entry { entries.push(DefinitionId(at)) }
  }

  entries
}

fn with_uses(resolved: Resolved, take successors: Successors) -> Successors {
  require resolved.candidates.items.size == resolved.listing.uses.size
  require resolved.listing.uses.all(use => Int(use.scope) < resolved.listing.scopes.size)

  claim every at, use in resolved.listing.uses {
    every candidate in resolved.candidates.items[at] {
      result[Int(resolved.listing.scopes[use.scope].owner)].has(candidate)
    }
  }

  for at, use in resolved.listing.uses {
    successors[Int(resolved.listing.scopes[use.scope].owner)].extend(resolved.candidates.items[at])
  }

  successors
}

// The code at the top of a module or a type runs when it's loaded, though nothing calls it. So a
// definition reaches the one around it and the types inside it, and an import reaches its module.
fn loaded_by_each(listing: Listing) -> Successors {
  var loaded = List.filled(listing.definitions.size, List<DefinitionId>())
  for id: DefinitionId, definition in listing.definitions {
    outer = listing.container(id) else continue
    loaded[Int(id)].push(outer)
    if definition.kind is :type { loaded[Int(outer)].push(id) }
  }

  for each in listing.imports {
    module = listing.modules.get(each.module) else continue
    loaded[Int(listing.scopes[each.scope].owner)].push(module)
  }

  loaded
}
