// Which functions no entry point reaches. People delete what this lists, so any doubt counts as
// reached.
import graph
import ./listing { DefinitionId, Listing, ScopeId }
import ./overrides { GroupId }
import ./resolved { Meaning, Resolved }

part proofs/reach

// Guesses lead to a name, and that to its methods, so the search doesn't pair each use with each.
// Overrides go through their group in the same way.
type Target = definition(DefinitionId) | group(GroupId) | methods_named(Text)

// For each definition, what's reached if it is.
type Successors = List<List<Target>>

spec fn leads(successors: Successors, from: DefinitionId, to: Target) -> Bool {
  successors.get(Int(from)) is some(next) and next.has(to)
}

spec fn is_step(resolved: Resolved, successors: Successors, from: Target, to: Target) -> Bool {
  match from {
    :definition(id) => leads(successors, id, to)
    :group(group) => to is :definition(id) and resolved.overrides.has(group, id)
    :methods_named(name) => to is :definition(id) and resolved.listing.has_method(name, id)
  }
}

spec fn is_target_of(meaning: Meaning, target: Target) -> Bool {
  match target {
    :definition(id) => meaning.found.has(id)
    :group(group) => meaning.overrides == group
    :methods_named(name) => meaning.guessed_name == name
  }
}

// Whether code in `from` has a use with this target.
spec fn has_target(resolved: Resolved, from: DefinitionId, to: Target) -> Bool {
  any at, use in resolved.listing.uses {
    is_code_of(resolved.listing, use.scope, from)
      and resolved.meanings.items.get(at) is some(meaning)
      and is_target_of(meaning, to)
  }
}

// Whether code in `from` has a use that may mean `to`, even by a guess.
spec fn may_call(resolved: Resolved, from: DefinitionId, to: DefinitionId) -> Bool {
  any at, use in resolved.listing.uses {
    is_code_of(resolved.listing, use.scope, from)
      and resolved.meanings.items.get(at) is some(meaning)
      and meaning.allows(resolved, to)
  }
}

// Whether `to` is around `from`, is a type inside it, or is a module that it imports.
spec fn loads(listing: Listing, from: DefinitionId, to: DefinitionId) -> Bool {
  is_inside(listing, from, to)
    or (is_inside(listing, to, from) and listing.definitions[to].kind is :type)
    or any each in listing.imports {
      is_code_of(listing, each.scope, from) and listing.modules.get(each.module) == to
    }
}

spec fn is_inside(listing: Listing, inner: DefinitionId, outer: DefinitionId) -> Bool {
  listing.definitions.get(Int(inner))?.scope is some(scope) and is_code_of(listing, scope, outer)
}

spec fn is_code_of(listing: Listing, scope: ScopeId, owner: DefinitionId) -> Bool {
  listing.scopes.get(Int(scope))?.owner == owner
}

// Whether `id` is an entry point, or an implicit method of one.
spec fn is_start(resolved: Resolved, id: DefinitionId) -> Bool {
  resolved.listing.definitions.get(Int(id))?.is_entry == true or resolved.entry_methods.has(id)
}

// Whether `live` has every start, and all that its members may call or load.
spec fn is_closed(resolved: Resolved, live: Set<DefinitionId>) -> Bool {
  every to: DefinitionId {
    is_led_to = any from in live {
      may_call(resolved, from, to) or loads(resolved.listing, from, to)
    }

    if is_start(resolved, to) or is_led_to { live.has(to) }
  }
}

// What's reached is the least such set, so it's what all of them have.
spec fn is_reached(resolved: Resolved, id: DefinitionId) -> Bool {
  every live: Set<DefinitionId> {
    if is_closed(resolved, live) { live.has(id) }
  }
}

// Whether `id` belongs in the list of unreached functions.
pub spec fn is_unreached_function(resolved: Resolved, id: DefinitionId) -> Bool {
  resolved.listing.definitions.get(Int(id))?.kind is some(:function)
    and not is_reached(resolved, id)
}

// Returns the functions that no entry point reaches, in the listing's order.
pub fn unreached_functions(resolved: Resolved) -> List<DefinitionId> {
  claim every id: DefinitionId { result.has(id) == is_unreached_function(resolved, id) }

  live = reached(resolved)
  var functions = List<DefinitionId>()
  for id: DefinitionId, definition in resolved.listing.definitions {
    if definition.kind is :function and not live.has(id) { functions.push(id) }
  }

  functions
}

fn reached(resolved: Resolved) -> Set<DefinitionId> {
  claim every id: DefinitionId { result.has(id) == is_reached(resolved, id) }

  successors = with_uses(resolved, loaded_by_each(resolved.listing))
  found = search(resolved, starts_of(resolved), successors)
  live = definitions_among(found.keys())
  prove every from: DefinitionId, to: DefinitionId {
    if live.has(from) and may_call(resolved, from, to) { live.has(to) }
  } by {
    follows_call(resolved, successors, found, from, to)
  }

  prove every from: DefinitionId, to: DefinitionId {
    if live.has(from) and loads(resolved.listing, from, to) {
      is_step(resolved, successors, :definition(from), :definition(to)) and live.has(to)
    }
  }

  // Without this step, the next one needs a long search.
  prove every id: DefinitionId {
    if is_start(resolved, id) { live.has(id) }
  }

  prove is_closed(resolved, live)
  prove every other: Set<DefinitionId> {
    if is_closed(resolved, other) {
      every target in found.keys() { covers(resolved, other, target) }
    }
  } by {
    is_least(resolved, successors, found.keys(), other, found.size)
  }

  live
}

fn definitions_among(targets: [Target]) -> Set<DefinitionId> {
  claim every id: DefinitionId { result.has(id) == targets.has(:definition(id)) }

  var ids = Set<DefinitionId>()
  for target in targets {
    if target is :definition(id) { ids.add(id) }
  }

  ids
}

fn search(resolved: Resolved, starts: [Target], successors: Successors) -> Set<Target> {
  claim every start in starts { result.has(start) }
  claim every from: Target, to: Target {
    if result.has(from) and is_step(resolved, successors, from, to) { result.has(to) }
  }

  claim every at, target in result.keys() {
    starts.has(target) or any earlier in 0..at {
      is_step(resolved, successors, result.keys()[earlier], target)
    }
  }

  graph.reachable(starts, target => steps_from(resolved, successors, target))
}

fn steps_from(resolved: Resolved, successors: Successors, from: Target) -> List<Target> {
  claim every to: Target { result.has(to) == is_step(resolved, successors, from, to) }

  match from {
    :definition(id) => successors[Int(id)]
    :group(group) => resolved.overrides.ids_in(group).map(id => Target.definition(id))
    :methods_named(name) => resolved.methods.named(name).map(id => Target.definition(id))
  }
}

// Returns the entry points, and the implicit methods of those that are types.
fn starts_of(resolved: Resolved) -> List<Target> {
  claim every target in result { target is :definition(id) and is_start(resolved, id) }
  claim every id in resolved.entry_methods { result.has(:definition(id)) }
  claim every at, definition in resolved.listing.definitions {
    if definition.is_entry { result.has(:definition(DefinitionId(at))) }
  }

  var starts = resolved.entry_methods.map(id => Target.definition(id))
  for at, definition in resolved.listing.definitions {
    if definition.is_entry { starts.push(:definition(DefinitionId(at))) }
  }

  starts
}

fn with_uses(resolved: Resolved, take successors: Successors) -> Successors {
  require resolved.meanings.items.size == resolved.listing.uses.size
  require resolved.listing.uses.all(use => Int(use.scope) < resolved.listing.scopes.size)

  claim result.size == (old successors).size
  claim every from: DefinitionId, to: Target {
    leads(result, from, to) == (leads(old successors, from, to) or has_target(resolved, from, to))
  }

  for at, use in resolved.listing.uses {
    invariant every from: DefinitionId, to: Target {
      leads(successors, from, to)
        == (leads(old successors, from, to) or any done in 0..at {
          is_code_of(resolved.listing, resolved.listing.uses[done].scope, from)
            and is_target_of(resolved.meanings.items[done], to)
        })
    }

    user = resolved.listing.scopes[use.scope].owner
    successors[Int(user)].extend(targets_of(resolved.meanings.items[at]))
  }

  successors
}

fn targets_of(meaning: Meaning) -> List<Target> {
  claim every target: Target { result.has(target) == is_target_of(meaning, target) }

  var targets = meaning.found.map(id => Target.definition(id))
  if meaning.overrides is some(group) { targets.push(:group(group)) }
  if meaning.guessed_name is some(name) { targets.push(:methods_named(name)) }
  targets
}

// The code at the top of a module or a type runs when it's loaded, though nothing calls it. So a
// definition reaches the one around it and the types inside it, and an import reaches its module.
fn loaded_by_each(listing: Listing) -> Successors {
  claim every from: DefinitionId, target: Target {
    leads(result, from, target) == (target is :definition(to) and loads(listing, from, to))
  }

  var loaded = List.filled(listing.definitions.size, List<Target>())
  for id: DefinitionId, definition in listing.definitions {
    invariant every from: DefinitionId, target: Target {
      leads(loaded, from, target)
        == (target is :definition(to)
          and ((Int(from) < Int(id) and is_inside(listing, from, to))
            or (Int(to) < Int(id)
              and is_inside(listing, to, from)
              and listing.definitions[to].kind is :type)))
    }

    outer = listing.container(id) else continue
    loaded[Int(id)].push(:definition(outer))
    if definition.kind is :type { loaded[Int(outer)].push(:definition(id)) }
  }

  spec nested = loaded
  for at, each in listing.imports {
    invariant every from: DefinitionId, target: Target {
      leads(loaded, from, target)
        == (leads(nested, from, target) or any done in listing.imports[..at] {
          is_code_of(listing, done.scope, from)
            and target is :definition(to)
            and listing.modules.get(done.module) == to
        })
    }

    module = listing.modules.get(each.module) else continue
    loaded[Int(listing.scopes[each.scope].owner)].push(:definition(module))
  }

  loaded
}
