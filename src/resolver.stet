// Links each use to the definitions that it may mean, through scopes, imports and dots.
import graph
import ./listing { Definition, DefinitionId, Import, Listing, Location, ScopeId, Use, UseId }
import ./scopes { Scopes }

part proofs/resolver

// `listing` has gained a definition for each external. Candidates are in the listing's order.
pub data Resolved {
  listing: Listing,
  candidates: SideTable<UseId, List<DefinitionId>>,
  imported: List<List<DefinitionId>>,  // For each import, what its `written_name` may mean.
}

// A name, as one scope has it.
data Slot { scope: ScopeId, name: Text }

// What one scope takes from the modules that are in the listing.
type ScopeImports {
  by_alias: Map<Text, List<Slot>> = Map(),
  wildcards: List<ScopeId> = [],

  // Imports are followed only for the names that are used, since copying every name through a
  // chain of wildcards would take time and memory that grow as the square of its length.
  followed: Set<Text> = Set(),
}

type Resolver {
  listing: Listing,
  scopes: Scopes,
  imports: Map<ScopeId, ScopeImports> = Map(),
  externals: Map<Text, DefinitionId> = Map(),
}
  // No definition is ever missing from its scope's table, and only an import adds to one.
  claim @scopes.nests_like(@listing.scopes)
  claim every scope: ScopeId, name: Text, id: DefinitionId {
    if @listing.defines(scope, name, id) {
      @scopes.means(scope, name, id)
    } else if @scopes.means(scope, name, id) {
      @listing.may_import(scope, name)
    }
  }
  claim every scope: ScopeId, name: Text {
    if @takes(scope, name) { @listing.may_import(scope, name) }
  }
  claim every method { adds_only_externals(old @listing, @listing) }

// Whether a scope takes anything under this name from another module.
spec fn Resolver.takes(self, scope: ScopeId, name: Str) -> Bool {
  @imports.get(scope) is some(imports)
    and (imports.by_alias.has(name) or not imports.wildcards.is_empty())
}

spec fn adds_only_externals(before: Listing, after: Listing) -> Bool {
  identical(after, Listing { ..before, definitions: after.definitions })
    and after.definitions.size >= before.definitions.size
    and every at, definition in after.definitions {
      if at < before.definitions.size {
        definition == before.definitions[at]
      } else {
        definition.kind is :external and definition.scope is none and not definition.is_entry
      }
    }
}

// Whether these candidates keep the rule of the nearest scope, for a use that has no dots.
spec fn obeys_scopes(written: Listing, use: Use, candidates: [DefinitionId]) -> Bool {
  use.name.has('.')
    or (has_all_nearest(written, use, candidates)
      and every id in candidates { is_in_sight(written, use, id) })
}

// Whether each definition of the name is a candidate, unless a nearer scope defines or imports it.
spec fn has_all_nearest(written: Listing, use: Use, candidates: [DefinitionId]) -> Bool {
  every scope: ScopeId, id: DefinitionId {
    is_hidden = any nearer: ScopeId, rival: DefinitionId {
      is_between(written, use, nearer, scope)
        and (written.defines(nearer, use.name, rival) or written.may_import(nearer, use.name))
    }

    if listing.encloses(written.scopes, scope, use.scope) and written.defines(scope, use.name, id) {
      candidates.has(id) or is_hidden
    }
  }
}

// Whether a scope around the use defines `id` or imports the name, and no nearer one defines it.
spec fn is_in_sight(written: Listing, use: Use, id: DefinitionId) -> Bool {
  any scope: ScopeId {
    listing.encloses(written.scopes, scope, use.scope)
      and (written.defines(scope, use.name, id) or written.may_import(scope, use.name))
      and every nearer: ScopeId, rival: DefinitionId {
        not (is_between(written, use, nearer, scope) and written.defines(nearer, use.name, rival))
      }
  }
}

// Whether `nearer` is around the use, but isn't `outer` or a scope around that.
spec fn is_between(written: Listing, use: Use, nearer: ScopeId, outer: ScopeId) -> Bool {
  listing.encloses(written.scopes, nearer, use.scope)
    and not listing.encloses(written.scopes, nearer, outer)
}

pub fn resolve(listing: Listing) -> Resolved {
  claim adds_only_externals(listing, result.listing)
  claim result.candidates.items.size == listing.uses.size
  claim every at, use in listing.uses { obeys_scopes(listing, use, result.candidates.items[at]) }

  var resolver = Resolver { listing, scopes: Scopes.new(listing) }
  for each in listing.imports { resolver.add_import(each) }
  resolver.replace_dead_imports(listing.imports)

  var candidates = SideTable<UseId, List<DefinitionId>>.new()
  for at, use in listing.uses {
    invariant adds_only_externals(listing, resolver.listing) and candidates.items.size == at

    found = resolver.candidates(use)
    proof nearest_obeys_scopes(resolver, listing, use, found)
    candidates.push(found)
  }

  imported = listing.imports.map(each => resolver.import_candidates(each))
  Resolved { listing: resolver.listing, candidates, imported }
}

fn Resolver.add_import(edit self, each: Import) {
  proved require @listing.imports.has(each)

  body = @module_body(each.module)
  match each.imported {
    :whole_module(alias) => {
      module = @listing.modules.get(each.module) else @external(each.module, each.location)
      @scopes.bind(each.scope, alias, module)
    }
    :member(name, alias) => if body is some(scope) {
      edit imports = @imports.get_or_insert(each.scope, ScopeImports {})
      imports.by_alias.get_or_insert(alias, []).push(Slot { scope, name })
    } else {
      @scopes.bind(each.scope, alias, @external("{each.module}.{name}", each.location))
    }
    :every_member => if body is some(scope) {
      @imports.get_or_insert(each.scope, ScopeImports {}).wildcards.push(scope)
    }
  }
}

// An import of a name that its module turns out not to have becomes an external. It still has to
// hide the scopes around it, or a use would link to a definition that it can't mean.
fn Resolver.replace_dead_imports(edit self, imports: [Import]) {
  proved require imports == @listing.imports

  var dead = List<(Import, Text, Slot)>()
  for each in imports {
    :member(name, alias) = each.imported else continue
    source = Slot { scope: @module_body(each.module) else continue, name }
    if @meanings_through_imports(source).is_empty() { dead.push((each, alias, source)) }
  }

  for (each, alias, source) in dead {
    @imports[each.scope].by_alias[alias].retain(slot => slot != source)
    @scopes.bind(each.scope, alias, @external("{each.module}.{source.name}", each.location))
  }
}

fn Resolver.module_body(self, name: Str) -> ScopeId? {
  @listing.definitions[try @listing.modules.get(name)].body
}

// Each external is defined once, where it's first named, so that all of its callers show together.
fn Resolver.external(edit self, name: Str, location: Location) -> DefinitionId {
  if @externals.get(name) is some(known) { return known }

  id = DefinitionId(@listing.definitions.size)
  @listing.definitions.push(Definition { name, kind: :external, location, scope: none, body: none })
  @externals[name] = id
  id
}

// Imports may go round in a circle, and a module passes on what it imports.
fn Resolver.meanings_through_imports(self, start: Slot) -> List<DefinitionId> {
  claim if not @takes(start.scope, start.name) {
    every id in result { @scopes.means(start.scope, start.name, id) }
  }

  slots = graph.reachable([start], from => @sources_of(from))
  prove if not @takes(start.scope, start.name) {
    every count in 0..=slots.size {
      every at in 0..count { slots.keys()[at] == start }
    }
  }

  var meanings = List<DefinitionId>()
  for slot in slots { meanings.extend(@scopes.own(slot.scope, slot.name)) }

  meanings
}

fn Resolver.sources_of(self, slot: Slot) -> List<Slot> {
  claim @takes(slot.scope, slot.name) or result.is_empty()

  imports = @imports.get(slot.scope) else return []
  var sources = imports.wildcards.map(scope => Slot { scope, name: slot.name })
  if imports.by_alias.get(slot.name) is some(named) { sources.extend(named) }
  sources
}

// Binds whatever a scope imports under this name, beside what it defines.
fn Resolver.follow_imports(edit self, scope: ScopeId, name: Str) {
  edit imports = @imports.get(scope) else return
  if imports.followed.has(name) { return }

  imports.followed.add(name)
  for meaning in @meanings_through_imports(Slot { scope, name }) {
    @scopes.bind(scope, name, meaning)
  }
}

// Whether these are the name's meanings in the nearest table that has any.
spec fn Resolver.are_nearest(self, use: Use, ids: [DefinitionId]) -> Bool {
  every id: DefinitionId {
    ids.has(id) == any scope: ScopeId {
      @scopes.encloses(scope, use.scope)
        and @scopes.means(scope, use.name, id)
        and every other: ScopeId, rival: DefinitionId {
          if @scopes.encloses(other, use.scope) and @scopes.means(other, use.name, rival) {
            @scopes.encloses(other, scope)
          }
        }
    }
  }
}

fn Resolver.candidates(edit self, use: Use) -> List<DefinitionId> {
  // It keeps every candidate that the lookup returns, and adds none.
  claim use.name.has('.') or @are_nearest(use, result)

  (first, members) = use.name.cut('.')
  var around: ScopeId? = use.scope
  while around is some(scope) {
    @follow_imports(scope, first)
    around = @listing.scopes[scope].parent
  }

  var found = in_order(@scopes.look_up(use.scope, first))
  if members is some(path) {
    for name in path.split('.') {
      found = in_order(found.flat_map(owner => @members(owner, name, use.location)))
    }
  }

  found
}

fn Resolver.import_candidates(edit self, each: Import) -> List<DefinitionId> {
  match each.imported {
    :whole_module(alias) | :member(_, alias) =>
      @candidates(Use { name: alias, scope: each.scope, location: each.location })
    :every_member => [@listing.modules.get(each.module) else @external(each.module, each.location)]
  }
}

// Returns what `owner.name` may mean. Unlike a plain name, it isn't looked for further out.
fn Resolver.members(edit self, owner: DefinitionId, name: Str, at: Location) -> List<DefinitionId> {
  definition = @listing.definitions[owner]
  match definition.kind {
    :module | :type => {
      body = definition.body else panic("a module or a type has a body")
      @follow_imports(body, name)
      @scopes.own(body, name)
    }
    :external => [@external("{definition.name}.{name}", at)]
    :function | :variable => []
  }
}

fn in_order(ids: [DefinitionId]) -> List<DefinitionId> {
  claim every id: DefinitionId { result.has(id) == ids.has(id) }

  var sorted = ids.sorted()
  sorted.dedup()
  sorted
}
