// What names a scope gets from its imports.
part of resolver

// What one scope takes from the modules that are in the listing.
type ScopeImports {
  by_alias: Map<Text, List<Slot>> = Map(),
  has_wildcard: Bool = false,

  // Imports are followed only for the names that are used, since copying every name through a
  // chain of wildcards would take time and memory that grow as the square of its length.
  followed: Set<Text> = Set(),
}

// Whether a scope takes anything under this name from another module.
spec fn Resolver.takes(self, scope: ScopeId, name: Str) -> Bool {
  @imports.get(scope) is some(imports) and (imports.by_alias.has(name) or imports.has_wildcard)
}

fn Resolver.add_import(edit self, each: Import) {
  proved require @listing.imports.has(each)

  body = @listing.module_body(each.module)
  match each.imported {
    :whole_module(alias) => {
      module = @listing.modules.get(each.module) else @external(each.module, each.location)
      @scopes.bind(each.scope, alias, module)
    }
    :member(name, alias) => if body is some(scope) {
      edit imports = @imports.get_or_insert(each.scope, ScopeImports {})
      imports.by_alias.get_or_insert(alias, []).push(Slot { scope, name })
    } else {
      @scopes.bind(each.scope, alias, @external("{each.module}.{name}", each.location))
    }
    :every_member => if body is not none {
      @imports.get_or_insert(each.scope, ScopeImports {}).has_wildcard = true
    }
  }
}

// An import of a name that its module turns out not to have becomes an external. It still has to
// hide the scopes around it, or a use would link to a definition that it can't mean.
fn Resolver.replace_dead_imports(edit self, imports: [Import]) {
  proved require imports == @listing.imports

  var is_missing = Map<Slot, Bool>()
  for (each, alias, source) in @dead_imports(imports) {
    // If the source is passing on an earlier import's external, this one has that already.
    if is_missing.get_or_insert_by(source, () => @meanings_through_imports(source).is_empty()) {
      @scopes.bind(each.scope, alias, @external("{each.module}.{source.name}", each.location))
    }
  }
}

// Returns the imports that lead to no meaning, each with its alias and its source. One that passes
// a name on to another comes before it, unless they're in the same circle.
fn Resolver.dead_imports(self, imports: [Import]) -> List<(Import, Text, Slot)> {
  claim every dead in result { imports.has(dead.0) and dead.0.may_give(dead.1) }

  var found = List<(Import, Text, Slot)>(), searched = Map<Slot, Set<Slot>?>()
  for each in imports {
    :member(name, alias) = each.imported else continue
    source = Slot { scope: @listing.module_body(each.module) else continue, name }
    behind = searched.get_or_insert_by(source, () => {
      if @meanings_through_imports(source).is_empty() { @slots_behind(source) } else { none }
    })

    if behind is not none { found.push((each, alias, source)) }
  }

  // The earlier of two has fewer slots behind it, or else it's in the circle that the other leads
  // to.
  found.sorted_by(((each, alias, source)) => {
    behind = searched[source] else panic("a dead import has its slots")
    (behind.size, not behind.has(Slot { scope: each.scope, name: alias }))
  })
}

fn Resolver.meanings_through_imports(self, start: Slot) -> List<DefinitionId> {
  claim if not @takes(start.scope, start.name) {
    every id in result { @scopes.means(start.scope, start.name, id) }
  }

  var meanings = List<DefinitionId>()
  for slot in @slots_behind(start) { meanings.extend(@scopes.own(slot.scope, slot.name)) }

  meanings
}

// Returns `start`, and each slot that it may get a meaning from. Imports may go round in a circle,
// and a module passes on what it imports.
fn Resolver.slots_behind(self, start: Slot) -> Set<Slot> {
  claim if not @takes(start.scope, start.name) {
    every slot in result { slot == start }
  }

  var slots = Set<Slot>(), waiting: List<Slot> = [start]
  while waiting.pop() is some(slot) {
    if not slots.add(slot) { continue }

    waiting.extend(@named_sources(slot.scope, slot.name))
    if @imports.get(slot.scope)?.has_wildcard != true { continue }

    // These are at any distance, so their own wildcards lead nowhere new.
    for scope in @wildcards.sources(slot.scope, slot.name) {
      if slots.add(Slot { ..slot, scope }) { waiting.extend(@named_sources(scope, slot.name)) }
    }
  }

  slots
}

fn Resolver.named_sources(self, scope: ScopeId, alias: Str) -> [Slot] {
  imports = @imports.get(scope) else return []
  imports.by_alias.get(alias) else []
}

// Binds whatever a scope imports under this name, beside what it defines. Thousands of scopes may
// get it from the same place, so the search begins there, where its answer is kept for the rest.
fn Resolver.follow_imports(edit self, scope: ScopeId, name: Str) {
  claim @scopes.has_all(old @scopes)

  imports = @imports.get(scope) else return
  if imports.followed.has(name) { return }

  var sources = copy @named_sources(scope, name)
  if imports.has_wildcard {
    sources.push(Slot { scope: @wildcards.stand_in(scope), name })
  }

  for source in sources {
    @search_once(source)
    for meaning in copy @scopes.own(source.scope, source.name) {
      @scopes.bind(scope, name, meaning)
    }
  }

  @imports[scope].followed.add(name)
}

fn Resolver.search_once(edit self, slot: Slot) {
  claim @scopes.has_all(old @scopes)

  edit imports = @imports.get(slot.scope) else return
  if imports.followed.has(slot.name) { return }

  imports.followed.add(slot.name)
  for meaning in @meanings_through_imports(slot) { @scopes.bind(slot.scope, slot.name, meaning) }
}

fn Resolver.import_candidates(edit self, each: Import) -> List<DefinitionId> {
  match each.imported {
    :whole_module(alias) | :member(_, alias) => @look_up(each.scope, alias)?.ids else []
    :every_member => [@listing.modules.get(each.module) else @external(each.module, each.location)]
  }
}

fn Resolver.brought_in(edit self, each: Import) -> List<DefinitionId> {
  :member(name, _) = each.imported else return []
  if @listing.modules.get(each.module) is some(module) {
    inside = @look_inside(module, name, each.location).ids
    if not inside.is_empty() { return inside }
  }

  [@external("{each.module}.{name}", each.location)]
}
