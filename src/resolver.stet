// Links each use to the definitions that it may mean, through scopes, imports, parents and dots.
import ./hierarchy { Extension, Hierarchy }
import ./listing { Definition, DefinitionId, Import, Kind, Listing, Location, ScopeId, Use, UseId }
import ./methods { Methods }
import ./overrides { GroupId, Overrides }
import ./resolved { Meaning, Resolved, in_order }
import ./scopes { Scopes }
import ./wildcards { Wildcards }

part dots, implicit, inheritance, parents, proofs/resolver

// A name, as one scope has it.
data Slot { scope: ScopeId, name: Text }

// What one scope takes from the modules that are in the listing.
type ScopeImports {
  by_alias: Map<Text, List<Slot>> = Map(),
  has_wildcard: Bool = false,

  // Imports are followed only for the names that are used, since copying every name through a
  // chain of wildcards would take time and memory that grow as the square of its length.
  followed: Set<Text> = Set(),
}

type Resolver {
  listing: Listing,
  scopes: Scopes,
  wildcards: Wildcards,
  imports: Map<ScopeId, ScopeImports> = Map(),
  externals: Map<Text, DefinitionId> = Map(),
  hierarchy: Hierarchy,
  contents: Map<DefinitionId, Contents> = Map(),  // for each variable that has a TYPE
  overrides: Overrides = Overrides.new(),
  answers: Map<Question, Members> = Map(),
  owners_by_group: Map<(GroupId, List<ScopeId>), Owners> = Map(),
  implicit_names: Map<ScopeId, List<Text>>,
  implicit_calls: Map<Meaning, List<DefinitionId>> = Map(),
}
  // No definition is ever missing from its scope's table, and only an import or a parent adds to
  // one.
  claim @scopes.nests_like(@listing.scopes)
  claim every scope: ScopeId, name: Text, id: DefinitionId {
    if @listing.defines(scope, name, id) {
      @scopes.means(scope, name, id)
    } else if @scopes.means(scope, name, id) {
      @listing.may_borrow(scope, name)
    }
  }
  claim every scope: ScopeId, name: Text {
    if @takes(scope, name) { @listing.may_import(scope, name) }
  }
  claim every method { adds_only_externals(old @listing, @listing) }

// Whether a scope takes anything under this name from another module.
spec fn Resolver.takes(self, scope: ScopeId, name: Str) -> Bool {
  @imports.get(scope) is some(imports) and (imports.by_alias.has(name) or imports.has_wildcard)
}

spec fn adds_only_externals(before: Listing, after: Listing) -> Bool {
  identical(after, Listing { ..before, definitions: after.definitions })
    and after.definitions.size >= before.definitions.size
    and every at, definition in after.definitions {
      if at < before.definitions.size {
        definition == before.definitions[at]
      } else {
        definition.kind is :external and definition.scope is none and not definition.is_entry
      }
    }
}

// Whether this meaning keeps the rule of the nearest scope, for a use that has no dots.
spec fn obeys_scopes(written: Listing, use: Use, meaning: Meaning) -> Bool {
  use.name.has('.')
    or use.role is :implicit
    or (meaning.guessed_name is none
      and has_all_nearest(written, use, meaning.found)
      and every id in meaning.found { is_in_sight(written, use, id) })
}

// Whether each visible definition of the name is a candidate, unless a nearer scope defines or
// imports it, or may inherit it.
spec fn has_all_nearest(written: Listing, use: Use, candidates: [DefinitionId]) -> Bool {
  every scope: ScopeId, id: DefinitionId {
    is_hidden = any nearer: ScopeId, rival: DefinitionId {
      is_between(written, use, nearer, scope)
        and (written.defines(nearer, use.name, rival) or written.may_borrow(nearer, use.name))
    }

    if listing.is_visible(written.scopes, scope, use.start())
        and written.defines(scope, use.name, id) {
      candidates.has(id) or is_hidden
    }
  }
}

// Whether a scope that the use can see defines `id`, or may import or inherit the name, and no
// nearer one defines it.
spec fn is_in_sight(written: Listing, use: Use, id: DefinitionId) -> Bool {
  any scope: ScopeId {
    listing.is_visible(written.scopes, scope, use.start())
      and (written.defines(scope, use.name, id) or written.may_borrow(scope, use.name))
      and every nearer: ScopeId, rival: DefinitionId {
        not (is_between(written, use, nearer, scope) and written.defines(nearer, use.name, rival))
      }
  }
}

// Whether the use can see `nearer`, and that isn't `outer` or a scope around that.
spec fn is_between(written: Listing, use: Use, nearer: ScopeId, outer: ScopeId) -> Bool {
  listing.is_visible(written.scopes, nearer, use.start())
    and not listing.encloses(written.scopes, nearer, outer)
}

// Whether `part` is `use`, what's before one of its dots, or an implicit use beside it.
spec fn is_part_of(part: Use, use: Use) -> Bool {
  part.scope == use.scope
    and part.location == use.location
    and (part.role is :implicit or (part.role == use.role and leads_name(part.name, use.name)))
}

spec fn leads_name(front: Str, name: Str) -> Bool {
  front == name or (name.starts_with(front) and name[front.size] == '.')
}

// Whether `parts` has `use` and only parts of that, each with a meaning that keeps the scopes'
// rule.
spec fn are_parts(written: Listing, use: Use, parts: [(Use, Meaning)]) -> Bool {
  (any part in parts { part.0 == use }) and every part in parts {
    is_part_of(part.0, use) and obeys_scopes(written, part.0, part.1)
  }
}

pub fn resolve(listing: Listing) -> Resolved {
  claim adds_only_externals(listing, Listing { ..result.listing, uses: listing.uses })

  // No use is lost, and none is made up.
  claim every use in listing.uses { result.listing.uses.has(use) }
  claim every part in result.listing.uses {
    any use in listing.uses { is_part_of(part, use) }
  }

  claim result.meanings.items.size == result.listing.uses.size
  claim every at, use in result.listing.uses {
    obeys_scopes(listing, use, result.meanings.items[at])
  }

  var resolver = Resolver {
    listing,
    scopes: Scopes.new(listing),
    wildcards: Wildcards.new(listing),
    hierarchy: Hierarchy.new(listing),
    implicit_names: implicit_names(listing),
  }

  for each in listing.imports { resolver.add_import(each) }
  resolver.replace_dead_imports(listing.imports)

  methods = Methods.new(listing)
  parents = resolver.link_types(methods)
  var uses = List<Use>(), meanings = SideTable<UseId, Meaning>.new()
  for use in listing.uses {
    spec before = resolver.listing
    parts = if use.role is :extends(_) {
      copy parents[use]
    } else {
      resolver.parts_and_implicit_uses(methods, use)
    }

    prove are_parts(listing, use, parts) by {
      if use.role is not :extends(_) { externals_change_no_parts(listing, before, use, parts) }
    }

    uses.extend(parts.map(part => part.0))
    meanings.items.extend(parts.map(part => part.1))
  }

  imported = listing.imports.map(each => resolver.import_candidates(each))
  brought_in = listing.imports.map(each => resolver.brought_in(each))
  entry_methods = resolver.entry_methods()
  grown = Listing { ..resolver.listing, uses }
  Resolved.new(grown, methods, resolver.overrides, meanings, imported, brought_in, entry_methods)
}

fn Resolver.add_import(edit self, each: Import) {
  proved require @listing.imports.has(each)

  body = @listing.module_body(each.module)
  match each.imported {
    :whole_module(alias) => {
      module = @listing.modules.get(each.module) else @external(each.module, each.location)
      @scopes.bind(each.scope, alias, module)
    }
    :member(name, alias) => if body is some(scope) {
      edit imports = @imports.get_or_insert(each.scope, ScopeImports {})
      imports.by_alias.get_or_insert(alias, []).push(Slot { scope, name })
    } else {
      @scopes.bind(each.scope, alias, @external("{each.module}.{name}", each.location))
    }
    :every_member => if body is not none {
      @imports.get_or_insert(each.scope, ScopeImports {}).has_wildcard = true
    }
  }
}

// An import of a name that its module turns out not to have becomes an external. It still has to
// hide the scopes around it, or a use would link to a definition that it can't mean.
fn Resolver.replace_dead_imports(edit self, imports: [Import]) {
  proved require imports == @listing.imports

  var is_missing = Map<Slot, Bool>()
  for (each, alias, source) in @dead_imports(imports) {
    // If the source is passing on an earlier import's external, this one has that already.
    if is_missing.get_or_insert_by(source, () => @meanings_through_imports(source).is_empty()) {
      @scopes.bind(each.scope, alias, @external("{each.module}.{source.name}", each.location))
    }
  }
}

// Returns the imports that lead to no meaning, each with its alias and its source. One that passes
// a name on to another comes before it, unless they're in the same circle.
fn Resolver.dead_imports(self, imports: [Import]) -> List<(Import, Text, Slot)> {
  claim every dead in result { imports.has(dead.0) and dead.0.may_give(dead.1) }

  var found = List<(Import, Text, Slot)>(), searched = Map<Slot, Set<Slot>?>()
  for each in imports {
    :member(name, alias) = each.imported else continue
    source = Slot { scope: @listing.module_body(each.module) else continue, name }
    behind = searched.get_or_insert_by(source, () => {
      if @meanings_through_imports(source).is_empty() { @slots_behind(source) } else { none }
    })

    if behind is not none { found.push((each, alias, source)) }
  }

  // The earlier of two has fewer slots behind it, or else it's in the circle that the other leads
  // to.
  found.sorted_by(((each, alias, source)) => {
    behind = searched[source] else panic("a dead import has its slots")
    (behind.size, not behind.has(Slot { scope: each.scope, name: alias }))
  })
}

// Each external is defined only once, so that all of its callers show together.
fn Resolver.external(edit self, name: Str, location: Location) -> DefinitionId {
  if @externals.get(name) is some(known) { return known }

  id = DefinitionId(@listing.definitions.size)
  @listing.definitions.push(Definition { name, kind: :external, location, scope: none, body: none })
  @externals[name] = id
  id
}

fn Resolver.meanings_through_imports(self, start: Slot) -> List<DefinitionId> {
  claim if not @takes(start.scope, start.name) {
    every id in result { @scopes.means(start.scope, start.name, id) }
  }

  var meanings = List<DefinitionId>()
  for slot in @slots_behind(start) { meanings.extend(@scopes.own(slot.scope, slot.name)) }

  meanings
}

// Returns `start`, and each slot that it may get a meaning from. Imports may go round in a circle,
// and a module passes on what it imports.
fn Resolver.slots_behind(self, start: Slot) -> Set<Slot> {
  claim if not @takes(start.scope, start.name) {
    every slot in result { slot == start }
  }

  var slots = Set<Slot>(), waiting: List<Slot> = [start]
  while waiting.pop() is some(slot) {
    if not slots.add(slot) { continue }

    waiting.extend(@named_sources(slot.scope, slot.name))
    if @imports.get(slot.scope)?.has_wildcard != true { continue }

    // These are at any distance, so their own wildcards lead nowhere new.
    for scope in @wildcards.sources(slot.scope, slot.name) {
      if slots.add(Slot { ..slot, scope }) { waiting.extend(@named_sources(scope, slot.name)) }
    }
  }

  slots
}

fn Resolver.named_sources(self, scope: ScopeId, alias: Str) -> [Slot] {
  imports = @imports.get(scope) else return []
  imports.by_alias.get(alias) else []
}

// Binds whatever a scope imports under this name, beside what it defines. Thousands of scopes may
// get it from the same place, so the search begins there, where its answer is kept for the rest.
fn Resolver.follow_imports(edit self, scope: ScopeId, name: Str) {
  imports = @imports.get(scope) else return
  if imports.followed.has(name) { return }

  var sources = copy @named_sources(scope, name)
  if imports.has_wildcard {
    sources.push(Slot { scope: @wildcards.stand_in(scope), name })
  }

  for source in sources {
    @search_once(source)
    for meaning in copy @scopes.own(source.scope, source.name) {
      @scopes.bind(scope, name, meaning)
    }
  }

  @imports[scope].followed.add(name)
}

fn Resolver.search_once(edit self, slot: Slot) {
  edit imports = @imports.get(slot.scope) else return
  if imports.followed.has(slot.name) { return }

  imports.followed.add(slot.name)
  for meaning in @meanings_through_imports(slot) { @scopes.bind(slot.scope, slot.name, meaning) }
}

// Whether these are the name's meanings in the nearest visible table that has any.
spec fn Resolver.are_nearest(self, start: ScopeId, name: Str, ids: [DefinitionId]) -> Bool {
  every id: DefinitionId {
    ids.has(id) == any scope: ScopeId {
      @scopes.is_visible(scope, start)
        and @scopes.means(scope, name, id)
        and every other: ScopeId, rival: DefinitionId {
          if @scopes.is_visible(other, start) and @scopes.means(other, name, rival) {
            @scopes.encloses(other, scope)
          }
        }
    }
  }
}

// Returns each leading part of a use that's a use of its own, and then the whole.
fn Resolver.parts(
  edit self,
  methods: Methods,
  use: Use,
  with_overrides: Bool,
) -> List<(Use, Meaning)> {
  claim result.last() is some(whole) and whole.0 == use
  claim every part in result {
    is_part_of(part.0, use) and obeys_scopes(old @listing, part.0, part.1)
  }

  spec written = @listing
  var end = use.name.find_or_end('.'), parts = List<(Use, Meaning)>()
  var meaning = Meaning { found: @look_up(use.start(), use.name[..end]) }
  proof nearest_obeys_scopes(self, written, Use { ..use, name: use.name[..end] }, meaning.found)
  if with_overrides {
    meaning.overrides = @overrides_of_plain_name(use.start(), use.name[..end], use.location)
  }

  while end < use.name.size {
    invariant 0 <= end <= use.name.size and (end == use.name.size or use.name[end] == '.')
    invariant obeys_scopes(written, Use { ..use, name: use.name[..end] }, meaning)

    // An inherited method may be a factory, which makes an object of the type that it's called on.
    name = use.name[end + 1..].cut('.').0
    next = @after_dot(methods, meaning, name, use.location)
    if next.is_inherited or @may_be_function_or_variable(meaning) {
      parts.push((Use { ..use, name: use.name[..end] }, meaning))
    }

    meaning = next.meaning
    end += 1 + name.size
  }

  parts.push((use, meaning))
  parts
}

fn Resolver.may_be_function_or_variable(self, meaning: Meaning) -> Bool {
  meaning.guessed_name is not none
    or meaning.may_be(@listing, @overrides, :function)
    or meaning.may_be(@listing, @overrides, :variable)
}

fn Resolver.look_up(edit self, start: ScopeId, name: Str) -> List<DefinitionId> {
  // It keeps every candidate that the lookup returns, and adds none.
  claim @are_nearest(start, name, result)

  var around: ScopeId? = start
  while around is some(scope) {
    @follow_imports(scope, name)
    @follow_parents(scope, name)
    around = @listing.scopes[scope].parent
  }

  in_order(@scopes.look_up(start, name))
}

fn Resolver.import_candidates(edit self, each: Import) -> List<DefinitionId> {
  match each.imported {
    :whole_module(alias) | :member(_, alias) => @look_up(each.scope, alias)
    :every_member => [@listing.modules.get(each.module) else @external(each.module, each.location)]
  }
}

fn Resolver.brought_in(edit self, each: Import) -> List<DefinitionId> {
  :member(name, _) = each.imported else return []
  if @listing.modules.get(each.module) is some(module) {
    members = @members(module, name, each.location)
    if not members.is_empty() { return members }
  }

  [@external("{each.module}.{name}", each.location)]
}

// Returns what `owner.name` may mean. Unlike a plain name, it isn't looked for further out.
fn Resolver.members(edit self, owner: DefinitionId, name: Str, at: Location) -> List<DefinitionId> {
  definition = @listing.definitions[owner]
  match definition.kind {
    :module | :type => {
      body = definition.body else panic("a module or a type has a body")
      @follow_imports(body, name)
      if @scopes.own(body, name).is_empty() { return @inherited(body, name) }
      @scopes.own(body, name)
    }
    :external => [@external("{definition.name}.{name}", at)]
    :function | :variable => []
  }
}
