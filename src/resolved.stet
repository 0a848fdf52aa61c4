// What each use and import of a listing may mean. The resolver works it out, and the rest reads it.
import ./listing { DefinitionId, Kind, Listing, UseId }
import ./methods { Methods }
import ./overrides { GroupId, Overrides }

// What a use may mean: the definitions that were found, in the listing's order, the others that
// override those, and as guesses the other methods of `guessed_name`. Those are kept only as a
// name, since thousands of uses may each mean thousands of methods. There's no name unless it gives
// a guess.
pub data Meaning {
  found: List<DefinitionId>,
  overrides: GroupId? = none,
  guessed_name: Text? = none,
}

// Why something is a candidate.
pub type Basis = found | override | guess

// `listing` has gained a definition for each external, a use for each leading part of a dotted one
// that may mean a function, a variable or a type that only inherits the next name, and the implicit
// uses.
pub type Resolved {
  pub readonly listing: Listing,
  pub readonly methods: Methods,
  pub readonly overrides: Overrides,
  pub readonly meanings: SideTable<UseId, Meaning>,

  // For each import, what its `written_name` may mean.
  pub readonly imported: List<List<DefinitionId>>,

  // For each `import NAME from`, those that it brings in itself. Other imports have none.
  pub readonly brought_in: List<List<DefinitionId>>,

  // The implicit methods of the types that are entry points. No use stands for these calls.
  pub readonly entry_methods: List<DefinitionId>,
}
  claim @methods.indexes(@listing)

pub fn Resolved.new(
  take listing: Listing,
  take methods: Methods,
  take overrides: Overrides,
  take meanings: SideTable<UseId, Meaning>,
  take imported: List<List<DefinitionId>>,
  take brought_in: List<List<DefinitionId>>,
  take entry_methods: List<DefinitionId>,
) -> Resolved {
  proved require methods.indexes(listing)

  Resolved { listing, methods, overrides, meanings, imported, brought_in, entry_methods }
}

// Whether `id` is a candidate, on any basis.
pub spec fn Meaning.allows(self, resolved: Resolved, id: DefinitionId) -> Bool {
  @found.has(id)
    or @has_override(resolved, id)
    or (@guessed_name is some(name) and resolved.listing.has_method(name, id))
}

pub spec fn Meaning.has_override(self, resolved: Resolved, id: DefinitionId) -> Bool {
  @overrides is some(group) and resolved.overrides.has(group, id)
}

// Whether a candidate that isn't a guess is of such a kind.
pub fn Meaning.may_be(self, listing: Listing, overrides: Overrides, kind: Kind) -> Bool {
  @found.any(id => listing.definitions[id].kind == kind)
    or (@overrides is some(group) and overrides.groups[group].kinds.has(kind))
}

// Counts the methods among the candidates that aren't guesses. No import can rename a method, so
// they all have the name that would be guessed.
pub fn Meaning.method_count(self, listing: Listing, overrides: Overrides) -> Size {
  overriding = if @overrides is some(group) { overrides.groups[group].method_count } else { 0 }
  @found.count(id => listing.is_method(id)) + overriding
}

// Returns all of the candidates, in the listing's order.
pub fn Resolved.candidates(self, meaning: Meaning) -> List<DefinitionId> {
  claim every id: DefinitionId { result.has(id) == meaning.allows(self, id) }

  in_order(meaning.found + @overrides.ids_in(meaning.overrides) + @namesakes(meaning))
}

// The same as the size of `candidates`, but without making them.
pub fn Resolved.candidate_count(self, meaning: Meaning) -> Size {
  var count = meaning.found.size
  if meaning.overrides is some(group) { count += @overrides.groups[group].ids.size }
  if meaning.guessed_name is none { return count }
  count + @namesakes(meaning).size - meaning.method_count(@listing, @overrides)
}

// `id` has to be one of the candidates.
pub fn Resolved.basis(self, meaning: Meaning, id: DefinitionId) -> Basis {
  claim (result is :found) == meaning.found.has(id)
  claim (result is :guess) == not (meaning.found.has(id) or meaning.has_override(self, id))

  if meaning.found.has(id) { return :found }
  if meaning.overrides is some(group) and @overrides.groups[group].ids.has(id) { return :override }
  :guess
}

// Returns the methods of the guessed name, some of which may have been found too.
pub fn Resolved.namesakes(self, meaning: Meaning) -> [DefinitionId] {
  claim every id: DefinitionId {
    result.has(id) == (meaning.guessed_name is some(name) and @listing.has_method(name, id))
  }

  if meaning.guessed_name is some(name) { @methods.named(name) } else { [] }
}

// Returns the definitions in the listing's order, each of them once.
pub fn in_order(take ids: List<DefinitionId>) -> List<DefinitionId> {
  claim every id: DefinitionId { result.has(id) == (old ids).has(id) }

  ids.sort()
  ids.dedup()
  ids
}
