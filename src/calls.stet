// Who calls each definition, and what it calls.
import ./listing { DefinitionId, Listing, Location, UseId }
import ./overrides { GroupId }
import ./resolved { Basis, Meaning, Resolved }

pub type Direction = callers | callees

// The line that a link comes from. A use has the basis on which it may mean the callee. An import
// is known by its position in the listing's imports.
pub type Origin = use(UseId, Basis) | import(Size)

// A use or an import, and the definition at its far end: the one that has it among callers, and one
// that it may mean among callees. A callee has none if its name wasn't found.
pub data Link { origin: Origin, definition: DefinitionId? }

// Each of these holds uses in the listing's order, and the lists are indexed by a DefinitionId.
pub type Calls {
  uses_of: List<List<UseId>>,  // without overrides and guesses
  uses_in: List<List<UseId>>,
  uses_overriding: Map<GroupId, List<UseId>>,
  uses_guessing: Map<Text, List<UseId>>,
}

pub fn Origin.use_id(self) -> UseId? {
  match self {
    :use(id, _) => id
    :import(_) => none
  }
}

pub fn Origin.is_guess(self) -> Bool { self is :use(_, :guess) }

pub fn Origin.location(self, listing: Listing) -> Location {
  match self {
    :use(id, _) => listing.uses[id].location
    :import(at) => listing.imports[at].location
  }
}

// Whether `link` belongs among a definition's callers or callees. This is the rule, with no index.
pub spec fn is_link(
  resolved: Resolved,
  id: DefinitionId,
  direction: Direction,
  link: Link,
) -> Bool {
  :use(use, basis) = link.origin else return false
  user = user_of(resolved, use) else return false
  meaning = resolved.meanings.items.get(Int(use)) else return false
  if direction is :callers {
    return link.definition == user and is_candidate(resolved, meaning, id, basis)
  }

  user == id and is_callee_link(resolved, meaning, link.definition, basis)
}

spec fn is_callee_link(
  resolved: Resolved,
  meaning: Meaning,
  callee: DefinitionId?,
  basis: Basis,
) -> Bool {
  if callee is some(id) {
    is_candidate(resolved, meaning, id, basis)
      and any each: DefinitionId { may_be_called(resolved, meaning, each) }
  } else {
    basis is :found and every each: DefinitionId { not meaning.allows(resolved, each) }
  }
}

spec fn may_mean(resolved: Resolved, use: UseId, id: DefinitionId) -> Bool {
  resolved.meanings.items.get(Int(use)) is some(meaning) and meaning.allows(resolved, id)
}

spec fn may_be_called(resolved: Resolved, meaning: Meaning, id: DefinitionId) -> Bool {
  meaning.allows(resolved, id)
    and resolved.listing.definitions.get(Int(id))?.kind is not some(:variable)
}

spec fn is_candidate(resolved: Resolved, meaning: Meaning, id: DefinitionId, basis: Basis) -> Bool {
  meaning.allows(resolved, id) and basis == basis_of(resolved, meaning, id)
}

// A candidate that wasn't found is an override if a descendant gives it, and otherwise a guess.
spec fn basis_of(resolved: Resolved, meaning: Meaning, id: DefinitionId) -> Basis {
  if meaning.found.has(id) { return :found }
  if meaning.has_override(resolved, id) { :override } else { :guess }
}

// Whether each index has exactly the uses that it should.
pub spec fn Calls.indexes(self, resolved: Resolved) -> Bool {
  count = resolved.listing.definitions.size
  if @uses_of.size != count or @uses_in.size != count { return false }

  meanings = resolved.meanings.items
  meanings.size == resolved.listing.uses.size
    and (every use in resolved.listing.uses { Int(use.scope) < resolved.listing.scopes.size })
    and are_by_group(@uses_overriding, meanings)
    and are_by_guessed_name(@uses_guessing, meanings)
    and every use: UseId, id: DefinitionId {
      if Int(id) < count {
        @uses_of[Int(id)].has(use) == (meanings.get(Int(use)) is some(each) and each.found.has(id))
          and @uses_in[Int(id)].has(use) == (user_of(resolved, use) == id)
      }
    }
}

spec fn are_by_group(uses: Map<GroupId, List<UseId>>, meanings: [Meaning]) -> Bool {
  every group: GroupId, use: UseId {
    (uses.get(group) is some(ids) and ids.has(use))
      == (meanings.get(Int(use)) is some(meaning) and meaning.overrides == group)
  }
}

spec fn are_by_guessed_name(uses: Map<Text, List<UseId>>, meanings: [Meaning]) -> Bool {
  every name: Text, use: UseId {
    (uses.get(name) is some(ids) and ids.has(use))
      == (meanings.get(Int(use)) is some(meaning) and meaning.guessed_name == name)
  }
}

spec fn user_of(resolved: Resolved, id: UseId) -> DefinitionId? {
  use = try resolved.listing.uses.get(Int(id))
  resolved.listing.scopes.get(Int(use.scope))?.owner
}

pub fn Calls.new(resolved: Resolved) -> Calls {
  require resolved.meanings.items.size == resolved.listing.uses.size

  claim result.indexes(resolved)

  listing = resolved.listing
  var uses_in = List.filled(listing.definitions.size, List<UseId>())
  for id: UseId, _ in listing.uses {
    invariant every use: UseId, user: DefinitionId {
      if Int(user) < listing.definitions.size {
        uses_in[Int(user)].has(use) == (Int(use) < Int(id) and user_of(resolved, use) == user)
      }
    }

    uses_in[Int(listing.user(id))].push(id)
  }

  meanings = resolved.meanings.items
  uses_of = uses_of_each(listing.definitions.size, meanings)
  Calls {
    uses_of,
    uses_in,
    uses_overriding: by_group(meanings),
    uses_guessing: by_guessed_name(meanings),
  }
}

// Turns what was found for each use into the uses of each definition.
fn uses_of_each(definition_count: Size, meanings: [Meaning]) -> List<List<UseId>> {
  claim result.size == definition_count

  claim every use: UseId, target: DefinitionId {
    if Int(target) < definition_count {
      result[Int(target)].has(use)
        == (Int(use) < meanings.size and meanings[Int(use)].found.has(target))
    }
  }

  var uses_of = List.filled(definition_count, List<UseId>())
  for at, meaning in meanings {
    for done, each in meaning.found {
      invariant every use: UseId, target: DefinitionId {
        if Int(target) < definition_count {
          uses_of[Int(target)].has(use)
            == if Int(use) == at {
              meaning.found[..done].has(target)
            } else {
              Int(use) < at and meanings[Int(use)].found.has(target)
            }
        }
      }

      uses_of[Int(each)].push(UseId(at))
    }
  }

  uses_of
}

fn by_group(meanings: [Meaning]) -> Map<GroupId, List<UseId>> {
  claim are_by_group(result, meanings)

  var uses = Map<GroupId, List<UseId>>()
  for at, meaning in meanings {
    invariant are_by_group(uses, meanings[..at])

    if meaning.overrides is some(group) { uses.get_or_insert(group, []).push(UseId(at)) }
  }

  uses
}

fn by_guessed_name(meanings: [Meaning]) -> Map<Text, List<UseId>> {
  claim are_by_guessed_name(result, meanings)

  var uses = Map<Text, List<UseId>>()
  for at, meaning in meanings {
    invariant are_by_guessed_name(uses, meanings[..at])

    if meaning.guessed_name is some(name) { uses.get_or_insert(name, []).push(UseId(at)) }
  }

  uses
}

// The guesses come last.
pub fn Calls.links(self, resolved: Resolved, id: DefinitionId, direction: Direction) -> List<Link> {
  proved require @indexes(resolved)

  claim every link: Link { result.has(link) == is_link(resolved, id, direction, link) }

  links = match direction {
    :callers => @callers(resolved, id)
    :callees => @callees(resolved, id)
  }

  links.filter(link => not link.origin.is_guess()) + links.filter(link => link.origin.is_guess())
}

fn Calls.callers(self, resolved: Resolved, id: DefinitionId) -> List<Link> {
  proved require @indexes(resolved)

  claim every link: Link { result.has(link) == is_link(resolved, id, :callers, link) }

  uses = @uses_meaning(resolved, id)
  uses.map(use => Link {
    origin: origin_of(resolved, use, id),
    definition: resolved.listing.user(use),
  })
}

// Returns the uses that may mean a definition, in the listing's order.
fn Calls.uses_meaning(self, resolved: Resolved, id: DefinitionId) -> List<UseId> {
  proved require @indexes(resolved)

  claim every use: UseId { result.has(use) == may_mean(resolved, use, id) }

  var uses = @uses_of[Int(id)] + @uses_of_groups(resolved, id) + @uses_of_name(resolved, id)
  uses.sort()
  uses.dedup()
  uses
}

fn Calls.callees(self, resolved: Resolved, id: DefinitionId) -> List<Link> {
  proved require @indexes(resolved)

  claim every link: Link { result.has(link) == is_link(resolved, id, :callees, link) }

  @uses_in[Int(id)].flat_map(use => callees_of(resolved, use))
}

// The same as asking whether `links` has any, but without making them.
pub fn Calls.has_links(self, resolved: Resolved, id: DefinitionId, direction: Direction) -> Bool {
  proved require @indexes(resolved)

  claim result == any link: Link { is_link(resolved, id, direction, link) }

  prove every use: UseId {
    if resolved.meanings.items.get(Int(use)) is some(meaning) and meaning.allows(resolved, id) {
      is_link(resolved, id, :callers, Link {
        origin: :use(use, basis_of(resolved, meaning, id)),
        definition: user_of(resolved, use),
      })
    }
  }

  prove every use in @uses_in.get(Int(id)) else [] {
    if resolved.meanings.items.get(Int(use)) is some(meaning) {
      (if every each: DefinitionId { not meaning.allows(resolved, each) } {
        is_link(resolved, id, :callees, Link { origin: :use(use, :found), definition: none })
      })
        and every each: DefinitionId {
          if may_be_called(resolved, meaning, each) {
            is_link(resolved, id, :callees, Link {
              origin: :use(use, basis_of(resolved, meaning, each)),
              definition: each,
            })
          }
        }
    }
  }

  match direction {
    :callers => @is_meant(resolved, id)
    :callees => @uses_in[Int(id)].any(use => is_callee(resolved, use))
  }
}

fn Calls.is_meant(self, resolved: Resolved, id: DefinitionId) -> Bool {
  proved require @indexes(resolved)

  claim result == any use: UseId { may_mean(resolved, use, id) }

  found = @uses_of[Int(id)]
  prove if found.first() is some(use) { found.has(use) and may_mean(resolved, use, id) }
  prove every use in @uses_of_name(resolved, id) { may_mean(resolved, use, id) }
  groups = resolved.overrides.groups_with(id)
  prove every group in groups {
    if @uses_of_group(group).first() is some(use) { may_mean(resolved, use, id) }
  }

  not found.is_empty()
    or groups.any(group => not @uses_of_group(group).is_empty())
    or not @uses_of_name(resolved, id).is_empty()
}

// Returns the uses that have a definition among their overrides.
fn Calls.uses_of_groups(self, resolved: Resolved, id: DefinitionId) -> List<UseId> {
  proved require @indexes(resolved)

  claim every use: UseId {
    result.has(use)
      == (resolved.meanings.items.get(Int(use)) is some(meaning)
        and meaning.has_override(resolved, id))
  }

  resolved.overrides.groups_with(id).flat_map(group => copy @uses_of_group(group))
}

fn Calls.uses_of_group(self, group: GroupId) -> [UseId] { @uses_overriding.get(group) else [] }

// Returns the uses that may mean a method because they may mean any method of its name.
fn Calls.uses_of_name(self, resolved: Resolved, id: DefinitionId) -> [UseId] {
  proved require @indexes(resolved)

  claim every use: UseId {
    result.has(use)
      == (resolved.meanings.items.get(Int(use))?.guessed_name is some(name)
        and resolved.listing.has_method(name, id))
  }

  if not resolved.listing.is_method(id) { return [] }
  @uses_guessing.get(resolved.listing.definitions[id].name) else []
}

fn callees_of(resolved: Resolved, use: UseId) -> List<Link> {
  claim every link: Link {
    result.has(link)
      == (link.origin is :use(each, basis)
        and each == use
        and is_callee_link(resolved, resolved.meanings[use], link.definition, basis))
  }

  if not is_callee(resolved, use) { return [] }

  candidates = resolved.candidates(resolved.meanings[use])
  if candidates.is_empty() {
    return [Link { origin: :use(use, :found), definition: none }]
  }

  candidates.map(id => Link { origin: origin_of(resolved, use, id), definition: id })
}

fn origin_of(resolved: Resolved, use: UseId, candidate: DefinitionId) -> Origin {
  :use(use, resolved.basis(resolved.meanings[use], candidate))
}

// A use that can only mean a variable is left out, since those would bury the calls.
fn is_callee(resolved: Resolved, use: UseId) -> Bool {
  claim result
    == ((every id: DefinitionId { not resolved.meanings[use].allows(resolved, id) })
      or any id: DefinitionId { may_be_called(resolved, resolved.meanings[use], id) })

  meaning = resolved.meanings[use]
  if not resolved.namesakes(meaning).is_empty() { return true }

  others = meaning.found + resolved.overrides.ids_in(meaning.overrides)
  others.is_empty() or others.any(id => resolved.listing.definitions[id].kind is not :variable)
}

// Whether `link` is from an `import NAME from` that brings a definition in.
pub spec fn is_import_link(resolved: Resolved, id: DefinitionId, link: Link) -> Bool {
  :import(at) = link.origin else return false
  each = resolved.listing.imports.get(at) else return false
  scope = resolved.listing.scopes.get(Int(each.scope)) else return false
  link.definition == scope.owner and resolved.brought_in.get(at) is some(ids) and ids.has(id)
}

// These need no index, since only a tree's top row has them.
pub fn import_links(resolved: Resolved, id: DefinitionId) -> List<Link> {
  claim every link: Link { result.has(link) == is_import_link(resolved, id, link) }

  var links = List<Link>()
  for at, each in resolved.listing.imports {
    if resolved.brought_in[at].has(id) {
      links.push(Link {
        origin: :import(at),
        definition: resolved.listing.scopes[each.scope].owner,
      })
    }
  }

  links
}
