// The rule of the nearest scope, and what a use's parts are, as the claims state them. None of this
// is run by the program.
part of resolver

// Whether this meaning keeps the rule of the nearest scope, for a use that has no dots.
spec fn obeys_scopes(written: Listing, use: Use, meaning: Meaning) -> Bool {
  use.name.has('.')
    or use.role is :implicit
    or (meaning.guessed_name is none
      and has_all_nearest(written, use.start(), use.name, meaning.found)
      and every id in meaning.found { is_in_sight(written, use.start(), use.name, id) })
}

// Whether the rule of the nearest scope allows a use to mean nothing.
spec fn may_be_lost(written: Listing, use: Use) -> Bool {
  obeys_scopes(written, use, Meaning { found: [] })
}

// Whether each visible definition of the name is a candidate, unless a nearer scope defines or
// imports it, or may inherit it.
spec fn has_all_nearest(
  written: Listing,
  start: ScopeId,
  name: Str,
  candidates: [DefinitionId],
) -> Bool {
  every scope: ScopeId, id: DefinitionId {
    is_hidden = any nearer: ScopeId, rival: DefinitionId {
      is_between(written, start, nearer, scope)
        and (written.defines(nearer, name, rival) or written.may_borrow(nearer, name))
    }

    if listing.is_visible(written.scopes, scope, start) and written.defines(scope, name, id) {
      candidates.has(id) or is_hidden
    }
  }
}

// Whether a scope that `start` can see defines `id`, or may import or inherit the name, and no
// nearer one defines it.
spec fn is_in_sight(written: Listing, start: ScopeId, name: Str, id: DefinitionId) -> Bool {
  any scope: ScopeId {
    listing.is_visible(written.scopes, scope, start)
      and (written.defines(scope, name, id) or written.may_borrow(scope, name))
      and every nearer: ScopeId, rival: DefinitionId {
        not (is_between(written, start, nearer, scope) and written.defines(nearer, name, rival))
      }
  }
}

// Whether `start` can see `nearer`, and that isn't `outer` or a scope around that.
spec fn is_between(written: Listing, start: ScopeId, nearer: ScopeId, outer: ScopeId) -> Bool {
  listing.is_visible(written.scopes, nearer, start)
    and not listing.encloses(written.scopes, nearer, outer)
}

// Whether `part` is `use`, what's before one of its dots, or an implicit use beside it.
spec fn is_part_of(part: Use, use: Use) -> Bool {
  part.scope == use.scope
    and part.location == use.location
    and (part.role is :implicit or (part.role == use.role and leads_name(part.name, use.name)))
}

spec fn leads_name(front: Str, name: Str) -> Bool {
  front == name or (name.starts_with(front) and name[front.size] == '.')
}

// Whether `parts` has `use` and only parts of that, each with a meaning that keeps the scopes'
// rule.
spec fn are_parts(written: Listing, use: Use, parts: [(Use, Meaning)]) -> Bool {
  (any part in parts { part.0 == use }) and every part in parts {
    is_part_of(part.0, use) and obeys_scopes(written, part.0, part.1)
  }
}

// The same, for a use whose leading parts are kept apart from it.
spec fn is_lookup_of(written: Listing, use: Use, lookup: Lookup) -> Bool {
  obeys_scopes(written, use, lookup.meaning) and every part in lookup.leading {
    is_part_of(part.0, use) and obeys_scopes(written, part.0, part.1)
  }
}

spec fn adds_only_externals(before: Listing, after: Listing) -> Bool {
  identical(after, Listing { ..before, definitions: after.definitions })
    and after.definitions.size >= before.definitions.size
    and every at, definition in after.definitions {
      if at < before.definitions.size {
        definition == before.definitions[at]
      } else {
        definition.kind is :external and definition.scope is none and not definition.is_entry
      }
    }
}
