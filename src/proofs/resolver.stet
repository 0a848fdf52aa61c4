// Why a lookup in the tables keeps the rule that's stated for the listing.
part of resolver

proof fn nearest_obeys_scopes(resolver: Resolver, written: Listing, use: Use, ids: [DefinitionId]) {
  require adds_only_externals(written, resolver.listing)
  require resolver.are_nearest(use.start(), use.name, ids)

  claim obeys_scopes(written, use, Meaning { found: ids })

  prove every outer: ScopeId, inner: ScopeId {
    resolver.scopes.encloses(outer, inner) == listing.encloses(written.scopes, outer, inner)
  } by {
    scopes.nest_alike(resolver.scopes, written.scopes, inner)
  }

  externals_change_no_scope(written, resolver.listing, use, Meaning { found: ids })
}

proof fn externals_change_no_scope(written: Listing, grown: Listing, use: Use, meaning: Meaning) {
  require adds_only_externals(written, grown) and obeys_scopes(grown, use, meaning)

  claim obeys_scopes(written, use, meaning)
}

proof fn externals_change_no_parts(
  written: Listing,
  grown: Listing,
  use: Use,
  parts: [(Use, Meaning)],
) {
  require adds_only_externals(written, grown) and are_parts(grown, use, parts)

  claim are_parts(written, use, parts)
}
