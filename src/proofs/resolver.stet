// Why a lookup in the tables keeps the rule that's stated for the listing.
part of resolver

proof fn externals_change_no_scope(written: Listing, grown: Listing) {
  require adds_only_externals(written, grown)

  claim every use: Use, meaning: Meaning {
    if obeys_scopes(grown, use, meaning) { obeys_scopes(written, use, meaning) }
  }
}

proof fn externals_change_no_parts(
  written: Listing,
  grown: Listing,
  use: Use,
  parts: [(Use, Meaning)],
) {
  require adds_only_externals(written, grown) and are_parts(grown, use, parts)

  claim are_parts(written, use, parts)
}
