// Why a lookup in the tables keeps the rule that's stated for the listing.
part of resolver

proof fn externals_change_no_parts(
  written: Listing,
  grown: Listing,
  use: Use,
  parts: [(Use, Meaning)],
) {
  require adds_only_externals(written, grown) and are_parts(grown, use, parts)

  claim are_parts(written, use, parts)
}
