// The methods of a listing by name, for a dotted use that may mean any of them.
import ./listing { DefinitionId, Listing }

pub type Methods { by_name: Map<Text, List<DefinitionId>> }

pub spec fn Methods.indexes(self, listing: Listing) -> Bool {
  every name: Text, id: DefinitionId { @named(name).has(id) == listing.has_method(name, id) }
}

pub fn Methods.new(listing: Listing) -> Methods {
  claim result.indexes(listing)

  var methods = Methods { by_name: Map() }
  for id: DefinitionId, definition in listing.definitions {
    invariant every name: Text, each: DefinitionId {
      methods.named(name).has(each) == (Int(each) < Int(id) and listing.has_method(name, each))
    }

    if listing.is_method(id) { methods.by_name.get_or_insert(definition.name, []).push(id) }
  }

  methods
}

// They're in the listing's order.
pub fn Methods.named(self, name: Str) -> [DefinitionId] { @by_name.get(name) else [] }
