// Finds definitions by part of a name.
import text_search
import ./listing { DefinitionId, Kind, Listing }

// `full_name` has no capitals or accents, and the definition's own name begins at `name_start`.
type Entry { id: DefinitionId, full_name: Text, name_start: Size }

// The entries are in the order for matches that fit equally well.
pub type Search { entries: List<Entry> }

// How well a name fits what was typed, from the best down.
type Fit = whole | start | part

table kind_order(kind: Kind) -> Int {
  :function        => 0
  :type or :module => 1
  :external        => 2
  :variable        => 3
}

pub fn Search.new(listing: Listing) -> Search {
  var entries = List<Entry>()
  for id: DefinitionId, _ in listing.definitions {
    full_name = text_search.fold(listing.full_name(id))
    name_start = if full_name.find_last('.') is some(dot) { dot + 1 } else { 0 }
    entries.push(Entry { id, full_name, name_start })
  }

  entries.sort_by_int(entry => kind_order(listing.definitions[entry.id].kind))
  Search { entries }
}

// Returns every definition whose name has the typed text, the best first.
pub fn Search.find(self, typed: Str) -> List<DefinitionId> {
  query = text_search.fold(typed.trim())
  is_qualified = query.has('.')
  after_dot = ".{query}"
  var by_fit = List.filled(Fit.all.size, List<DefinitionId>())
  for entry in @entries {
    found = if is_qualified {
      qualified_fit(entry.full_name, query, after_dot)
    } else {
      name_fit(entry.full_name[entry.name_start..], query)
    }

    if found is some(fit) { by_fit[Int(fit)].push(entry.id) }
  }

  by_fit.flat_map(ids => ids)
}

fn name_fit(name: Str, query: Str) -> Fit? {
  if name.starts_with(query) {
    return if name.size == query.size { :whole } else { :start }
  }

  if name.contains(query) { :part } else { none }
}

// A query with a dot, such as cart.add, is looked for in the full name, where it may start at any
// name. `after_dot` is the query with a dot before it.
fn qualified_fit(full_name: Str, query: Str, after_dot: Str) -> Fit? {
  if not full_name.contains(query) { return none }
  if full_name == query or full_name.ends_with(after_dot) { return :whole }
  if full_name.starts_with(query) or full_name.contains(after_dot) { :start } else { :part }
}
