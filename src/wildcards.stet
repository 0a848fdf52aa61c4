// Which modules an `import *` may get a name from.
//
// A wildcard can lead to thousands of modules, of which only a few have any one name. So this asks
// whether it leads to each of those, and doesn't walk through the rest for every name.
import bitset { BitSet }
import graph { Graph }
import ./listing { Listing, ScopeId }

// Each scope at either end of a wildcard is numbered by its position in `scopes`.
pub type Wildcards {
  scopes: List<ScopeId>,
  importers: Map<ScopeId, Importer>,
  holders: Map<Text, Set<Size>>,  // The modules that define a name, or import it by name.
}

// `modules` has all that its wildcards lead to, at any distance.
type Importer { modules: BitSet, stand_in: ScopeId }

pub fn Wildcards.new(listing: Listing) -> Wildcards {
  links = listing.imports
    .filter(each => each.imported is :every_member)
    .filter_map(each => (each.scope, try listing.module_body(each.module)))

  // The modules are numbered first, which keeps the bit sets short.
  var numbers = Map<ScopeId, Size>()
  for (_, module) in links { _ = numbers.get_or_insert(module, numbers.size) }
  holders = listing.holders(scope => numbers.get(scope))
  for (importer, _) in links { _ = numbers.get_or_insert(importer, numbers.size) }

  scopes = numbers.keys()
  edges: List<(Int, Int)> =
    links.map(((importer, module)) => (Int(numbers[importer]), Int(numbers[module])))
  wildcards = Graph.from_edges(scopes.size, edges) else panic("there are under 2^30 wildcards")
  circles = wildcards.strongly_connected_components()
  var importers = Map<ScopeId, Importer>()
  for number, scope in scopes {
    imported = wildcards.successors(number).map(each => Int(each))
    if imported.is_empty() { continue }

    modules = BitSet.of(wildcards.reachable(imported).map(each => Size(each)))
    importers[scope] = Importer { modules, stand_in: scopes[circles.root_of(number)] }
  }

  Wildcards { scopes, importers, holders }
}

pub fn Wildcards.is_importer(self, scope: ScopeId) -> Bool { @importers.has(scope) }

// Returns the modules that a scope's wildcards lead to, and that define or import this very name.
pub fn Wildcards.sources(self, scope: ScopeId, name: Str) -> List<ScopeId> {
  importer = @importers.get(scope) else return []
  holders = @holders.get(name) else return []
  holders.filter(number => importer.modules.has(number)).map(number => @scopes[number])
}

// Every name means the same in all the modules of a circle of wildcards, so one of them can stand
// in for the rest. Any other scope stands for itself.
pub fn Wildcards.stand_in(self, scope: ScopeId) -> ScopeId {
  @importers.get(scope)?.stand_in else scope
}
