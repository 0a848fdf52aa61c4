// Links each use to the definitions that it may mean, through scopes, imports, parents and dots.
import ./hierarchy { Extension, Hierarchy }
import ./listing { Definition, DefinitionId, Import, Kind, Listing, Location, ScopeId, Use, UseId }
import ./methods { Methods }
import ./overrides { GroupId, Overrides }
import ./resolved { Meaning, Resolved, in_order }
import ./scopes { Scopes }
import ./wildcards { Wildcards }

part resolver/dots, resolver/extends, resolver/implicit, resolver/imports, resolver/lookup
part resolver/overriding, resolver/scope_rule, resolver/variable_types, proofs/resolver

// A name, as one scope has it.
data Slot { scope: ScopeId, name: Text }

type Resolver {
  listing: Listing,
  scopes: Scopes,
  wildcards: Wildcards,
  methods: Methods,
  imports: Map<ScopeId, ScopeImports> = Map(),
  externals: Map<Text, DefinitionId> = Map(),
  hierarchy: Hierarchy,
  inherited: Map<Slot, List<DefinitionId>> = Map(),  // for each name that parents were asked for
  contents: Map<DefinitionId, Contents> = Map(),     // for each variable that has a TYPE
  overrides: Overrides = Overrides.new(),
  answers: Map<Question, Answer> = Map(),
  owners_by_group: Map<(GroupId, List<ScopeId>), Owners> = Map(),
  implicit_names: Map<ScopeId, List<Text>>,
  implicit_calls: Map<Meaning, List<DefinitionId>> = Map(),
}
  // Scopes never enclose each other in a circle.
  claim every at, scope in @listing.scopes {
    if scope.parent is some(parent) { Int(parent) < at }
  }

  // No definition is ever missing from its scope's table, and only an import adds to one.
  claim every scope: ScopeId, name: Text, id: DefinitionId {
    if @listing.defines(scope, name, id) {
      @scopes.means(scope, name, id)
    } else if @scopes.means(scope, name, id) {
      @listing.may_import(scope, name)
    }
  }
  claim every scope: ScopeId, name: Text {
    if @takes(scope, name) { @listing.may_import(scope, name) }
  }
  claim every method {
    adds_only_externals(old @listing, @listing) and identical(@methods, old @methods)
  }

pub fn resolve(listing: Listing) -> Resolved {
  require every at, scope in listing.scopes {
    if scope.parent is some(parent) { Int(parent) < at }
  }

  claim adds_only_externals(listing, Listing { ..result.listing, uses: listing.uses })

  // No use is lost, and none is made up.
  claim every use in listing.uses { result.listing.uses.has(use) }
  claim every part in result.listing.uses {
    any use in listing.uses { is_part_of(part, use) }
  }

  claim result.meanings.items.size == result.listing.uses.size
  claim every at, use in result.listing.uses {
    obeys_scopes(listing, use, result.meanings.items[at])
  }

  var resolver = Resolver {
    listing,
    scopes: Scopes.new(listing),
    wildcards: Wildcards.new(listing),
    methods: Methods.new(listing),
    hierarchy: Hierarchy.new(listing),
    implicit_names: implicit_names(listing),
  }

  for each in listing.imports { resolver.add_import(each) }
  resolver.replace_dead_imports(listing.imports)

  parts_of_extends = resolver.link_parents()
  resolver.link_variable_types()

  var uses = List<Use>(), meanings = SideTable<UseId, Meaning>.new()
  for use in listing.uses {
    spec before = resolver.listing
    parts = if use.role is :extends(_) {
      copy parts_of_extends[use]
    } else {
      resolver.parts_and_implicit_uses(use)
    }

    prove are_parts(listing, use, parts) by {
      if use.role is not :extends(_) { externals_change_no_parts(listing, before, use, parts) }
    }

    uses.extend(parts.map(part => part.0))
    meanings.items.extend(parts.map(part => part.1))
  }

  imported = listing.imports.map(each => resolver.import_candidates(each))
  brought_in = listing.imports.map(each => resolver.brought_in(each))
  entry_methods = resolver.entry_methods()
  grown = Listing { ..resolver.listing, uses }

  // Without this step, the first claim needs a long search.
  prove adds_only_externals(listing, Listing { ..grown, uses: listing.uses })
  Resolved.new(
    grown, resolver.methods, resolver.overrides, meanings, imported, brought_in, entry_methods,
  )
}

// Each external is defined only once, so that all of its callers show together.
fn Resolver.external(edit self, name: Str, location: Location) -> DefinitionId {
  if @externals.get(name) is some(known) { return known }

  id = DefinitionId(@listing.definitions.size)
  @listing.definitions.push(Definition { name, kind: :external, location, scope: none, body: none })
  @externals[name] = id
  id
}
