// What a listing says about a program, before any name is resolved.

pub type FileId = index of Listing.files
pub type DefinitionId = index of Listing.definitions
pub type ScopeId = index of Listing.scopes
pub type UseId = index of Listing.uses

pub type LineNumber = Size where it >= 1
pub data Location { file: FileId, line: LineNumber }

// `external` stands for something that's imported, but that the listing doesn't define.
pub type Kind = module | type | function | variable | external

pub data Definition {
  name: Text,
  kind: Kind,
  location: Location,
  scope: ScopeId?,  // The scope that it's defined in. A module or an external is in none.
  body: ScopeId?,   // The scope inside it. A variable or an external has none.
  is_entry: Bool = false,
  is_implicit: Bool = false,  // It's a method that's called without being named.
}

pub data Scope {
  parent: ScopeId?,
  owner: DefinitionId,      // The innermost definition around the scope's code.
  is_dotted: Bool = false,  // The scopes inside it see its names only after a dot.
  has_extends: Bool = false,
}

// `name` may have dots, as in prices.total.
pub data Use { name: Text, scope: ScopeId, location: Location, role: Role = :plain }

// An `extends` is in its type's own code, and has the scope around that type. An implicit use isn't
// written in a listing, but added after a use of a type.
pub type Role = plain | extends(around: ScopeId) | implicit

// Returns the scope that the name is looked up from.
pub fn Use.start(self) -> ScopeId {
  if @role is :extends(around) { around } else { @scope }
}

pub data Import { module: Text, imported: Imported, scope: ScopeId, location: Location }

pub type Imported = whole_module(alias: Text) | member(name: Text, alias: Text) | every_member

// Returns the name that an import adds to its scope, or the module's if it adds them all.
pub fn Import.written_name(self) -> Str {
  match @imported {
    :whole_module(alias) | :member(_, alias) => alias
    :every_member => @module
  }
}

pub data Listing {
  files: List<Text> = [],
  modules: Map<Text, DefinitionId> = Map(),
  definitions: List<Definition> = [],
  scopes: List<Scope> = [],  // A scope always comes after its parent.
  imports: List<Import> = [],
  uses: List<Use> = [],
  variable_types: Map<DefinitionId, Text> = Map(),  // Each TYPE as it's written, with any dots.
}

// Returns the definition whose code has this use.
pub fn Listing.user(self, id: UseId) -> DefinitionId { @scopes[@uses[id].scope].owner }

// Returns the definition that this one is written inside.
pub fn Listing.container(self, id: DefinitionId) -> DefinitionId? {
  @scopes[try @definitions[id].scope].owner
}

pub fn Listing.is_method(self, id: DefinitionId) -> Bool {
  @definitions[id].kind is :function
    and @container(id) is some(outer)
    and @definitions[outer].kind is :type
}

pub fn Listing.is_body_of(self, kind: Kind, scope: ScopeId) -> Bool {
  owner = @definitions[@scopes[scope].owner]
  owner.kind == kind and owner.body == scope
}

pub fn Listing.module_body(self, name: Str) -> ScopeId? {
  @definitions[try @modules.get(name)].body
}

// Returns, for each name, the keys of the scopes that define it or import it by name. A scope with
// no key is left out.
pub fn Listing.holders<K: Key + Copy>(self, key_of: fn(ScopeId) -> K?) -> Map<Text, Set<K>> {
  var holders = Map<Text, Set<K>>()
  for definition in @definitions {
    if definition.scope is some(scope) and key_of(scope) is some(key) {
      holders.get_or_insert(definition.name, Set()).add(key)
    }
  }

  for each in @imports {
    if each.imported is not :every_member and key_of(each.scope) is some(key) {
      holders.get_or_insert(each.written_name(), Set()).add(key)
    }
  }

  holders
}

// Whether `outer` is `inner` or a scope around it.
pub spec fn encloses(scopes: [Scope], outer: ScopeId, inner: ScopeId) -> Bool {
  claim if result { Int(outer) <= Int(inner) }
  decreases Int(inner)

  if outer == inner { return true }
  parent = scopes.get(Int(inner))?.parent else return false
  Int(parent) < Int(inner) and encloses(scopes, outer, parent)
}

// Whether a use in `inner` can see the names of `outer` without a dot.
pub spec fn is_visible(scopes: [Scope], outer: ScopeId, inner: ScopeId) -> Bool {
  encloses(scopes, outer, inner) and (outer == inner or scopes.get(Int(outer))?.is_dotted == false)
}

// Whether `id` is a definition of `name` that's written in this very scope.
pub spec fn Listing.defines(self, scope: ScopeId, name: Str, id: DefinitionId) -> Bool {
  @definitions.get(Int(id)) is some(definition)
    and definition.scope == scope
    and definition.name == name
}

// Whether `id` is a function of this name whose nearest enclosing definition is a type.
pub spec fn Listing.has_method(self, name: Str, id: DefinitionId) -> Bool {
  definition = @definitions.get(Int(id)) else return false
  scope = definition.scope else return false
  owner = @scopes.get(Int(scope))?.owner else return false
  definition.name == name
    and definition.kind is :function
    and @definitions.get(Int(owner))?.kind is some(:type)
}

// Whether this very scope has an import of this name, or an `import *`.
pub spec fn Listing.may_import(self, scope: ScopeId, name: Str) -> Bool {
  any each in @imports { each.scope == scope and each.may_give(name) }
}

// Whether this is a type whose code sees inherited names with no dot.
pub spec fn Listing.may_inherit(self, scope: ScopeId) -> Bool {
  @scopes.get(Int(scope)) is some(body) and body.has_extends and not body.is_dotted
}

// Whether this very scope may have a name that it doesn't define.
pub spec fn Listing.may_borrow(self, scope: ScopeId, name: Str) -> Bool {
  @may_import(scope, name) or @may_inherit(scope)
}

pub spec fn Import.may_give(self, name: Str) -> Bool {
  match @imported {
    :whole_module(alias) | :member(_, alias) => alias == name
    :every_member => true
  }
}

// Returns a name such as cart.Cart.add, which begins with the module's.
pub fn Listing.full_name(self, id: DefinitionId) -> Text {
  var names: List<Str> = [@definitions[id].name], inner = id
  while @container(inner) is some(outer) {
    names.push(@definitions[outer].name)
    inner = outer
  }

  names.reverse()
  names.join(".")
}

pub fn Listing.file_and_line(self, location: Location) -> Text {
  "{@files[location.file]}:{location.line}"
}
