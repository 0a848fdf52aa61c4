// What a name means after a dot.
part of resolver

// What a dot looks inside: the modules, types and externals that are named before it, and the types
// of the variables there. It's open if what's there may be something else too.
data Owners { named: List<DefinitionId> = [], held: List<ScopeId> = [], is_open: Bool = false }

// They're settled if there's no need to guess.
data Members { found: List<DefinitionId>, is_settled: Bool }

// Returns what a name may mean after a dot. A guess before the dot settles nothing.
fn Resolver.after_dot(
  edit self,
  methods: Methods,
  before: Meaning,
  name: Str,
  at: Location,
) -> Meaning {
  members = @members_of(@owners(before.found), name, at)
  is_settled = members.is_settled and before.guessed_name is none and not before.found.is_empty()
  should_guess = not is_settled and methods.named(name).any(id => not members.found.has(id))
  Meaning { found: members.found, guessed_name: if should_guess { name } else { none } }
}

fn Resolver.owners(self, ids: [DefinitionId]) -> Owners {
  var owners = Owners {}
  for id in ids {
    if @listing.definitions[id].kind is :module | :type | :external {
      owners.named.push(id)
    } else if @contents.get(id) is some(contents) {
      owners.held.extend(contents.types)
      if contents.is_open { owners.is_open = true }
    } else {
      owners.is_open = true
    }
  }

  owners
}

// Only a module, an external or a type that has or inherits the name settles it.
fn Resolver.members_of(edit self, owners: Owners, name: Str, at: Location) -> Members {
  var found = List<DefinitionId>(), is_settled = not owners.is_open
  for owner in owners.named + owners.held.map(body => @listing.scopes[body].owner) {
    members = @members(owner, name, at)
    if members.is_empty() and @listing.definitions[owner].kind is not :module { is_settled = false }
    found.extend(members)
  }

  Members { found: in_order(found), is_settled }
}
