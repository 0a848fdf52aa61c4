// Everything that's loaded and worked out at the start. None of it changes afterward.
import ./calls { Calls, Direction, Link }
import ./listing { Definition, DefinitionId, FileId, Listing, Use, UseId }
import ./reach
import ./resolver { Resolved }
import ./search { Search }
import ./source { Source }

pub type Project {
  resolved: Resolved,
  calls: Calls,
  pub readonly unreached: List<DefinitionId>,
  pub readonly search: Search,
  pub readonly sources: SideTable<FileId, Source>,
}

pub fn Project.new(listing: Listing, read_source: fn(Str) -> Source) -> Project {
  resolved = resolver.resolve(listing)
  calls = Calls.new(resolved)
  unreached = reach.unreached_functions(resolved)
  search = Search.new(resolved.listing)
  sources = SideTable<FileId, Source>.filled_by(listing.files, path => read_source(path))
  Project { resolved, calls, unreached, search, sources }
}

pub fn Project.listing(self) -> read Listing { @resolved.listing }

pub fn Project.definition(self, id: DefinitionId) -> read Definition {
  @resolved.listing.definitions[id]
}

pub fn Project.use(self, id: UseId) -> read Use { @resolved.listing.uses[id] }
pub fn Project.candidates(self, id: UseId) -> [DefinitionId] { @resolved.candidates[id] }

pub fn Project.links(self, id: DefinitionId, direction: Direction) -> List<Link> {
  @calls.links(@resolved, id, direction)
}

pub fn Project.has_links(self, id: DefinitionId, direction: Direction) -> Bool {
  @calls.has_links(@resolved, id, direction)
}
