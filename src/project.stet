// Everything that's loaded and worked out at the start. None of it changes afterward.
import ./calls { Calls, Direction, Link }
import ./line_names { LineNames }
import ./listing { Definition, DefinitionId, FileId, Listing, Location, Use, UseId }
import ./mentions { Mentions }
import ./reach
import ./resolved { Meaning, Resolved }
import ./resolver
import ./search { Search }
import ./source { Source }

// A line's names are worked out each time that it's drawn, unless it has more than this many.
const crowd_size = 200

pub type Project {
  pub readonly resolved: Resolved,
  calls: Calls,
  mentions: Mentions,
  crowded: Map<Location, Frozen<LineNames>>,
  pub readonly unreached: List<DefinitionId>,
  pub readonly search: Search,
  pub readonly sources: SideTable<FileId, Source>,
}
  claim @calls.indexes(@resolved)
  claim every id: DefinitionId {
    @unreached.has(id) == reach.is_unreached_function(@resolved, id)
  }

pub fn Project.new(listing: Listing, read_source: fn(Str) -> Source) -> Project {
  claim identical(result.resolved, resolver.resolve(listing))

  resolved = resolver.resolve(listing)
  calls = Calls.new(resolved)
  mentions = Mentions.new(resolved)
  crowded = Map.of(mentions.lines_with_over(crowd_size), at => {
    (at, Frozen.of(LineNames.new(resolved, mentions.on_line(at))))
  })

  unreached = reach.unreached_functions(resolved)
  search = Search.new(resolved.listing)
  sources = SideTable<FileId, Source>.filled_by(listing.files, path => read_source(path))
  Project { resolved, calls, mentions, crowded, unreached, search, sources }
}

pub fn Project.listing(self) -> read Listing { @resolved.listing }

pub fn Project.definition(self, id: DefinitionId) -> read Definition {
  @resolved.listing.definitions[id]
}

pub fn Project.use(self, id: UseId) -> read Use { @resolved.listing.uses[id] }

pub fn Project.candidates(self, meaning: Meaning) -> List<DefinitionId> {
  @resolved.candidates(meaning)
}

pub fn Project.links(self, id: DefinitionId, direction: Direction) -> List<Link> {
  claim every link: Link {
    result.has(link) == calls.is_link(@resolved, id, direction, link)
  }

  @calls.links(@resolved, id, direction)
}

pub fn Project.has_links(self, id: DefinitionId, direction: Direction) -> Bool {
  claim result == any link: Link { calls.is_link(@resolved, id, direction, link) }

  @calls.has_links(@resolved, id, direction)
}

pub fn Project.has_entry_point(self) -> Bool {
  @listing().definitions.any(definition => definition.is_entry)
}

// If a source is missing or too short, the cursor can still go to each line that the listing names.
pub fn Project.line_count(self, file: FileId) -> Size {
  max(@sources[file].line_count(), @mentions.last_line(file) else 1)
}

// Returns the last line that the listing names in a file, if its source doesn't have that line.
pub fn Project.missing_line(self, file: FileId) -> Size? {
  last = try @mentions.last_line(file)
  if last > @sources[file].line_count() { last } else { none }
}

pub fn Project.names_on(self, at: Location) -> Frozen<LineNames> {
  @crowded.get(at) else Frozen.of(LineNames.new(@resolved, @mentions.on_line(at)))
}
