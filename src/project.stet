// Everything that's loaded and worked out at the start. None of it changes afterward.
import ./calls { Calls, Direction, Link }
import ./listing { Definition, DefinitionId, FileId, Listing, Location, Use, UseId }
import ./mentions { Mentions }
import ./reach
import ./resolver { Meaning, Resolved }
import ./search { Search }
import ./source { Source }

pub type Project {
  pub readonly resolved: Resolved,
  calls: Calls,
  mentions: Mentions,
  pub readonly unreached: List<DefinitionId>,
  pub readonly search: Search,
  pub readonly sources: SideTable<FileId, Source>,
}
  claim @calls.indexes(@resolved)
  claim every id: DefinitionId {
    @unreached.has(id) == reach.is_unreached_function(@resolved, id)
  }

pub fn Project.new(listing: Listing, read_source: fn(Str) -> Source) -> Project {
  claim identical(result.resolved, resolver.resolve(listing))

  resolved = resolver.resolve(listing)
  calls = Calls.new(resolved)
  mentions = Mentions.new(resolved)
  unreached = reach.unreached_functions(resolved)
  search = Search.new(resolved.listing)
  sources = SideTable<FileId, Source>.filled_by(listing.files, path => read_source(path))
  Project { resolved, calls, mentions, unreached, search, sources }
}

pub fn Project.listing(self) -> read Listing { @resolved.listing }

pub fn Project.definition(self, id: DefinitionId) -> read Definition {
  @resolved.listing.definitions[id]
}

pub fn Project.use(self, id: UseId) -> read Use { @resolved.listing.uses[id] }
pub fn Project.meaning(self, id: UseId) -> read Meaning { @resolved.meanings[id] }

pub fn Project.candidates(self, meaning: Meaning) -> List<DefinitionId> {
  @resolved.candidates(meaning)
}

pub fn Project.links(self, id: DefinitionId, direction: Direction) -> List<Link> {
  claim every link: Link {
    result.has(link) == calls.is_link(@resolved, id, direction, link)
  }

  @calls.links(@resolved, id, direction)
}

pub fn Project.has_links(self, id: DefinitionId, direction: Direction) -> Bool {
  claim result == any link: Link { calls.is_link(@resolved, id, direction, link) }

  @calls.has_links(@resolved, id, direction)
}

pub fn Project.has_entry_point(self) -> Bool {
  @listing().definitions.any(definition => definition.is_entry)
}

// If a source is missing or too short, the cursor can still go to each line that the listing names.
pub fn Project.line_count(self, file: FileId) -> Size {
  max(@sources[file].line_count(), @mentions.last_line(file) else 1)
}

// Returns the last line that the listing names in a file, if its source doesn't have that line.
pub fn Project.missing_line(self, file: FileId) -> Size? {
  last = try @mentions.last_line(file)
  if last > @sources[file].line_count() { last } else { none }
}

pub data NameOnLine {
  text: Text,
  meaning: Meaning,
  is_definition: Bool = false,
  is_implicit: Bool = false,
}

// A name that means the same thing twice on the line is returned once.
pub fn Project.names_on(self, at: Location) -> List<NameOnLine> {
  names = @mentions.on_line(at).map(mention => match mention {
    :definition(id) => NameOnLine {
      text: @definition(id).name,
      meaning: Meaning { found: [id] },
      is_definition: true,
    }
    :use(id) => NameOnLine {
      text: @use(id).name,
      meaning: @meaning(id),
      is_implicit: @use(id).role is :implicit,
    }
    :import(index) => NameOnLine {
      text: @listing().imports[index].written_name(),
      meaning: Meaning { found: @resolved.imported[index] },
    }
  })

  Set.of(names).keys()
}
