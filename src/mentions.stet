// The names that the listing has on each line of source.
import ./listing { DefinitionId, FileId, Location, UseId }
import ./resolved { Resolved }

// An import is known by its position in the listing's imports.
pub type Mention = definition(DefinitionId) | use(UseId) | import(Size)

type Entry { line: Size, mention: Mention }

// Each file's entries are in order of their lines.
pub type Mentions { by_file: SideTable<FileId, List<Entry>> }

pub fn Mentions.new(resolved: Resolved) -> Mentions {
  listing = resolved.listing
  var mentions = Mentions { by_file: SideTable.filled(listing.files, List<Entry>()) }
  for id: DefinitionId, definition in listing.definitions {
    if definition.scope is not none { mentions.add(definition.location, :definition(id)) }
  }

  for at, each in listing.imports { mentions.add(each.location, :import(at)) }
  for id: UseId, use in listing.uses { mentions.add(use.location, :use(id)) }
  for edit entries in mentions.by_file.items { entries.sort_by_int(entry => entry.line) }
  mentions
}

fn Mentions.add(edit self, at: Location, mention: Mention) {
  @by_file[at.file].push(Entry { line: at.line, mention })
}

pub fn Mentions.on_line(self, at: Location) -> List<Mention> {
  entries = @by_file[at.file]
  start = entries.partition_point(entry => entry.line < at.line)
  end = entries.partition_point(entry => entry.line <= at.line)
  entries[start..end].map(entry => entry.mention)
}

// Returns the lines that have more than `count` mentions.
pub fn Mentions.lines_with_over(self, count: Size) -> List<Location> {
  var lines = List<Location>()
  for at, entries in @by_file.items {
    for run in entries.chunks_by(entry => entry.line) {
      if run.size > count { lines.push(Location { file: FileId(at), line: run[0].line }) }
    }
  }

  lines
}

pub fn Mentions.last_line(self, file: FileId) -> Size? { @by_file[file].last()?.line }
