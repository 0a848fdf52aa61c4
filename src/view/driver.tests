// Types into the explorer with no terminal, by default on the example project.
import extra/term_ui as ui
import extra/tui { Frame, Run }
import /src/explorer { Explorer }
import /src/listing { FileId, LineNumber, Location }
import /src/parser
import /src/project { Project }
import /src/source { Source }
import ./line_links
import ./screen

pub const up = "\x1b[A"
pub const down = "\x1b[B"
pub const right = "\x1b[C"
pub const left = "\x1b[D"
pub const page_down = "\x1b[6~"
pub const end = "\x1b[F"
pub const escape = "\x1b"

const example = embed "../../example/"

fn example_file(name: Str) -> Source {
  (_, contents) = example.first_where(file => file.0 == name) else return :unreadable("it's gone")
  Source.of(contents)
}

pub type Driver { pub project: Project, pub explorer: Explorer, pub session: ui.Session }

pub fn Driver.new() -> Driver {
  :lines(lines) = example_file("shop.xref") else panic("the example has a listing")
  Driver.with_listing(lines.join("\n"))
}

// The listing may name the example's source files.
pub fn Driver.with_listing(text: Str) -> Driver {
  listing = parser.parse(text) catch e {
    panic("line {e.line_number} of a test's listing is wrong")
  }

  project = Project.new(listing, name => example_file(name))
  Driver { explorer: Explorer.new(project), project, session: ui.Session.new((120, 24)) }
}

pub fn Driver.frame(edit self) -> Frame {
  @session.render((edit provider) => with ui.View = edit provider {
    screen.show(@project, edit @explorer)
  })
}

// Returns the text on the screen after these keys, with each run of spaces cut down to one.
pub fn Driver.press(edit self, keys: Str) -> Text {
  @session.send_keys(keys, uses_alt: false)
  @frame().text().lines().map(line => squeezed(line)).join("\n")
}

// Returns the selected row after these keys.
pub fn Driver.select(edit self, keys: Str) -> Text {
  _ = @press(keys)
  squeezed(ui.highlighted_text(@frame()))
}

// Returns the rows in the left column's pane that has this title.
pub fn Driver.pane(edit self, title: Str) -> List<Text> {
  screen = @frame().text()
  lines = screen.lines()
  top = lines.find_where(line => line.starts_with("╭ {title}")) else panic("no such pane shows")
  var rows = List<Text>()
  for line in lines[top + 1..] {
    inner = line.strip_prefix("│") else break
    rows.push(squeezed(inner.cut_text("││").0.trim_suffix("│")))
  }

  rows.filter(row => not row.is_empty())
}

// Returns the words on the top border of the left column's pane whose title starts like this.
pub fn Driver.border(edit self, first: Str) -> Text {
  screen = @frame().text()
  top = screen.lines().first_where(line => line.starts_with("╭ {first}")) else panic("no such pane")
  top.cut_text("╮").0.trim_prefix("╭").replace("─", "").trim()
}

// Returns the rows that `u` lists. A name has to be open.
pub fn Driver.unreached(edit self) -> List<Text> {
  _ = @press("u")
  rows = @pane("Unreached")
  _ = @press(escape)
  rows
}

// Returns all of this text, colored as it would be on that line of a file.
pub fn Driver.colored(self, line: LineNumber, text: Str, file: FileId = FileId(0)) -> List<Run> {
  line_links.colored(@project, Location { file, line }, text, text.size)
}

fn squeezed(text: Str) -> Text { text.words().list().join(" ") }
