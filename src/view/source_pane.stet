// The pane that shows a source file around one line.
import extra/term_ui as ui
import extra/tui { Frame }
import /src/cursor
import /src/listing { Location }
import /src/place { Place }
import /src/project { Project }
import ./line_links
import ./rows { border, missing, muted, strong }

const sideways_step = 8
const widest_grapheme = 2

pub fn show(project: Project, edit here: Place) {
  at = here.cursor
  panel(project, at, here.first_column, here.is_in_source, page_rows => {
    if here.is_in_source { handle_keys(project, edit here, page_rows) }
  })
}

// Shows a line that the keys can't move from.
pub fn preview(project: Project, at: Location) {
  panel(project, at, 0, false, _ => {})
}

fn handle_keys(project: Project, edit here: Place, page_rows: Size) {
  if rows.pressed_motion(page_rows) is some(motion) { here.move_in_source(project, motion) }
  if ui.is_pressed(:right) or ui.is_pressed(:char('l')) { here.first_column += sideways_step }
  if ui.is_pressed(:left) or ui.is_pressed(:char('h')) {
    here.first_column = max(here.first_column - sideways_step, 0)
  }
}

fn panel(project: Project, at: Location, first_column: Size, has_focus: Bool, keys: fn(Size)) {
  title = project.listing().file_and_line(at)
  ui.panel(title, width: :fill, border_style: border(has_focus), () => {
    match project.sources[at.file] {
      :unreadable(reason) => ui.text("Can't show this file: {reason}", style: missing)
      :lines(_) => if project.missing_line(at.file) is some(line) {
        ui.text("The file ends before line {line}. Is the listing out of date?", style: missing)
      }
    }

    ui.with_size((_, page_rows) => {
      keys(page_rows)
      ui.canvas((edit frame) => draw_lines(edit frame, project, at, first_column))
    })
  })
}

fn draw_lines(edit frame: Frame, project: Project, at: Location, first_column: Size) {
  source = project.sources[at.file]
  count = project.line_count(at.file)
  digits = "{count}".size
  first = cursor.first_shown(at.line - 1, count, frame.rows)
  for index in first..min(count, first + frame.rows) {
    text = source.line(index) else "~"
    size = size_to_fill(text, first_column + frame.columns)
    runs = line_links.colored(project, Location { ..at, line: index + 1 }, text, size)
    frame.put_row(digits + 2 - first_column, index - first, runs)

    // This goes on top of any text that's scrolled off to the left.
    is_current = index + 1 == at.line
    gutter = "{if is_current { "▶" } else { " " }}{"{index + 1}".pad_start(digits)} "
    frame.put(0, index - first, gutter, if is_current { strong } else { muted })
  }
}

// Returns enough of a line's bytes to fill these columns, since a minified one has millions more.
// It may end inside a grapheme, so that has to be out of sight.
fn size_to_fill(text: Str, columns: Size) -> Size {
  needed = columns + widest_grapheme
  var size = needed
  while size < text.size and tui.display_width(text.first_bytes(size)) < needed { size *= 2 }
  size
}
