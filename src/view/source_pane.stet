// The pane that shows a source file around one line.
import extra/term_ui as ui
import extra/tui { Frame }
import /src/cursor
import /src/listing { Location }
import /src/project { Project }
import ./rows { border, missing, muted, plain, strong }

pub fn show(project: Project, at: Location) {
  ui.panel(project.listing().file_and_line(at), width: :fill, border_style: border(false), () => {
    match project.sources[at.file] {
      :unreadable(reason) => ui.text("Can't show this file: {reason}", style: missing)
      :lines(lines) => if at.line > max(lines.size, 1) {
        ui.text("The file ends before this line. Is the listing out of date?", style: missing)
      }
    }

    ui.canvas((edit frame) => draw_lines(edit frame, project, at))
  })
}

fn draw_lines(edit frame: Frame, project: Project, at: Location) {
  source = project.sources[at.file]
  count = max(source.line_count(), at.line)
  digits = "{count}".size
  first = cursor.first_shown(at.line - 1, count, frame.rows)
  for index in first..min(count, first + frame.rows) {
    is_current = index + 1 == at.line
    gutter = "{if is_current { "▶" } else { " " }}{"{index + 1}".pad_start(digits)} "
    frame.put(0, index - first, gutter, if is_current { strong } else { muted })
    frame.put(digits + 2, index - first, source.line(index) else "~", plain)
  }
}
