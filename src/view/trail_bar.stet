// The top row, which names the stops of the trail around the current one.
import extra/term_ui as ui
import extra/tui { Run }
import /src/place { Place }
import /src/project { Project }
import /src/trail { Trail }
import ./rows { muted, plain, run, strong }

const separator = " › "
const cut_mark = "…"

pub fn show(project: Project, trail: Trail<Place>) {
  ui.with_size(height: :fixed(1), (columns, _) => {
    first = first_stop(project, trail, columns)
    var runs: List<Run> = [run(if first > 0 { cut_mark + separator } else { " " }, muted)]

    // Each stop takes at least a column, so no more than this can show.
    for stop in first..min(trail.size(), first + columns) {
      if stop > first { runs.push(run(separator, muted)) }
      here = trail.behind.size
      style = if stop == here { strong } else if stop < here { plain } else { muted }
      runs.push(run(name_at(project, trail, stop), style))
    }

    ui.styled_text(runs, wraps: false)
  })
}

// Returns the earliest stop to begin with that leaves room for the current one.
fn first_stop(project: Project, trail: Trail<Place>, columns: Size) -> Size {
  var first = trail.behind.size
  var room = columns - tui.display_width(cut_mark + separator + name_at(project, trail, first))
  while first > 0 {
    room -= tui.display_width(name_at(project, trail, first - 1) + separator)
    if room <= 0 { break }
    first -= 1
  }

  first
}

fn name_at(project: Project, trail: Trail<Place>, stop: Size) -> Str {
  project.definition(trail.stop(stop).root()).name
}
