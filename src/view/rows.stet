// What the panes share: their colors, the keys that move a cursor, and how a row is drawn.
import extra/term_ui as ui
import extra/tui { Frame, Run, Style }
import /src/cursor { Motion }
import /src/listing { DefinitionId, Location }
import /src/picker { Ambiguity }
import /src/project { Project }

pub const plain = Style {}
pub const muted = Style { dim: true }
pub const strong = Style { bold: true }
pub const linked = Style { color: :cyan }
pub const ambiguous = Style { color: :yellow }
pub const missing = Style { color: :red }
pub const recursive = Style { color: :magenta, bold: true }

pub fn run(text: Str, style: Style = plain) -> Run { Run { text, style } }

pub fn border(has_focus: Bool) -> Style {
  if has_focus { ui.theme().focus } else { muted }
}

pub fn pressed_motion(page_rows: Size) -> Motion? {
  if ui.is_pressed(:up) or ui.is_pressed(:char('k')) { return :by(-1) }
  if ui.is_pressed(:down) or ui.is_pressed(:char('j')) { return :by(1) }
  if ui.is_pressed(:page_up) { return :by(-page_rows) }
  if ui.is_pressed(:page_down) { return :by(page_rows) }
  if ui.is_pressed(:home) or ui.is_pressed(:char('g')) { return :first }
  if ui.is_pressed(:end) or ui.is_pressed(:char('G')) { return :last }
  none
}

// `location` goes at the right edge, if `runs` leave room for it.
pub data Row { runs: List<Run>, location: Location }

// Draws the rows of a list that fit, around the selected one.
pub fn draw_list(
  edit frame: Frame,
  project: Project,
  count: Size,
  selected: Size,
  has_focus: Bool,
  row_at: fn(Size) -> Row,
) {
  first = cursor.first_shown(selected, count, frame.rows)
  for at in first..min(count, first + frame.rows) {
    row = row_at(at)
    var runs = with_right_edge(row.runs, short_location(project, row.location), frame.columns)
    if at == selected and has_focus {
      for edit each in runs { each.style = ui.theme().selection }
    }

    frame.put(0, at - first, "", plain)
    for each in runs { frame.append(each.text, each.style) }
  }
}

// Returns runs that are exactly `columns` wide.
fn with_right_edge(runs: [Run], edge: Str, columns: Size) -> List<Run> {
  var fitted = List<Run>(), room = columns
  for each in runs {
    text = tui.truncate(each.text, room)
    fitted.push(run(text, each.style))
    room -= tui.display_width(text)
    if text != each.text { return fitted + [run(" ".repeat(room))] }
  }

  gap = room - tui.display_width(edge)
  fitted + [if gap > 0 { run(" ".repeat(gap) + edge, muted) } else { run(" ".repeat(room)) }]
}

fn short_location(project: Project, location: Location) -> Text {
  path = project.listing().file_and_line(location)
  path.cut_last('/').1 else path
}

pub fn ambiguity_mark(ambiguity: Ambiguity) -> Run {
  run(" ? {ambiguity.number} of {ambiguity.count}", ambiguous)
}

// Returns a definition's name, any marks, and then what it's inside. The name comes first, so that
// a narrow pane cuts off the rest.
pub fn definition_runs(project: Project, id: DefinitionId, marks: [Run] = []) -> List<Run> {
  definition = project.definition(id)
  var runs: List<Run> = [run(definition.name)]
  runs.extend(marks)
  if definition.is_entry { runs.push(run(" entry", Style { color: :green })) }
  if definition.kind is not :function { runs.push(run(" {definition.kind.name}", muted)) }
  if project.listing().container(id) is some(outer) {
    runs.push(run(" in {project.listing().full_name(outer)}", muted))
  }

  runs
}
