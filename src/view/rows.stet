// What the panes share: their colors, the keys that move a cursor, and how a row is drawn.
import extra/term_ui as ui
import extra/tui { Frame, Run, Style }
import /src/cursor { Motion }
import /src/listing { DefinitionId, Location }
import /src/marks { Marks }
import /src/project { Project }

pub const plain = Style {}
pub const muted = Style { dim: true }
pub const strong = Style { bold: true }
pub const linked = Style { color: :cyan }
pub const ambiguous = Style { color: :yellow }
pub const missing = Style { color: :red }
pub const imported = Style { color: :blue }
pub const recursive = Style { color: :magenta, bold: true }

pub fn run(text: Str, style: Style = plain) -> Run { Run { text, style } }

pub fn border(has_focus: Bool) -> Style {
  if has_focus { ui.theme().focus } else { muted }
}

pub fn pressed_motion(page_rows: Size) -> Motion? {
  if ui.is_pressed(:up) or ui.is_pressed(:char('k')) { return :by(-1) }
  if ui.is_pressed(:down) or ui.is_pressed(:char('j')) { return :by(1) }
  if ui.is_pressed(:page_up) { return :by(-page_rows) }
  if ui.is_pressed(:page_down) { return :by(page_rows) }
  if ui.is_pressed(:home) or ui.is_pressed(:char('g')) { return :first }
  if ui.is_pressed(:end) or ui.is_pressed(:char('G')) { return :last }
  none
}

// The parts of a row, from left to right. A narrow pane leaves out the location, then cuts the
// details, and then the name, so that a row never looks surer or simpler for the lack of a mark.
pub data Row {
  lead: List<Run> = [],
  name: Text,
  marks: List<Run> = [],
  details: List<Run> = [],
  location: Location,
}

// Draws the rows of a list that fit, around the selected one.
pub fn draw_list(
  edit frame: Frame,
  project: Project,
  count: Size,
  selected: Size,
  has_focus: Bool,
  row_at: fn(Size) -> Row,
) {
  first = cursor.first_shown(selected, count, frame.rows)
  for at in first..min(count, first + frame.rows) {
    var runs = fitted(project, row_at(at), frame.columns)
    if at == selected and has_focus {
      for edit each in runs { each.style = ui.theme().selection }
    }

    frame.put(0, at - first, "", plain)
    for each in runs { frame.append(each.text, each.style) }
  }
}

fn fitted(project: Project, row: Row, columns: Size) -> List<Run> {
  name = tui.truncate(row.name, max(columns - width(row.lead + row.marks), 0))
  runs = row.lead + [run(name)] + row.marks + row.details
  with_right_edge(runs, short_location(project, row.location), columns)
}

pub fn width(runs: [Run]) -> Int { runs.sum(each => tui.display_width(each.text)) }

// Returns runs that are exactly `columns` wide.
fn with_right_edge(runs: [Run], edge: Str, columns: Size) -> List<Run> {
  var shown = List<Run>(), room = columns
  for each in runs {
    text = tui.truncate(each.text, room)
    shown.push(run(text, each.style))
    room -= tui.display_width(text)
    if text != each.text { return shown + [run(" ".repeat(room))] }
  }

  gap = room - tui.display_width(edge)
  shown + [if gap > 0 { run(" ".repeat(gap) + edge, muted) } else { run(" ".repeat(room)) }]
}

fn short_location(project: Project, location: Location) -> Text {
  path = project.listing().file_and_line(location)
  path.cut_last('/').1 else path
}

// Returns a candidate's marks, in the order that they're shown.
pub fn mark_runs(marks: Marks) -> List<Run> {
  var runs = List<Run>()
  if marks.basis is not :found { runs.push(run(" {marks.basis.name}", ambiguous)) }
  if marks.is_implicit { runs.push(run(" implicit", linked)) }
  if marks.ambiguity is some(ambiguity) {
    runs.push(run(" ? {ambiguity.number} of {ambiguity.count}", ambiguous))
  }

  runs
}

// Returns a row with a definition's name, and with what it is and what it's inside as details.
pub fn definition_row(project: Project, id: DefinitionId, location: Location) -> Row {
  definition = project.definition(id)
  var details = List<Run>()
  if definition.is_entry { details.push(run(" entry", Style { color: :green })) }
  if definition.kind is not :function { details.push(run(" {definition.kind.name}", muted)) }
  if project.listing().container(id) is some(outer) {
    details.push(run(" in {project.listing().full_name(outer)}", muted))
  }

  Row { name: definition.name, details, location }
}
