// The two panes that unfold callers and callees.
import extra/term_ui as ui
import extra/tui
import /src/calls { Direction }
import /src/cursor
import /src/marks { Marks }
import /src/place { Outline, Place }
import /src/project { Project }
import /src/tree { Node, Tree }
import ./rows { Row, border, imported, missing, muted, recursive, run }

// The rows that a panel's border takes, and the columns that it keeps beside its title.
const border_rows = 2
const title_margin = 4

pub fn show(project: Project, edit here: Place) {
  ui.with_size((columns, height) => {
    // The active outline gets the most room, and the other gets what that doesn't need.
    needed = here.outline(here.active).tree.rows.size + border_rows
    active_height = min(max(needed, height / 2), height - height / 3)
    for direction in Direction.all {
      pane_height = if direction == here.active { active_height } else { height - active_height }
      show_outline(project, edit here, direction, columns, pane_height)
    }
  })
}

fn show_outline(
  project: Project,
  edit here: Place,
  direction: Direction,
  width: Size,
  height: Size,
) {
  has_focus = direction == here.active and not here.is_in_source
  page_rows = max(height - border_rows, 0)
  heading = title(here.outline(direction), width, page_rows)
  ui.panel(heading, height: :fixed(height), border_style: border(has_focus), () => {
    if has_focus { handle_keys(project, edit here, page_rows) }

    outline = here.outline(direction)
    tree = outline.tree
    ui.canvas((edit frame) => {
      columns = frame.columns
      rows.draw_list(edit frame, project, tree.rows.size, outline.selected_row, has_focus, at => {
        row_of(project, tree, tree.rows[at], columns)
      })
    })
  })
}

// It counts the rows that are out of sight, and those that are hidden. On a narrow screen, the word
// is cut before the counts.
fn title(outline: Outline, width: Size, page_rows: Size) -> Text {
  count = outline.tree.rows.size
  above = cursor.first_shown(outline.selected_row, count, page_rows)
  below = count - above - page_rows
  var counts = ""
  if above > 0 { counts.add(" ↑{above}") }
  if below > 0 { counts.add(" ↓{below}") }
  if outline.tree.is_hiding { counts.add(" {outline.tree.hidden_count} hidden") }

  word = match outline.tree.direction {
    :callers => "Callers"
    :callees => "Callees"
  }

  tui.truncate(word, max(width - title_margin - tui.display_width(counts), 0)) + counts
}

fn handle_keys(project: Project, edit here: Place, page_rows: Size) {
  if rows.pressed_motion(page_rows) is some(motion) { here.move_in_outline(project, motion) }
  if ui.is_pressed(:right) or ui.is_pressed(:char('l')) { here.unfold(project) }
  if ui.is_pressed(:left) or ui.is_pressed(:char('h')) { here.fold(project) }
  if ui.is_pressed(:char('*')) { here.unfold_all(project) }
}

fn row_of(project: Project, tree: Tree, at: Size, columns: Size) -> Row {
  node = tree.nodes[at]
  location = place.location_of(project, tree, node)
  var row = if node.definition is some(id) {
    rows.definition_row(project, id, location)
  } else {
    use = node.origin?.use_id() else panic("only a use may have no definition")
    Row { name: project.use(use).name, marks: [run(" not found", missing)], location }
  }

  row.marks.extend(rows.mark_runs(marks_of(project, tree, node)))
  if node.is_import() { row.marks.push(run(" import", imported)) }

  // The sign is enough where there's no room for the word.
  if tree.repeated_ancestor(at) is not none {
    row.marks.push(run(" ↻", recursive))
    row.details.insert(0, run(" recursion", recursive))
  }

  handle = if node.is_unfolded { "▾ " } else if tree.can_unfold(project, at) { "▸ " } else { "· " }

  // Guides take two columns each, and may have a third of the pane if the marks don't need it.
  room = max(columns - rows.width(row.marks + [run(handle)]), 0)
  lines = guides(project, tree, at, max(columns / 6, 3))
  row.lead = [run(tui.truncate(lines, room), muted), run(handle)]
  row
}

// Returns the lines that lead to a row. Past `max_levels`, the row's depth takes the place of the
// outer ones, so that a name is never pushed off the screen.
fn guides(project: Project, tree: Tree, at: Size, max_levels: Size) -> Text {
  depth = tree.nodes[at].depth
  levels = if depth > max_levels { max_levels - 2 } else { depth }
  var text = "", node = at
  for level in 0..levels {
    text.insert(0, guide(level == 0, tree.is_last_shown(project, node)))
    node = tree.nodes[node].parent else panic("a node has as many ancestors as its depth")
  }

  if levels < depth { "{depth} ".pad_start(4) + text } else { text }
}

table guide(is_innermost: Bool, is_last_shown: Bool) -> Str {
  true  | true  => "└─"
  true  | false => "├─"
  false | true  => "  "
  false | false => "│ "
}

// The top row, an import and a name that isn't found have none.
fn marks_of(project: Project, tree: Tree, node: Node) -> Marks {
  use = node.origin?.use_id() else return Marks {}

  // A caller's use is there because it may mean the row above.
  meant = match tree.direction {
    :callers => tree.nodes[node.parent else panic("a node with a use has a parent")].definition
    :callees => node.definition
  }

  if meant is some(id) { Marks.of_use(project.resolved, use, id) } else { Marks {} }
}
