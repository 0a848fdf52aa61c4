// The whole screen, and the keys that work all over it.
import extra/term_ui as ui
import /src/explorer { Explorer }
import /src/picker { Picker }
import /src/place { Place }
import /src/project { Project }
import ./line_links
import ./outline_pane
import ./overview
import ./picker_pane
import ./rows { muted, strong }
import ./source_pane
import ./trail_bar

const list_width = ui.Length.percent(45)

// This runs again after every key, so it changes the state only when one was pressed.
pub fn show(project: Project, edit explorer: Explorer) {
  // A notice lasts until the next key.
  ui.intercept_keys(_ => {
    explorer.notice = none
    false
  })

  if explorer.trail is some(trail) { trail_bar.show(project, trail) }
  if explorer.is_asking_help {
    show_help(project, edit explorer)
  } else {
    show_panes(project, edit explorer)
  }

  if explorer.notice is some(notice) {
    ui.label(notice, style: strong)
  } else {
    ui.label(key_hints(explorer), style: muted)
  }

  if ui.is_pressed(:char('q')) { ui.quit() }
}

fn show_help(project: Project, edit explorer: Explorer) {
  overview.show(project)
  if ui.is_pressed(:escape) or ui.is_pressed(:char('?')) { explorer.is_asking_help = false }
}

fn show_panes(project: Project, edit explorer: Explorer) {
  if explorer.picker is not none {
    show_picker(project, edit explorer)
  } else if edit explorer.trail is some(trail) {
    show_place(project, edit trail.here)
    if ui.is_pressed(:enter) { explorer.open_selected(project) }
    if ui.is_pressed(:char('b')) or ui.is_pressed(:backspace) { explorer.go_back(project) }
    if ui.is_pressed(:char('f')) { explorer.go_forward(project) }
    if ui.is_pressed(:char('x')) { explorer.toggle_hiding(project) }
  } else {
    overview.show(project)
  }

  if ui.is_pressed(:char('/')) { explorer.picker = Picker.find(project, "") }
  if ui.is_pressed(:char('u')) { explorer.list_unreached(project) }
  if ui.is_pressed(:char('t')) { explorer.list_trail() }
  if ui.is_pressed(:char('?')) { explorer.is_asking_help = true }
}

fn show_picker(project: Project, edit explorer: Explorer) {
  edit picker = explorer.picker else return
  var is_chosen = false
  ui.row(height: :fill, () => {
    ui.column(width: list_width, () => is_chosen = picker_pane.show(project, edit picker))
    if picker.choice() is some(choice) { source_pane.preview(project, choice.location) }
  })

  line_links.show(project, picker.choice()?.location)
  if is_chosen { explorer.choose(project) }
  if ui.is_pressed(:escape) { explorer.picker = none }
}

fn show_place(project: Project, edit here: Place) {
  ui.row(height: :fill, () => {
    ui.column(width: list_width, () => outline_pane.show(project, edit here))
    source_pane.show(project, edit here)
  })

  line_links.show(project, here.cursor)
  if ui.is_pressed(:tab) { here.is_in_source = not here.is_in_source }
  if ui.is_pressed(:char('c')) { here.activate(project, :callers) }
  if ui.is_pressed(:char('e')) { here.activate(project, :callees) }
}

fn key_hints(explorer: Explorer) -> Str {
  if explorer.is_asking_help { return " Esc close  q quit" }
  if explorer.picker is not none { return " ↑↓ select  Enter open  Esc close" }

  trail = explorer.trail else return " / find  u unreached  q quit"
  if trail.here.is_in_source {
    " Enter follow  b back  Tab leave source  / find  t trail  u unreached  ? help"
  } else {
    " →← unfold  Enter jump  b back  c callers  e callees  Tab source  / find  ? help"
  }
}
