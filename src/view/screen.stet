// The whole screen, and the keys that work all over it.
import extra/term_ui as ui
import /src/explorer { Explorer }
import /src/picker { Picker }
import /src/project { Project }
import ./picker_pane
import ./rows { muted }
import ./source_pane

const list_width = ui.Length.percent(45)

// This runs again after every key, so it changes the state only when one was pressed.
pub fn show(project: Project, edit explorer: Explorer) {
  if edit explorer.picker is some(picker) {
    ui.row(height: :fill, () => {
      ui.column(width: list_width, () => picker_pane.show(project, edit picker))
      if picker.choice() is some(choice) { source_pane.show(project, choice.location) }
    })
  } else {
    ui.spacer()
  }

  ui.label("/ find  q quit", style: muted)
  if ui.is_pressed(:escape) { explorer.picker = none }
  if ui.is_pressed(:char('/')) { explorer.picker = Picker.find(project, "") }
  if ui.is_pressed(:char('q')) { ui.quit() }
}
