// The pane that lists definitions to choose from.
import extra/term_ui as ui
import /src/cursor
import /src/picker { Picker }
import /src/project { Project }
import ./rows { Row, border, muted }

// Returns true when the user chooses the selected row.
pub fn show(project: Project, edit picker: Picker) -> Bool {
  var is_chosen = false
  heading = "{title(picker)} ({picker.choices.size.with_commas()})"
  ui.panel(heading, border_style: border(true), () => {
    is_chosen = if picker.purpose is :find {
      query_input(project, edit picker)
    } else {
      ui.is_pressed(:enter)
    }

    if picker.choices.is_empty() { ui.text("No name matches.", style: muted) }
    show_choices(project, edit picker)
  })

  is_chosen
}

// Returns true at Enter.
fn query_input(project: Project, edit picker: Picker) -> Bool {
  var query = copy picker.query
  is_entered = ui.text_input("query", edit query, placeholder: "Type part of a name")
  ui.separator()
  if query != picker.query { picker = Picker.find(project, query) }
  is_entered
}

fn show_choices(project: Project, edit picker: Picker) {
  ui.with_size((_, page_rows) => {
    if rows.pressed_motion(page_rows) is some(motion) {
      picker.selected = cursor.moved(picker.selected, picker.choices.size, motion)
    }

    ui.canvas((edit frame) => {
      rows.draw_list(edit frame, project, picker.choices.size, picker.selected, true, at => {
        choice = picker.choices[at]
        Row { runs: rows.definition_runs(project, choice.definition), location: choice.location }
      })
    })
  })
}

fn title(picker: Picker) -> Text {
  match picker.purpose {
    :find => "Find"
    :trail => "Trail"
  }
}
