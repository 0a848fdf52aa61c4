// The pane that lists definitions to choose from.
import extra/term_ui as ui
import /src/cursor
import /src/picker { Picker }
import /src/project { Project }
import ./rows { Row, border, muted }

pub fn show(project: Project, edit picker: Picker) {
  ui.panel(
    "{title(picker)} ({picker.choices.size.with_commas()})",
    border_style: border(true),
    () => {
      query_input(project, edit picker)
      if picker.choices.is_empty() { ui.text(why_empty(picker), style: muted) }

      ui.with_size((_, height) => {
        if rows.pressed_motion(height) is some(motion) {
          picker.selected = cursor.moved(picker.selected, picker.choices.size, motion)
        }

        ui.canvas((edit frame) => {
          rows.draw_list(edit frame, project, picker.choices.size, picker.selected, true, at => {
            choice = picker.choices[at]
            Row {
              runs: rows.definition_runs(project, choice.definition),
              location: choice.location,
            }
          })
        })
      })
    },
  )
}

fn query_input(project: Project, edit picker: Picker) {
  var query = copy picker.query
  _ = ui.text_input("query", edit query, placeholder: "Type part of a name")
  ui.separator()
  if query != picker.query { picker = Picker.find(project, query) }
}

fn title(picker: Picker) -> Text {
  match picker.purpose {
    :find => "Find"
  }
}

fn why_empty(picker: Picker) -> Str {
  match picker.purpose {
    :find => "No name matches."
  }
}
