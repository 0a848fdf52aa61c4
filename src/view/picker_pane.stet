// The pane that lists definitions to choose from.
import extra/term_ui as ui
import /src/cursor
import /src/picker { Choice, Picker }
import /src/project { Project }
import ./rows { Row, border, muted }

// Returns true when the user chooses the selected row.
pub fn show(project: Project, edit picker: Picker) -> Bool {
  var is_chosen = false
  heading = "{title(project, picker)} ({picker.choices.size.with_commas()})"
  ui.panel(heading, border_style: border(true), () => {
    is_chosen = if picker.purpose is :find {
      query_input(project, edit picker)
    } else {
      ui.is_pressed(:enter)
    }

    if remark(project, picker) is some(text) { ui.text(text, style: muted) }
    show_choices(project, edit picker)
  })

  is_chosen
}

// Returns true at Enter.
fn query_input(project: Project, edit picker: Picker) -> Bool {
  var query = copy picker.query
  is_entered = ui.text_input("query", edit query, placeholder: "Type part of a name")
  ui.separator()
  if query != picker.query { picker = Picker.find(project, query) }
  is_entered
}

fn show_choices(project: Project, edit picker: Picker) {
  ui.with_size((_, page_rows) => {
    if rows.pressed_motion(page_rows) is some(motion) {
      picker.selected = cursor.moved(picker.selected, picker.choices.size, motion)
    }

    ui.canvas((edit frame) => {
      rows.draw_list(edit frame, project, picker.choices.size, picker.selected, true, at => {
        row_of(project, picker.choices[at])
      })
    })
  })
}

fn row_of(project: Project, choice: Choice) -> Row {
  row = rows.definition_row(project, choice.definition, choice.location)
  Row { ..row, marks: rows.mark_runs(choice.marks) }
}

fn title(project: Project, picker: Picker) -> Text {
  match picker.purpose {
    :find => "Find"
    :trail => "Trail"
    :unreached => "Unreached functions"
    :line(at) => "Names on {project.listing().file_and_line(at)}"
  }
}

fn remark(project: Project, picker: Picker) -> Str? {
  match picker.purpose {
    :find if picker.choices.is_empty() => "No name matches."
    :unreached if picker.choices.is_empty() => "Every function is reached."
    :unreached if not project.has_entry_point() => "The listing has no entry point."
    else => none
  }
}
