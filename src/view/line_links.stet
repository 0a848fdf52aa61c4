// What the names on a line of source link to: as colors in the source, and in words below it.
import extra/term_ui as ui
import extra/tui { Run, Style, StyledRange }
import /src/listing { Location }
import /src/project { NameOnLine, Project }
import ./rows { ambiguous, linked, missing, muted, run, strong }

// How sure it is what a name means. The cases that most need the user's notice come first.
table Certainty | style: Style {
  several       | ambiguous
  not_found     | missing
  one           | linked
  defined_here  | strong
}

fn certainty_of(name: NameOnLine) -> Certainty {
  if name.is_definition { return :defined_here }
  match name.candidates.size {
    0 => :not_found
    1 => :one
    else => :several
  }
}

// A listing has no columns, so this colors each whole word that's spelled like one of its names. If
// several are spelled alike, the least sure decides.
pub fn colored(project: Project, at: Location, text: Str) -> List<Run> {
  var styles = Map<Text, Style>(), ranges = List<StyledRange>(), start = 0
  for name in reverse project.names_on(at).sorted_by(each => Int(certainty_of(each))) {
    styles[name.text.cut_last('.').1 else name.text] = certainty_of(name).style
  }

  for end in 0..=text.size {
    if end < text.size and is_word_byte(text[end]) { continue }
    if end > start and styles.get(text[start..end]) is some(style) {
      ranges.push(StyledRange { start, end, style })
    }

    start = end + 1
  }

  tui.styled_runs(text, ranges)
}

fn is_word_byte(byte: u8) -> Bool {
  byte.is_letter() or byte.is_digit() or byte is '_' | '$' or byte >= 0x80
}

pub fn show(project: Project, at: Location?) {
  ui.column(height: :fixed(2), padding: (1, 0), () => {
    location = at else return
    ui.styled_text(project.names_on(location).flat_map(name => described(project, name)))
  })
}

fn described(project: Project, name: NameOnLine) -> List<Run> {
  listing = project.listing()
  targets = name.candidates.map(id => {
    definition = project.definition(id)
    where = if definition.kind is :external {
      "external"
    } else {
      listing.file_and_line(definition.location)
    }

    "{listing.full_name(id)} ({where})"
  })

  words = match targets.size {
    _ if name.is_definition => "is defined here"
    0 => "isn't found"
    1 => "→ {targets[0]}"
    else => "may be {targets.join(" or ")}"
  }

  [run(name.text, certainty_of(name).style), run(" {words}   ", muted)]
}
