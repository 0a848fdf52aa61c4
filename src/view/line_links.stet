// What the names on a line of source link to: as colors in the source, and in words below it.
import unicode
import extra/term_ui as ui
import extra/tui { Run, Style, StyledRange }
import /src/listing { Location }
import /src/project { NameOnLine, Project }
import ./rows { ambiguous, linked, missing, muted, run, strong }

// How sure it is what a name means. The cases that most need the user's notice come first.
table Certainty | style: Style {
  unsure        | ambiguous
  not_found     | missing
  one           | linked
  defined_here  | strong
}

fn certainty_of(name: NameOnLine) -> Certainty {
  if name.is_definition { return :defined_here }
  if name.meaning.guessed_name is not none or name.meaning.overrides is not none { return :unsure }
  match name.meaning.found.size {
    0 => :not_found
    1 => :one
    else => :unsure
  }
}

// A listing has no columns, so this colors whatever is spelled like one of its names and isn't part
// of a longer word or name. If several are spelled alike, the least sure decides.
pub fn colored(project: Project, at: Location, text: Str) -> List<Run> {
  var styles = Map<Text, Style>(), ranges = List<StyledRange>(), start = 0
  written = project.names_on(at).filter(name => not name.is_implicit)
  for name in reverse written.sorted_by(each => Int(certainty_of(each))) {
    styles[name.text.cut_last('.').1 else name.text] = certainty_of(name).style
  }

  sizes = Set.of(styles.map((name, _) => name.size)).keys().sorted()
  while start < text.size {
    if longest_name(text, start, styles, sizes) is some(range) {
      ranges.push(range)
      start = range.end
    } else {
      start += 1
    }
  }

  tui.styled_runs(text, ranges)
}

// `sizes` has those of the names, in order, so that a line with many names isn't searched for each.
fn longest_name(text: Str, start: Size, styles: Map<Text, Style>, sizes: [Int]) -> StyledRange? {
  if not is_word_edge(text, start) { return none }

  for size in reverse sizes {
    end = start + size
    if is_word_edge(text, end) and styles.get(text[start..end]) is some(style) {
      return StyledRange { start, end, style }
    }
  }

  none
}

// Whether this is a position between characters that doesn't split a word.
fn is_word_edge(text: Str, at: Int) -> Bool {
  var before = text.slice(0, at) else return false, after = text[at..]
  not (is_in_word(before.next_back() else ' ') and is_in_word(after.next_char() else ' '))
}

fn is_in_word(c: Char) -> Bool {
  if Int(c) < 0x80 { return c is 'a'..='z' | 'A'..='Z' | '0'..='9' | '_' | '$' }
  unicode.is_printable(c) and not unicode.is_punctuation_or_symbol(c)
}

pub fn show(project: Project, at: Location?) {
  ui.column(height: :fixed(2), padding: (1, 0), () => {
    location = at else return

    // Each name or candidate takes over two columns, so no more than `columns` of them can show.
    ui.with_size((columns, _) => {
      names = project.names_on(location)
      ui.styled_text(names.first_items(columns).flat_map(name => described(project, name, columns)))
    })
  })
}

fn described(project: Project, name: NameOnLine, max_targets: Size) -> List<Run> {
  listing = project.listing()
  targets = project.candidates(name.meaning).first_items(max_targets).map(id => {
    definition = project.definition(id)
    where = if definition.kind is :external {
      "external"
    } else {
      listing.file_and_line(definition.location)
    }

    basis = project.resolved.basis(name.meaning, id)
    var notes = if basis is :found { "" } else { ", {basis.name}" }
    if name.is_implicit { notes.add(", implicit") }
    "{listing.full_name(id)} ({where}{notes})"
  })

  words = match certainty_of(name) {
    :defined_here => "is defined here"
    :not_found => "isn't found"
    :one => "→ {targets[0]}"
    :unsure => "may be {targets.join(" or ")}"
  }

  [run(name.text, certainty_of(name).style), run(" {words}   ", muted)]
}
