// What the names on a line of source link to: as colors in the source, and in words below it.
import unicode
import extra/term_ui as ui
import extra/tui { Run, Style, StyledRange }
import /src/line_names { Certainty, LineNames, NameOnLine }
import /src/listing { Location }
import /src/marks { Marks }
import /src/project { Project }
import ./rows { ambiguous, linked, missing, muted, run, strong }

table style_of(certainty: Certainty) -> Style {
  :unsure       => ambiguous
  :not_found    => missing
  :one          => linked
  :defined_here => strong
}

// A listing has no columns, so this colors whatever is spelled like one of its names and isn't part
// of a longer word or name. It returns the line's first `size` bytes.
pub fn colored(project: Project, at: Location, text: Str, size: Size) -> List<Run> {
  line = project.names_on(at)
  shown = text.first_bytes(size)
  var ranges = List<StyledRange>(), start = 0
  while start < shown.size {
    if longest_name(text, start, line.value) is some(range) {
      ranges.push(range)
      start = range.end
    } else {
      start += 1
    }
  }

  tui.styled_runs(shown, ranges)
}

fn longest_name(text: Str, start: Size, line: LineNames) -> StyledRange? {
  if not is_word_edge(text, start) { return none }

  for size in reverse line.sizes {
    end = start + size
    if is_word_edge(text, end) and line.words.get(text[start..end]) is some(certainty) {
      return StyledRange { start, end, style: style_of(certainty) }
    }
  }

  none
}

// Whether this is a position between characters that doesn't split a word.
fn is_word_edge(text: Str, at: Int) -> Bool {
  var before = text.slice(0, at) else return false, after = text[at..]
  not (is_in_word(before.next_back() else ' ') and is_in_word(after.next_char() else ' '))
}

fn is_in_word(c: Char) -> Bool {
  if Int(c) < 0x80 { return c is 'a'..='z' | 'A'..='Z' | '0'..='9' | '_' | '$' }
  unicode.is_printable(c) and not unicode.is_punctuation_or_symbol(c)
}

pub fn show(project: Project, at: Location?) {
  ui.column(height: :fixed(2), padding: (1, 0), () => {
    location = at else return

    // Each name or candidate takes over two columns, so no more than `columns` of them can show.
    ui.with_size((columns, _) => {
      line = project.names_on(location)
      var runs = List<Run>(), count = 0
      for name in line.names {
        if count >= columns { break }

        runs.extend(described(project, name, columns))
        count += max(project.resolved.candidate_count(name.meaning), 1)
      }

      ui.styled_text(runs)
    })
  })
}

fn described(project: Project, name: NameOnLine, max_targets: Size) -> List<Run> {
  listing = project.listing()
  candidates = project.candidates(name.meaning)
  targets = List.filled_by(min(candidates.size, max_targets), at => {
    id = candidates[at]
    definition = project.definition(id)
    where = if definition.kind is :external {
      "external"
    } else {
      listing.file_and_line(definition.location)
    }

    // They're all named in a row here, so they need no numbers.
    marks = Marks.new(project.resolved, name.meaning, name.is_implicit, candidates, at)
    notes = rows.mark_runs(Marks { ..marks, ambiguity: none }).map(each => ",{each.text}").join("")
    "{listing.full_name(id)} ({where}{notes})"
  })

  words = match name.certainty() {
    :defined_here => "is defined here"
    :not_found => "isn't found"
    :one => "→ {targets[0]}"
    :unsure => "may be {targets.join(" or ")}"
  }

  [run(name.text, style_of(name.certainty())), run(" {words}   ", muted)]
}
