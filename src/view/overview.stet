// The screen that says what was loaded, and what the keys and the marks mean.
import extra/term_ui as ui
import /src/project { Project }
import ./rows { ambiguous, border, imported, linked, missing, recursive, run, strong }

const keys = [
  ("/", "Find a name. With a dot, as in cart.add, its whole path counts"),
  ("↑ ↓ k j", "Move. PgUp, PgDn, Home and End (g, G) go further"),
  ("→ ← l h", "Unfold or fold a row, or scroll the source sideways"),
  ("*", "Unfold all that's below a row but guesses, each function once"),
  ("x", "Hide or show the callees that are external or not found"),
  ("c e", "Go to the callers, or to the callees"),
  ("Tab", "Go to the source, or back from it"),
  ("Enter", "Jump to the row, or to what the line of source names"),
  ("b f", "Go back (also Backspace) or forward along the trail"),
  ("t", "List the trail"),
  ("u", "List the functions that no entry point reaches"),
  ("? Esc q", "Show this page, close it or a list, and quit"),
]

pub fn show(project: Project) {
  ui.panel(
    "Callers and Callees",
    height: :fill,
    padding: (1, 0),
    border_style: border(true),
    () => {
      ui.scroll("overview", () => ui.column(gap: 1, () => {
        ui.text(summary(project))
        ui.column(
          () => for (key, meaning) in keys {
            ui.row(() => {
              ui.label(key, style: strong, width: :fixed(10))
              ui.text(meaning, width: :fill)
            })
          }
        )
        ui.styled_text([
          run("A name in the source is "),
          run("linked", linked),
          run(", "),
          run("ambiguous", ambiguous),
          run(", "),
          run("guessed", ambiguous),
          run(" or "),
          run("not found", missing),
          run(". A row with "),
          run("? 1 of 2", ambiguous),
          run(" is one candidate of an ambiguous use, a "),
          run("guess", ambiguous),
          run(" is a method that has the right name, an "),
          run("override", ambiguous),
          run(" is what a descendant has under it, and a row with "),
          run("↻", recursive),
          run(" repeats a function above it. An "),
          run("import", imported),
          run(" brings in the top row's name, and an "),
          run("implicit", linked),
          run(" method runs without being named."),
        ])
      }))
    },
  )
}

fn summary(project: Project) -> Text {
  listing = project.listing()
  var ambiguous_count = 0, missing_count = 0, guessing_count = 0
  for meaning in project.resolved.meanings.items {
    count = project.resolved.candidate_count(meaning)
    if count == 0 { missing_count += 1 }
    if count > 1 { ambiguous_count += 1 }
    if meaning.guessed_name is not none { guessing_count += 1 }
  }

  functions = listing.definitions.count(definition => definition.kind is :function)
  unreadable = project.sources.items.count(source => source is :unreadable(_))
  guessing = if guessing_count > 0 { ", {guessing_count.with_commas()} with guesses" } else { "" }
  """
    Files: {listing.files.size.with_commas()} ({unreadable.with_commas()} unreadable)
    Functions: {functions.with_commas()} ({project.unreached.size.with_commas()} unreached)
    Uses: {listing.uses.size.with_commas()} ({ambiguous_count.with_commas()} ambiguous, {missing_count.with_commas()} not found){guessing}
    """
}
