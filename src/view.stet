// What the screen shows, and what each key does.
import extra/term_ui as ui
import ./listing { DefinitionId, Listing }

pub fn show(listing: Listing) {
  ui.panel("Definitions", height: :fill, () => {
    ui.scroll_list("definitions", listing.definitions.size, at => {
      ui.label(listing.full_name(DefinitionId(at)))
    })
  })

  if ui.is_pressed(:char('q'), help: "quit") { ui.quit() }
  ui.key_help()
}
