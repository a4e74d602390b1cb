// Chooses the screen, and handles the keys that work on all of them.
import extra/term_ui as ui
import ./app { App }
import ./search_view
import ./thesaurus { Thesaurus }

// This runs again after every key, so change the state only inside a handler.
pub fn show(book: Thesaurus, edit state: App) {
  search_view.show(book, edit state)
  if ui.is_pressed(:char('q'), mods: :ctrl, help: "quit") { ui.quit() }
  ui.key_help()
}
