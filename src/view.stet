// Chooses the screen, and handles the keys that work on all of them.
import extra/term_ui as ui
import ./app { App }
import ./filter_view
import ./search_view
import ./thesaurus { Thesaurus }
import ./visit_view

// This runs again after every key, so change the state only inside a handler.
pub fn show(book: Thesaurus, edit state: App) {
  is_searching = state.visit is none
  if is_searching { search_view.show(book, edit state) } else { visit_view.show(book, edit state) }

  // A plain q can't quit while the editor is typing.
  if ui.is_pressed(:char('q'), mods: :ctrl, help: if is_searching { "quit" } else { "" }) {
    ui.quit()
  }

  ui.key_help()
  filter_view.show(book, edit state)
}
