// Chooses the screen, and handles the keys that work on all of them.
import extra/term_ui as ui
import extra/tui { Run }
import ./app { App, Review }
import ./filter_view
import ./review_view
import ./search_view
import ./thesaurus { Thesaurus }
import ./visit_view
import ./widgets

// This runs again after every key, so change the state only inside a handler.
pub fn show(edit state: App) {
  book = state.book
  ui.with_size((_, rows) => current_screen(book, edit state, rows))
  filter_view.show(book, edit state)
}

fn current_screen(book: Thesaurus, edit state: App, rows: Size) {
  is_reviewing = state.review is not none
  is_searching = state.visit is none and not is_reviewing
  if is_reviewing {
    review_view.show(book, edit state)
  } else if is_searching {
    search_view.show(book, edit state)
  } else {
    visit_view.show(book, edit state, rows)
  }

  can_review = state.file is not none and not is_reviewing
  if can_review and ui.is_pressed(:char('r'), mods: :ctrl, help: "decisions") {
    state.review = Review {}
  }

  // A plain q can't quit while the editor is typing.
  if ui.is_pressed(
    :char('q'),
    mods: :ctrl,
    help: if is_searching or is_reviewing { "quit" } else { "" },
  ) {
    ui.quit()
  }

  ui.row(gap: 2, () => {
    // The search box takes Enter itself, so key_help doesn't list it.
    if is_searching and state.selected_filter is none and not state.hits.is_empty() {
      ui.styled_text(
        [Run { text: "enter", style: widgets.bold }, Run { text: " open", style: widgets.muted }],
        width: :fixed(10),
      )
    }

    ui.key_help()
  })
}
