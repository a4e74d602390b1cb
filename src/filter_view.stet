// The dialog that chooses a region filter.
import extra/term_ui as ui
import ./app { App }
import ./regions { Filter }
import ./screen_text
import ./thesaurus { Thesaurus }
import ./widgets

pub fn show(book: Thesaurus, edit state: App) {
  selected = state.selected_filter else return
  filters = book.filters()
  ui.dialog("filter", "Filter by region", width: :fixed(56), () => {
    state.selected_filter = ui.list(
      "filters",
      filters.size,
      selected,
      height: :at_most(15),
      at => ui.row(() => {
        ui.text(title_of(filters[at]), width: :fill)
        ui.label(
          " {book.count(filters[at]).with_noun("meaning", "meanings")}",
          style: widgets.muted,
        )
      }),
    )

    if ui.is_pressed(:enter, help: "choose") { state.choose_filter() }
    if ui.is_pressed(:escape, help: "cancel") { state.selected_filter = none }
    if ui.is_pressed(:char('q'), mods: :ctrl) { ui.quit() }
  })
}

pub fn title_of(filter: Filter) -> Text {
  match filter {
    :all => "All regions"
    :missing_for(region) => "Not yet recorded for {screen_text.names_of([region])}"
    :recorded_for(region) => "Recorded for {screen_text.names_of([region])}"
  }
}
