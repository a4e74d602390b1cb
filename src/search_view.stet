// The first screen: a search box, the meanings that it finds, and a preview of the selected one.
import extra/term_ui as ui
import ./app { App, Notice }
import ./filter_view
import ./gap_list { InTheWay }
import ./screen_text { list_name, translation_or_dash }
import ./search { Match }
import ./thesaurus { Hit, Thesaurus }
import ./widgets

const columns = [
  ui.TableColumn { title: "Spanish", width: :weighted(2) },
  ui.TableColumn { title: "English", width: :weighted(2) },
  ui.TableColumn { title: "Quechua", width: :weighted(3) },
  ui.TableColumn { title: "Found in", width: :fixed(9) },
]

const preview_rows = 5

// With less room than this, the preview would crowd out the list.
const rows_for_preview = 15

pub fn show(book: Thesaurus, edit state: App) {
  ui.panel("Search", () => {
    var query = copy state.query
    is_entered = ui.text_input("query", edit query, placeholder: "Quechua, Spanish or English")
    if query != state.query { state.search(query) }
    if is_entered { state.open_hit() }
  })

  set_aside = book.outcomes.count(outcome => outcome is :set_aside(_))
  if set_aside > 0 {
    ui.label(
      " {set_aside.with_noun("decision is", "decisions are")} set aside. Ctrl-R says why.",
      style: widgets.warning,
    )
  }

  if state.notice is some(shown) { notice(book, shown) }
  ui.with_size((_, rows) => {
    hit_list(book, edit state)
    if rows >= rows_for_preview and state.hits.get(state.selected_hit) is some(hit) {
      preview(book, hit)
    }
  })

  if ui.is_pressed(:tab, help: "filter by region") { state.open_filters() }
  if not state.query.is_empty() and ui.is_pressed(:escape, help: "clear") { state.search("") }
  if state.filter is :missing_for(_) and ui.is_pressed(:char('s'), mods: :ctrl, help: "save") {
    state.save_list()
  }
}

fn notice(book: Thesaurus, shown: Notice) {
  match shown {
    :saved(count, file_name) =>
      ui.text("{count.with_noun("meaning was", "meanings were")} saved to {list_name(file_name)}")
    :refused(InTheWay { file_name, obstacle }) => {
      reason = "{list_name(file_name)} {obstacle.in_words}, so it can't be replaced"
      widgets.setback(book, :not_saved(reason))
    }
    :failed(cause) => widgets.setback(book, :not_saved(screen_text.list_error(cause)))
  }
}

fn hit_list(book: Thesaurus, edit state: App) {
  hits = state.hits
  title = "{filter_view.title_of(state.filter)}: {hits.size.with_noun("meaning", "meanings")}"
  ui.panel(title, height: :fill, () => {
    if hits.is_empty() { return ui.label("Nothing was found.", style: widgets.muted) }
    selected = ui.table_list(
      "meanings",
      columns,
      hits.size,
      state.selected_hit,
      takes_focus: false,
      (row, column) => hit_cell(book, hits[row], column),
    )

    state.select_hit(selected)
  })
}

fn hit_cell(book: Thesaurus, hit: Hit, column: Size) {
  meaning = book.meanings[hit.meaning]
  match column {
    0 => ui.label(translation_or_dash(meaning.name.spanish))
    1 => ui.label(translation_or_dash(meaning.name.english))
    2 => ui.label(screen_text.forms_of(meaning, book.senses), style: widgets.bold)
    else => if hit.best is some(best) { ui.label(found_in(best), style: widgets.muted) }
  }
}

fn found_in(best: Match) -> Str {
  match best.field {
    :quechua => if best.fit is :respelled { "≈ Quechua" } else { "Quechua" }
    :translation(language) => language.title
  }
}

// Its height is fixed, so that the list above doesn't jump as the selection moves.
fn preview(book: Thesaurus, hit: Hit) {
  meaning = book.meanings[hit.meaning]

  // The sense that was found comes first, so that it isn't among those that don't fit.
  ids = meaning.ids.sorted_by(id => hit.best?.id != id)
  shown = if ids.size > preview_rows { preview_rows - 1 } else { ids.size }
  ui.panel(screen_text.title_of(meaning), height: :fixed(preview_rows + 3), () => {
    widgets.gaps(book, hit.meaning)
    for id in ids[..shown] {
      ui.row(
        gap: 1,
        () => for at, column in widgets.sense_columns {
          ui.column(width: column.width, () => widgets.sense_cell(book.senses[id], at))
        },
      )
    }

    if shown < ids.size {
      ui.label("and {ids.size - shown} more", style: widgets.muted)
    }
  })
}
