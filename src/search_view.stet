// The first screen: a list of meanings, and a preview of the selected one.
import extra/term_ui as ui
import extra/tui { Style }
import ./thesaurus { Meaning, Thesaurus }
import ./widgets

const columns = [
  ui.TableColumn { title: "Spanish", width: :weighted(2) },
  ui.TableColumn { title: "English", width: :weighted(2) },
  ui.TableColumn { title: "Quechua", width: :weighted(3) },
]

const preview_rows = 5

pub fn show(book: Thesaurus, edit selected: Size) {
  count = book.meanings.size
  ui.panel(count.with_noun("meaning", "meanings"), () => {
    selected = ui.table_list("meanings", columns, count, selected, (row, column) => {
      meaning = book.meanings[row]
      match column {
        0 => ui.label(widgets.or_dash(meaning.name.spanish))
        1 => ui.label(widgets.or_dash(meaning.name.english))
        else => ui.label(forms_of(book, meaning), style: Style { bold: true })
      }
    })
  })

  if book.meanings.get(selected) is some(meaning) { preview(book, meaning) }
}

fn forms_of(book: Thesaurus, meaning: Meaning) -> Text {
  Set.of(meaning.ids.map(id => book.senses[id].form)).keys().join(", ")
}

// Its height is fixed, so that the list above doesn't jump as the selection moves.
fn preview(book: Thesaurus, meaning: Meaning) {
  shown = if meaning.ids.size > preview_rows { preview_rows - 1 } else { meaning.ids.size }
  ui.panel(widgets.title_of(meaning), height: :fixed(preview_rows + 2), () => {
    for id in meaning.ids[..shown] {
      ui.row(
        gap: 1,
        () => for at, column in widgets.sense_columns {
          ui.column(width: column.width, () => widgets.sense_cell(book.senses[id], at))
        },
      )
    }

    if shown < meaning.ids.size {
      ui.label("and {meaning.ids.size - shown} more", style: widgets.muted)
    }
  })
}
