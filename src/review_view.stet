// The third screen: every decision, the newest first, and why any is set aside.
import extra/term_ui as ui
import ./app { App }
import ./decision { Decision, Outcome }
import ./thesaurus { Thesaurus }
import ./widgets

pub fn show(book: Thesaurus, edit state: App) {
  edit review = state.review else return
  count = book.decisions.size
  ui.panel("{count.with_noun("decision", "decisions")}, the newest first", height: :fill, () => {
    if count == 0 {
      return ui.label("Nothing has been decided.", style: widgets.muted)
    }

    selected = ui.list("decisions", count, review.selected, row => {
      at = count - 1 - row
      item(book, book.decisions[at], book.outcomes[at])
    })

    if selected != review.selected { (review.selected, review.setback) = (selected, none) }
  })

  if review.setback is some(setback) { widgets.setback(book, setback) }

  if count > 0 and ui.is_pressed(:char('u'), help: "withdraw") { state.withdraw() }
  if ui.is_pressed(:escape, help: "back") { state.review = none }
}

fn item(book: Thesaurus, shown: Decision, outcome: Outcome) {
  ui.row(gap: 1, () => {
    ui.column(width: :fixed(11), () => ui.label("{shown.verdict.mark} {shown.verdict.name}"))
    ui.column(width: :fill, () => {
      ui.styled_text(widgets.sense_runs(shown.opened))
      ui.styled_text(widgets.sense_runs(shown.selected))
      if outcome is :set_aside(refusal) {
        ui.text("Set aside: {widgets.reason_for(book, refusal)}.", style: widgets.warning)
      }
    })
  })
}
