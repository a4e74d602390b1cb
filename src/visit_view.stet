// The second screen: a word, its meaning and its neighbors, and the evidence for the selected link.
import extra/term_ui as ui
import extra/tui { Run, Style }
import ./app { App }
import ./decision { Citation }
import ./gloss { Language }
import ./link { Evidence, Link }
import ./screen_text { form_of, title_of, word_of }
import ./sense { Sense }
import ./thesaurus { Thesaurus }
import ./visit { Row, Visit }
import ./widgets

table Standing | label: Str     | style: Style {
  visited      | "this word"    | Style { color: :cyan, bold: true }
  same_meaning | "same meaning" | Style { color: :green }
  related      | "related"      | Style {}
  tentative    | "tentative"    | Style { color: :yellow }
  different    | "different"    | Style {}
}

const link_columns = [
  ui.TableColumn { title: "Link", width: :fixed(12) },
  ui.TableColumn { title: "Score", width: :fixed(5), align: :right },
]

// This is only there once there's a decision.
const mark_column = ui.TableColumn { title: "", width: :fixed(1) }

pub fn show(book: Thesaurus, edit state: App, screen_rows: Size) {
  edit current = state.visit else return
  ui.column(padding: (1, 0), () => heading(book, current, screen_rows))

  // Each word starts with its own scroll position, and with the focus on the list.
  ui.component("{current.id}", () => {
    word_list(book, edit current)
    evidence_panel(book.senses[current.id], book.senses[current.selected_row().id], current)
  })

  if current.setback is some(setback) { widgets.setback(book, setback) }

  has_other_meanings = not current.other_meanings.is_empty()
  if ui.is_pressed(:enter, help: "go to word") or ui.is_pressed(:right) { state.follow_link() }
  if ui.is_pressed(:left, help: "back") or ui.is_pressed(:backspace) { state.go_back() }
  if has_other_meanings and ui.is_pressed(:char('o'), help: "other meaning") {
    state.visit_other_meaning()
  }

  if state.file is not none {
    if ui.is_pressed(:char('j'), help: "same") { state.decide(:same) }
    if ui.is_pressed(:char('x'), help: "different") { state.decide(:different) }
  }

  if ui.is_pressed(:escape, help: "search") or ui.is_pressed(:char('/')) { state.close_visit() }
  if ui.is_pressed(:char('q'), help: "quit") { ui.quit() }
}

fn heading(book: Thesaurus, current: Visit, screen_rows: Size) {
  meaning = book.meanings[book.meaning_of[current.id]]
  runs: List<Run> = [
    Run { text: title_of(meaning), style: Standing.visited.style },
    Run { text: "  {meaning.ids.size.with_noun("sense", "senses")}", style: widgets.muted },
  ]
  ui.styled_text(runs, wraps: false)
  widgets.gaps(book, book.meaning_of[current.id])

  if not current.other_meanings.is_empty() {
    max_rows = max(screen_rows / 6, 1)
    ui.with_size(height: :fit, (columns, _) => also_means(book, current, columns, max_rows))
  }
}

// A line that's cut short could keep a meaning's name and lose its regions. So one that names any
// regions wraps, and if it would still be too long, it ends after a whole meaning.
fn also_means(book: Thesaurus, current: Visit, columns: Size, max_rows: Int) {
  visited = book.senses[current.id]
  others = current.other_meanings
  var line = "{form_of(visited)} also means: "
  if others.all(id => book.senses[id].word == visited.word) {
    titles = others.map(id => title_of(book.meanings[book.meaning_of[id]]))
    return ui.label(line + titles.join("; "))
  }

  for at, id in others {
    title = title_with_regions(book, visited, book.meaning_of[id])
    is_last = at == others.size - 1
    with_end = if is_last { "{line}{title}" } else { "{line}{title}; …" }
    if tui.wrap([Run { text: with_end }], columns).size > max_rows { return ui.text("{line}…") }
    line += if is_last { title } else { "{title}; " }
  }

  ui.text(line)
}

fn title_with_regions(book: Thesaurus, visited: Sense, meaning: Size) -> Text {
  title = title_of(book.meanings[meaning])
  regions = book.regions_to_name(visited.word, meaning)
  if regions.is_empty() { title } else { "{title} ({screen_text.names_of(regions)})" }
}

fn word_list(book: Thesaurus, edit current: Visit) {
  rows = current.rows
  var columns = widgets.sense_columns[..] + link_columns[..]
  if not book.decisions.is_empty() { columns.push(mark_column) }
  ui.panel("Linked to {word_of(book.senses[current.id])}", () => {
    selected = ui.table_list("words", columns, rows.size, current.selected, (at, column) => {
      row = rows[at]
      standing = standing_of(row, current.id)
      match column - widgets.sense_columns.size {
        0 => ui.label(standing.label, style: standing.style)
        1 => if row.link is some(found) { ui.label("{found.strength()}", align: :right) }
        2 => if current.verdicts.get(row.id) is some(verdict) { ui.label(verdict.mark) }
        else => widgets.sense_cell(book.senses[row.id], column)
      }
    })

    if selected != current.selected { (current.selected, current.setback) = (selected, none) }
  })
}

fn standing_of(row: Row, visited_id: Size) -> Standing {
  claim (result is :tentative) == (row.link is some(found) and found.is_tentative())
  claim if result is :same_meaning { row.is_in_meaning }
  claim if result is :related | :different { not row.is_in_meaning }
  claim if result is :related { row.link is not none }

  if row.link is some(found) and found.is_tentative() {
    :tentative
  } else if row.id == visited_id {
    :visited
  } else if row.is_in_meaning {
    :same_meaning
  } else if row.link is none {
    :different
  } else {
    :related
  }
}

// Nothing is cut short here, as it may be in the list. Tab moves the focus in, to scroll.
fn evidence_panel(visited: Sense, selected: Sense, current: Visit) {
  found = current.selected_row().link
  title = if found is not none {
    "Evidence for the link to {form_of(visited)}"
  } else if current.selected_row().id == current.id {
    "This word"
  } else if selected.wording() == visited.wording() {
    "The same spelling, with no translation"
  } else {
    "No term is shared with {form_of(visited)}"
  }

  ui.panel(title, height: :percent(36), () => ui.scroll("evidence {current.selected}", () => {
    line = Run { text: "  line {selected.line}", style: widgets.muted }
    ui.styled_text(widgets.sense_runs(Citation.of(selected)) + [line])
    if current.verdicts.get(current.selected_row().id) is some(verdict) {
      ui.text("An editor decided that these two are {verdict.in_words}.", style: widgets.bold)
    }

    if found is some(shown) { evidence(shown) }
    if current.rows.size == 1 { ui.text("No other sense shares a term with it.") }
  }))
}

fn evidence(shown: Link) {
  if shown.is_tentative() {
    language = if shown.spanish.is_empty() { Language.english } else { Language.spanish }
    ui.text("Tentative: only {language.title} supports it.", style: Standing.tentative.style)
  } else {
    ui.text("Both languages agree, so the points count twice.", style: Standing.same_meaning.style)
  }

  for language in Language.all {
    for item in shown.evidence(language) { evidence_line(language, item) }
  }
}

fn evidence_line(language: Language, item: Evidence) {
  extent = if item.is_whole { "whole translation" } else { "part of a translation" }
  ui.styled_text([
    Run { text: "{"+{item.points()}".pad_start(4)} {language.title} " },
    Run { text: item.term, style: widgets.bold },
    Run { text: "  {extent}, in {item.uses.with_commas()} senses", style: widgets.muted },
  ])
}
