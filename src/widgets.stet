// Pieces that several screens use.
import extra/term_ui as ui
import extra/tui { Style }
import ./decision { Refusal, Setback }
import ./gloss { Gloss }
import ./meaning { Meaning }
import ./sense { Sense, name_of, with_region }
import ./thesaurus { Thesaurus }

pub const bold = Style { bold: true }
pub const muted = Style { dim: true }
pub const warning = Style { color: :red }

pub const sense_columns = [
  ui.TableColumn { title: "Quechua", width: :weighted(4) },
  ui.TableColumn { title: "Region", width: :weighted(3) },
  ui.TableColumn { title: "Spanish", width: :weighted(4) },
  ui.TableColumn { title: "English", width: :weighted(4) },
]

// Draws one of `sense_columns`, as it was recorded.
pub fn sense_cell(sense: Sense, column: Size) {
  match column {
    0 => ui.label(on_one_line(sense.form), style: bold)
    1 => ui.label(on_one_line(sense.region_label()))
    2 => ui.label(translations_of(sense.spanish))
    else => ui.label(translations_of(sense.english))
  }
}

// Returns the cell as it was recorded, but on one line.
pub fn translations_of(cell: Gloss) -> Text { on_one_line(cell.recorded) }

pub fn name_on_one_line(word: Sense) -> Text { on_one_line(name_of(word)) }

// Every form, region and translation has to pass through this on its way to a screen.
pub fn on_one_line(recorded: Str) -> Text {
  or_dash(recorded).replace("\r\n", "\n").replace("\r", "\n").replace("\n", "; ")
}

// Draws one line that names the regions with no word for this meaning.
pub fn gaps(book: Thesaurus, meaning: Size) {
  missing = book.gaps(meaning)
  if not missing.is_empty() {
    names = missing.map(region => on_one_line(region.name)).join(", ")
    ui.label("Not yet recorded for {names}", style: Style { color: :magenta })
  } else if not book.regions.is_empty() {
    ui.label("Recorded for every region", style: muted)
  }
}

pub fn title_of(meaning: Meaning) -> Text {
  "{or_dash(meaning.name.spanish)} · {or_dash(meaning.name.english)}"
}

pub fn setback(book: Thesaurus, shown: Setback) {
  message = match shown {
    :refused(refusal) => "Refused: {reason_for(book, refusal)}."
    :not_saved(reason) => "Not saved: {reason}."
  }

  ui.text(message, style: warning)
}

pub fn reason_for(book: Thesaurus, refusal: Refusal) -> Text {
  reason: Text = match refusal {
    :no_such_sense(cited) =>
      "the dictionary no longer has this sense of {with_region(cited.form, cited.region)}"
    :breaks(earlier) => {
      both = "{name_of(book.senses[earlier.opened])} and {name_of(book.senses[earlier.selected])}"
      "it would break the earlier decision that {both} are {earlier.verdict.in_words}"
    }
    :parts_twins => "it would part twins, which have the same spelling and translations"
    :repeats_word(id) => "the meaning would have two senses of {name_of(book.senses[id])}"
  }

  on_one_line(reason)
}

pub fn or_dash(text: Str) -> Str {
  if text.is_empty() { "—" } else { text }
}
