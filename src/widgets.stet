// Pieces that several screens use.
import extra/term_ui as ui
import extra/tui { Run, Style }
import ./decision { Citation, Refusal, Setback }
import ./screen_text { cited_word, translation_or_dash, word_of }
import ./sense { Sense }
import ./thesaurus { Thesaurus }

pub const bold = Style { bold: true }
pub const muted = Style { dim: true }
pub const warning = Style { color: :red }

pub const sense_columns = [
  ui.TableColumn { title: "Quechua", width: :weighted(4) },
  ui.TableColumn { title: "Region", width: :weighted(3) },
  ui.TableColumn { title: "Spanish", width: :weighted(4) },
  ui.TableColumn { title: "English", width: :weighted(4) },
]

// Draws one of `sense_columns`.
pub fn sense_cell(sense: Sense, column: Size) {
  match column {
    0 => ui.label(screen_text.form_of(sense), style: bold)
    1 => ui.label(screen_text.region_of(sense))
    2 => ui.label(translation_or_dash(sense.spanish.recorded))
    else => ui.label(translation_or_dash(sense.english.recorded))
  }
}

// Returns a sense's word and then its translations, for a line of their own.
pub fn sense_runs(cited: Citation) -> List<Run> {
  [
    Run { text: cited_word(cited), style: bold },
    Run { text: "  {screen_text.both_languages(cited.spanish, cited.english)}" },
  ]
}

// Draws one line that names the regions with no word for this meaning.
pub fn gaps(book: Thesaurus, meaning: Size) {
  missing = book.gaps(meaning)
  if not missing.is_empty() {
    names = screen_text.names_of(missing)
    ui.label("Not yet recorded for {names}", style: Style { color: :magenta })
  } else if not book.regions.is_empty() {
    ui.label("Recorded for every region", style: muted)
  }
}

pub fn setback(book: Thesaurus, shown: Setback) {
  message = match shown {
    :refused(refusal) => "Refused: {reason_for(book, refusal)}."
    :not_saved(reason) => "Not saved: {reason}."
  }

  ui.text(message, style: warning)
}

pub fn reason_for(book: Thesaurus, refusal: Refusal) -> Text {
  match refusal {
    :no_such_sense(cited) => "the dictionary no longer has this sense of {cited_word(cited)}"
    :breaks(earlier) => {
      both = "{word_of(book.senses[earlier.opened])} and {word_of(book.senses[earlier.selected])}"
      "it would break the earlier decision that {both} are {earlier.verdict.in_words}"
    }
    :parts_twins => "it would part twins, which have the same spelling and translations"
    :repeats_word(id) => "the meaning would have two senses of {word_of(book.senses[id])}"
  }
}
