// Turns what the team recorded into text for a screen, where a line break is shown as "; ".
//
// Outside the views, all text is as it was recorded, and so are the files that we save. A view gets
// each form, region and translation from here, and builds its sentences from those.
import io
import ./decision { Citation }
import ./meaning { Meaning }
import ./regions { Region }
import ./sense { Sense, no_region_name, with_region }

fn on_one_line(recorded: Str) -> Text {
  recorded.replace("\r\n", "\n").replace("\r", "\n").replace("\n", "; ")
}

pub fn form_of(sense: Sense) -> Text { on_one_line(sense.form) }

// Returns each form that the meaning's senses have, once.
pub fn forms_of(meaning: Meaning, senses: [Frozen<Sense>]) -> Text {
  on_one_line(Set.of(meaning.ids.map(id => senses[id].form)).keys().join(", "))
}

pub fn region_of(sense: Sense) -> Text {
  if sense.region.is_empty() { "({no_region_name})" } else { on_one_line(sense.region) }
}

pub fn names_of(regions: [Region]) -> Text {
  regions.map(region => on_one_line(region.name)).join(", ")
}

// Returns the form with its region, as in "killa (Cusco)".
pub fn word_of(sense: Sense) -> Text { cited_word(Citation.of(sense)) }

pub fn cited_word(cited: Citation) -> Text { on_one_line(with_region(cited.form, cited.region)) }

// This is for a sense's cell, or half of a meaning's name. A language that's missing gets a dash.
pub fn translation_or_dash(recorded: Str) -> Text {
  if recorded.is_empty() { "—" } else { on_one_line(recorded) }
}

pub fn both_languages(spanish: Str, english: Str) -> Text {
  "{translation_or_dash(spanish)} · {translation_or_dash(english)}"
}

pub fn title_of(meaning: Meaning) -> Text {
  both_languages(meaning.name.spanish, meaning.name.english)
}

// A list's file is named for its region, so it has any line break that the region does.
pub fn list_name(file_name: Str) -> Text { on_one_line(file_name) }

// The error's own text would escape a line break in the list's name, so its path is changed first.
pub fn list_error(cause: io.Error) -> Text { "{io.Error { ..cause, path: list_name(cause.path) }}" }
