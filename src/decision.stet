// What an editor has decided about two senses, and what became of that.
import ./sense { Sense }

pub table Verdict | mark: Str | in_words: Str {
  same            | "✓"       | "the same"
  different       | "✗"       | "different"
}

// A sense as it was recorded. Unlike an id, this still finds it after the dictionary's rows move.
pub data Citation { form: Text, region: Text, spanish: Text, english: Text }

pub data Decision { verdict: Verdict, opened: Citation, selected: Citation }

// A decision whose senses have been found in the dictionary.
pub data Ruling { verdict: Verdict, opened: Size, selected: Size }

// `breaks` has the earlier decision, and `repeats_word` has one of the word's senses.
pub type Refusal = no_such_sense(Citation) | breaks(Ruling) | parts_twins | repeats_word(Size)

pub type Outcome = in_force(Ruling) | set_aside(Refusal)

// Why a key changed nothing.
pub type Setback = refused(Refusal) | not_saved(reason: Text)

pub fn Citation.of(sense: Sense) -> Citation {
  claim result.cites(sense)

  Citation {
    form: sense.form,
    region: sense.region,
    spanish: sense.spanish.recorded,
    english: sense.english.recorded,
  }
}

pub fn Citation.cites(self, sense: Sense) -> Bool {
  @form == sense.form
    and @region == sense.region
    and @spanish == sense.spanish.recorded
    and @english == sense.english.recorded
}

// Returns the other sense, if the ruling is about this one.
pub fn Ruling.partner_of(self, id: Size) -> Size? {
  if id == @opened { @selected } else if id == @selected { @opened } else { none }
}

pub spec fn Ruling.is_for(self, decision: Decision, senses: [Frozen<Sense>]) -> Bool {
  @verdict == decision.verdict
    and @opened < senses.size
    and decision.opened.cites(senses[@opened])
    and @selected < senses.size
    and decision.selected.cites(senses[@selected])
}
