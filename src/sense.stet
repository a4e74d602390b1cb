// A sense is one meaning of one Quechua form in one region.
import text_search
import ./gloss { Gloss, Language }

// A form in a region, whatever its capitals. Senses with the same Word are meanings of one word.
pub data Word { spelling: Text, region: Text }

// A Spanish and an English translation, which together pin down a meaning.
pub data Pair { spanish: Text, english: Text }

// All that a sense says, apart from its region. Senses with the same Wording read alike. They're
// only twins if they're in one meaning too, which "unu" and "Unu" from one region never are.
pub data Wording { spelling: Str, spanish: [Text], english: [Text] }

// `line` is where the sense is in the dictionary file. `region` is empty if none was recorded.
pub type Sense {
  pub readonly line: Size,
  pub readonly form: Text,
  pub readonly region: Text,
  pub readonly word: Word,
  pub readonly spanish: Gloss,
  pub readonly english: Gloss,
}
  // A sense with no region is never counted for a region that has a name.
  claim @word.region.is_empty() == @region.is_empty()

pub fn Sense.new(line: Size, form: Str, region: Str, spanish: Str, english: Str) -> Sense {
  claim result.line == line and result.form == form and result.region == region
  claim result.spanish.recorded == spanish and result.english.recorded == english

  Sense {
    line,
    form,
    region,
    word: Word { spelling: gloss.comparable(form), region: region_key(region) },
    spanish: Gloss.new(:spanish, spanish),
    english: Gloss.new(:english, english),
  }
}

// Folding leaves nothing of a stray accent, and the empty key is for senses with no region.
fn region_key(region: Str) -> Text {
  folded = text_search.fold(gloss.comparable(region))
  if region.is_empty() or folded.is_empty() { region } else { folded }
}

pub fn Sense.gloss(self, language: Language) -> read Gloss {
  match language {
    :spanish => @spanish
    :english => @english
  }
}

// What's written in place of a region for a sense that has none, on a screen or in a list.
pub const no_region_name = "no region"

// Names a word by its form and its region, both as they were recorded.
pub fn with_region(form: Str, region: Str) -> Text {
  "{form} ({if region.is_empty() { no_region_name } else { region }})"
}

pub fn Sense.wording(self) -> Wording {
  Wording {
    spelling: @word.spelling,
    spanish: @spanish.translations,
    english: @english.translations,
  }
}

// The half for a language that the sense lacks is empty.
pub fn Sense.first_translations(self) -> Pair {
  Pair {
    spanish: @spanish.translations.first() else "",
    english: @english.translations.first() else "",
  }
}

pub fn Sense.has_pair(self, pair: Pair) -> Bool {
  @spanish.translations.has(pair.spanish) and @english.translations.has(pair.english)
}

// The sense has only one language, and the pair's translation in that one.
pub spec fn Sense.has_half_of(self, pair: Pair) -> Bool {
  (@spanish.translations.has(pair.spanish) and @english.translations.is_empty())
    or (@english.translations.has(pair.english) and @spanish.translations.is_empty())
}

pub spec fn Sense.lacks_a_language(self) -> Bool {
  @spanish.translations.is_empty() or @english.translations.is_empty()
}

pub spec fn Sense.lists_first(self, pair: Pair) -> Bool {
  @spanish.translations.first() == pair.spanish and @english.translations.first() == pair.english
}

pub fn Sense.has_main_pair(self, pair: Pair) -> Bool {
  @has_pair(pair)
    and (@spanish.translations[0] == pair.spanish or @english.translations[0] == pair.english)
}

// Returns the pairs that include the first translation in either language. Two senses that only
// share an afterthought, as "ortiga; planta" and "muña; planta" do, have none of these in common.
pub fn Sense.main_pairs(self) -> List<Pair> {
  claim every pair: Pair { result.has(pair) == @has_main_pair(pair) }

  main_spanish = @spanish.translations.first() else return []
  main_english = @english.translations.first() else return []
  @english.translations.map(english => Pair { spanish: main_spanish, english })
    + @spanish.translations[1..].map(spanish => Pair { spanish, english: main_english })
}

pub spec fn has_every_first_pair(pairs: Set<Pair>, senses: [Frozen<Sense>]) -> Bool {
  every each in senses {
    each.lacks_a_language() or any pair in pairs { each.lists_first(pair) }
  }
}

// A row doesn't say which of its Spanish translations goes with which English one, so only these
// pairs are trusted to be meanings. "luna; mes" with "moon; month" doesn't give luna with month.
pub fn pairs_listed_first(senses: [Frozen<Sense>]) -> Set<Pair> {
  claim every pair in result {
    any each in senses { each.lists_first(pair) }
  }

  claim has_every_first_pair(result, senses)

  var pairs = Set<Pair>()
  for each in senses {
    spanish = each.spanish.translations.first() else continue
    english = each.english.translations.first() else continue
    pairs.add(Pair { spanish, english })
  }

  pairs
}
