// Finds the senses that use a term. A sense's id is its position in the dictionary.
import ./gloss { Language }
import ./sense { Sense }

// Each language has its own terms, so Spanish "pie" has nothing to do with English "pie".
pub type TermIndex { by_language: List<Map<Text, List<Size>>> }

pub fn TermIndex.new(senses: [Frozen<Sense>]) -> TermIndex {
  TermIndex { by_language: Language.all.map(language => senses_by_term(senses, language)) }
}

fn senses_by_term(senses: [Frozen<Sense>], language: Language) -> Map<Text, List<Size>> {
  var by_term = Map<Text, List<Size>>()
  for id, sense in senses {
    for term in sense.gloss(language).terms { by_term.get_or_insert(term, []).push(id) }
  }

  by_term
}

// The term has to come from one of the senses that the index was made from.
pub fn TermIndex.senses_with(self, language: Language, term: Str) -> [Size] {
  from self

  @by_language[Int(language)].get(term) else panic("every term of a sense is indexed")
}
