// Finds the senses that use a term. A sense's id is its position in the dictionary.
import ./gloss { Gloss, Language }
import ./sense { Sense }

// Each language has its own terms, so Spanish "pie" has nothing to do with English "pie". `senses`
// is the dictionary that the index was made from.
pub type TermIndex {
  spanish: Map<Text, List<Size>>,
  english: Map<Text, List<Size>>,
  pub readonly senses: ProofOnly<List<Frozen<Sense>>>,
}
  claim is_index(@spanish, @senses, :spanish)
  claim is_index(@english, @senses, :english)

// The number of senses that have the term.
pub spec fn uses(senses: [Frozen<Sense>], language: Language, term: Text) -> Int {
  senses.count(sense => sense.gloss(language).terms.has(term))
}

spec fn ids_of(by_term: Map<Text, List<Size>>, term: Text) -> [Size] {
  if by_term.get(term) is some(ids) { ids } else { [] }
}

spec fn is_index(
  by_term: Map<Text, List<Size>>,
  senses: [Frozen<Sense>],
  language: Language,
) -> Bool {
  (every term: Text { ids_of(by_term, term).size == uses(senses, language, term) })
    and (every term: Text {
      every id: Size {
        ids_of(by_term, term).has(id)
          == (id < senses.size and senses[id].gloss(language).terms.has(term))
      }
    })
}

pub fn TermIndex.new(senses: [Frozen<Sense>]) -> TermIndex {
  claim result.senses == senses

  TermIndex {
    spanish: senses_by_term(senses, :spanish),
    english: senses_by_term(senses, :english),
    senses: proof_only(senses),
  }
}

fn senses_by_term(senses: [Frozen<Sense>], language: Language) -> Map<Text, List<Size>> {
  claim is_index(result, senses, language)

  var by_term = Map<Text, List<Size>>()
  for id, sense in senses { add(edit by_term, sense.gloss(language), id) }

  by_term
}

fn add(edit by_term: Map<Text, List<Size>>, gloss: Gloss, id: Size) {
  claim every term: Text {
    ids_of(by_term, term)
      == if gloss.terms.has(term) {
        ids_of(old by_term, term) + [id]
      } else {
        ids_of(old by_term, term)
      }
  }

  for at, term in gloss.terms {
    invariant every each: Text {
      ids_of(by_term, each)
        == if gloss.terms[..at].has(each) {
          ids_of(old by_term, each) + [id]
        } else {
          ids_of(old by_term, each)
        }
    }

    by_term.get_or_insert(term, []).push(id)
  }
}

// The term has to come from one of the senses that the index was made from.
pub fn TermIndex.senses_with(self, language: Language, term: Text) -> [Size] {
  from self

  claim result.size == uses(@senses, language, term)
  claim every id: Size {
    result.has(id) == (id < @senses.size and @senses[id].gloss(language).terms.has(term))
  }

  by_term = match language {
    :spanish => @spanish
    :english => @english
  }

  by_term.get(term) else panic("every term of a sense is indexed")
}

pub fn TermIndex.senses_with_any(self, language: Language, terms: [Text]) -> Set<Size> {
  claim every id: Size {
    result.has(id)
      == (id < @senses.size and any term in terms { @senses[id].gloss(language).terms.has(term) })
  }

  var found = Set<Size>()
  for at, term in terms {
    invariant every id: Size {
      found.has(id)
        == (id < @senses.size
          and any done in terms[..at] { @senses[id].gloss(language).terms.has(done) })
    }

    found.extend(@senses_with(language, term))
  }

  found
}
