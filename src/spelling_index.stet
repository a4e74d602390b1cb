// Finds the senses that have a spelling, whatever their region or meaning.
import ./sense { Sense }

// `senses` is the dictionary that the index was made from.
pub type SpellingIndex {
  by_spelling: Map<Text, List<Size>>,
  pub readonly senses: ProofOnly<List<Frozen<Sense>>>,
}
  claim is_index(@by_spelling, @senses)
  claim every _, ids in @by_spelling { is_rising(ids) }

spec fn is_rising(ids: [Size]) -> Bool {
  every i in 0..ids.size {
    every j in 0..i { ids[j] < ids[i] }
  }
}

spec fn is_index(by_spelling: Map<Text, List<Size>>, senses: [Frozen<Sense>]) -> Bool {
  every spelling: Text {
    every id: Size {
      (by_spelling.get(spelling) is some(ids) and ids.has(id))
        == (id < senses.size and senses[id].word.spelling == spelling)
    }
  }
}

pub fn SpellingIndex.new(senses: [Frozen<Sense>]) -> SpellingIndex {
  claim result.senses == senses

  var by_spelling = Map<Text, List<Size>>()
  for id, each in senses {
    invariant is_index(by_spelling, senses[..id])
    invariant every _, ids in by_spelling { is_rising(ids) }

    by_spelling.get_or_insert(each.word.spelling, []).push(id)
  }

  SpellingIndex { by_spelling, senses: proof_only(senses) }
}

// The spelling is as in a sense's Word.
pub fn SpellingIndex.senses_with(self, spelling: Text) -> [Size] {
  from self

  claim is_rising(result)
  claim every id: Size {
    result.has(id) == (id < @senses.size and @senses[id].word.spelling == spelling)
  }

  if @by_spelling.get(spelling) is some(ids) { ids } else { [] }
}
