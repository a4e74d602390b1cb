// Proves our main promises about gaps and decisions, for any thesaurus. None of this is ever run.
part of thesaurus

// Whatever the rule for gaps is, it never sends an editor to collect a word that's on file: one of
// the meaning's own, one with the translations in its name, or one that's only half translated.
// Once a decision is about the meaning, that's said of its own senses, and the next proof goes on.
pub proof fn a_word_on_file_is_never_asked_for(
  book: Thesaurus,
  at: Size,
  id: Size,
  region: Region,
) {
  require at < book.meanings.size, id < book.senses.size
  require book.senses[id].word.region == region.key
  require book.meanings[at].ids.has(id)
    or (not book.basis().is_decided(book.meanings[at].ids)
      and book.says_the_same(id, book.meanings[at]))

  claim not book.gaps(at).has(region)
  claim every query: Text {
    if book.find(query, :missing_for(region)) returns hits {
      every hit in hits { hit.meaning != at }
    }
  }

  prove book.basis().fills(id, book.meanings[at])
  prove book.is_recorded(book.meanings[at], region)
}

// A decision only opens a gap if a "different" is about the sense that filled it, or about the word
// that it was filled for.
pub proof fn only_a_different_opens_a_gap(
  book: Thesaurus,
  source: Size,
  member: Size,
  id: Size,
  region: Region,
) {
  spec basis = book.basis()

  require source < basis.grouped.size, basis.grouped[source].ids.has(member)
  require id < book.senses.size, book.senses[id].word.region == region.key
  require records_meaning(
    book.senses[id],
    basis.grouped[source].ids,
    basis.grouped[source].name,
    book.senses,
  ) or book.says_the_same(id, basis.grouped[source])
  require not basis.is_contested(member), not basis.is_contested(id)

  claim not book.gaps(book.meaning_of[member]).has(region)

  spec grouped = basis.grouped[source]
  spec now = book.meanings[book.meaning_of[member]]
  prove grouped.is_of(book.senses) and basis.allows(now) and now.ids.has(member)
  prove records_meaning(book.senses[id], grouped.ids, grouped.name, book.senses)
  prove basis.still_fills(id, source)
  prove if now.sources is none { now.ids == grouped.ids and now.name == grouped.name }
  prove basis.fills(id, now)
}

// This goes by the decision's own words, and by the meanings that the screens show.
pub proof fn a_decision_that_is_not_set_aside_holds(book: Thesaurus, at: Size) {
  require at < book.decisions.size, book.outcomes[at] is not :set_aside(_)

  spec decided = book.decisions[at]
  claim any a in 0..book.senses.size {
    any b in 0..book.senses.size {
      decided.opened.cites(book.senses[a])
        and decided.selected.cites(book.senses[b])
        and (decided.verdict is :same) == (book.meaning_of[a] == book.meaning_of[b])
    }
  }

  if book.outcomes[at] is :in_force(ruling) { a_ruling_holds(book, ruling) }
}

proof fn a_ruling_holds(book: Thesaurus, ruling: Ruling) {
  require book.outcomes.has(:in_force(ruling))
  claim ruling.opened < book.senses.size and ruling.selected < book.senses.size
  claim (ruling.verdict is :same)
    == (book.meaning_of[ruling.opened] == book.meaning_of[ruling.selected])

  prove book.basis().obeys(book.meanings[book.meaning_of[ruling.opened]], ruling)
}

spec fn Thesaurus.says_the_same(self, id: Size, meaning: Meaning) -> Bool {
  has_name(@senses[id], meaning.name) or any member in meaning.ids {
    @senses[member].word.spelling == @senses[id].word.spelling
      and has_name_so_far(@senses[id], meaning.name)
  }
}

spec fn has_name(each: Sense, name: Pair) -> Bool {
  not (name.spanish.is_empty() and name.english.is_empty())
    and (name.spanish.is_empty() or each.spanish.translations.has(name.spanish))
    and (name.english.is_empty() or each.english.translations.has(name.english))
}

// The sense has been translated, and has the name in each language that it's been translated into.
spec fn has_name_so_far(each: Sense, name: Pair) -> Bool {
  (spanish, english) = (each.spanish.translations, each.english.translations)
  not (spanish.is_empty() and english.is_empty())
    and (spanish.is_empty() or spanish.has(name.spanish))
    and (english.is_empty() or english.has(name.english))
}
