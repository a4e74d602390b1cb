// Links between senses, and the evidence for them. A link depends on translations alone, so having
// the same spelling never links two senses.
import ./gloss { Gloss, Language }
import ./sense { Sense }
import ./term_index { TermIndex, uses }

// A term that two senses share. `is_whole` says that it's a whole translation of both, and not just
// a word in one. `uses` is the number of senses in the dictionary that have it.
pub data Evidence { term: Text, is_whole: Bool, uses: Uses }

type Uses = Size where it > 0

pub type Link { pub readonly spanish: List<Evidence>, pub readonly english: List<Evidence> }
  // There's no link without evidence.
  claim @spanish.size + @english.size > 0

pub data Neighbor { id: Size, link: Link }

spec fn overlap(a: Gloss, b: Gloss) -> Bool {
  any term in a.terms { b.terms.has(term) }
}

spec fn is_all_shared(evidence: [Evidence], a: Gloss, b: Gloss) -> Bool {
  (every item in evidence { a.terms.has(item.term) and b.terms.has(item.term) })
    and (every term in a.terms {
      if b.terms.has(term) {
        any item in evidence { item.term == term }
      }
    })
}

// Each term is there once, with what the two senses and the whole dictionary say about it.
spec fn is_weighed_fairly(
  evidence: [Evidence],
  a: Gloss,
  b: Gloss,
  language: Language,
  senses: [Frozen<Sense>],
) -> Bool {
  (every item in evidence {
    item.is_whole == (a.translations.has(item.term) and b.translations.has(item.term))
      and item.uses == uses(senses, language, item.term)
  })
    and (every i in 0..evidence.size {
      every j in 0..i { evidence[i].term != evidence[j].term }
    })
}

pub spec fn are_linked(a: Sense, b: Sense) -> Bool {
  overlap(a.spanish, b.spanish) or overlap(a.english, b.english)
}

// The link has all the evidence that the dictionary gives for these two senses, and no other.
pub spec fn Link.joins(self, a: Sense, b: Sense, senses: [Frozen<Sense>]) -> Bool {
  are_linked(a, b)
    and is_all_shared(@spanish, a.spanish, b.spanish)
    and is_all_shared(@english, a.english, b.english)
    and is_weighed_fairly(@spanish, a.spanish, b.spanish, :spanish, senses)
    and is_weighed_fairly(@english, a.english, b.english, :english, senses)
    and @is_tentative() == (overlap(a.spanish, b.spanish) != overlap(a.english, b.english))
}

pub fn between(a: Sense, b: Sense, index: TermIndex) -> Link? {
  claim (result is not none) == are_linked(a, b)
  claim if result is some(link) { link.joins(a, b, index.senses) }

  spanish = shared_terms(a, b, :spanish, index)
  english = shared_terms(a, b, :english, index)
  if spanish.is_empty() and english.is_empty() { none } else { Link { spanish, english } }
}

fn shared_terms(a: Sense, b: Sense, language: Language, index: TermIndex) -> List<Evidence> {
  claim is_all_shared(result, a.gloss(language), b.gloss(language))
  claim is_weighed_fairly(result, a.gloss(language), b.gloss(language), language, index.senses)

  ours = a.gloss(language)
  theirs = b.gloss(language)
  ours.terms.filter(term => theirs.terms.has(term)).map(term => Evidence {
    term,
    is_whole: ours.translations.has(term) and theirs.translations.has(term),
    uses: index.senses_with(language, term).size,
  })
}

// These are all the other senses that share a term with this one, each once and with its own link.
pub spec fn are_neighbors(found: [Neighbor], senses: [Frozen<Sense>], id: Size) -> Bool {
  id < senses.size
    and (every each in found {
      each.id < senses.size
        and each.id != id
        and each.link.joins(senses[id], senses[each.id], senses)
    })
    and (every other in 0..senses.size {
      if other != id and are_linked(senses[id], senses[other]) {
        any each in found { each.id == other }
      }
    })
    and (every i in 0..found.size {
      every j in 0..i { found[i].id != found[j].id }
    })
}

// Returns every sense that's linked to this one, the strongest first.
pub fn neighbors(senses: [Frozen<Sense>], index: TermIndex, id: Size) -> List<Neighbor> {
  require id < senses.size
  proved require index.senses == senses
  claim are_neighbors(result, senses, id)
  claim every i in 1..result.size { result[i - 1].link.strength() >= result[i].link.strength() }

  in_spanish = index.senses_with_any(:spanish, senses[id].spanish.terms)
  in_english = index.senses_with_any(:english, senses[id].english.terms)
  others = in_spanish.union(in_english).keys()
  prove every other: Size {
    others.has(other) == (other < senses.size and are_linked(senses[id], senses[other]))
  }

  var found = List<Neighbor>()
  for at, other in others {
    invariant every each in found {
      others[..at].has(each.id)
        and each.id != id
        and each.id < senses.size
        and each.link.joins(senses[id], senses[each.id], senses)
    }

    invariant every done in others[..at] {
      done == id or any each in found { each.id == done }
    }

    invariant every i in 0..found.size {
      every j in 0..i { found[i].id != found[j].id }
    }

    if other == id { continue }
    link = between(senses[id], senses[other], index) else panic("a candidate shares a term")
    found.push(Neighbor { id: other, link })
  }

  prove are_neighbors(found, senses, id)
  found.sorted_by(neighbor => (-neighbor.link.strength(), neighbor.id))
}

pub fn Link.evidence(self, language: Language) -> [Evidence] {
  match language {
    :spanish => @spanish
    :english => @english
  }
}

pub fn Link.is_tentative(self) -> Bool { @spanish.is_empty() or @english.is_empty() }

const agreement_factor = 2

pub fn Link.strength(self) -> Int {
  total = total_points(@spanish) + total_points(@english)
  if @is_tentative() { total } else { total * agreement_factor }
}

fn total_points(evidence: [Evidence]) -> Int {
  claim result >= evidence.size

  evidence.sum(item => item.points())
}

// The bounds are squared, so that they don't depend on how the code takes a root.
spec fn is_rarity(points: Int, count: Int) -> Bool {
  (points == 1 or points * points * count <= 100 * 100)
    and (points + 1) * (points + 1) * count > 100 * 100
}

// This is 100 / √uses, rounded down but never to 0, and twice that for a whole translation.
pub fn Evidence.points(self) -> Int {
  claim 1 <= result <= 200
  claim if @is_whole {
    result % 2 == 0 and is_rarity(result / 2, @uses)
  } else {
    is_rarity(result, @uses)
  }

  rarity = max((10_000 / @uses).isqrt(), 1)
  if @is_whole { 2 * rarity } else { rarity }
}

pub proof fn rarer_terms_never_count_for_less(rare: Evidence, common: Evidence) {
  require rare.uses <= common.uses, rare.is_whole or not common.is_whole
  claim rare.points() >= common.points()
}

// A term in the link between two senses.
pub spec data Shared { a: Sense, b: Sense, link: Link, language: Language, item: Evidence }

spec fn Shared.is_in(self, senses: [Frozen<Sense>]) -> Bool {
  @link.joins(@a, @b, senses) and @link.evidence(@language).has(@item)
}

spec fn Shared.is_whole(self) -> Bool {
  @a.gloss(@language).translations.has(@item.term)
    and @b.gloss(@language).translations.has(@item.term)
}

// This counts the senses themselves, and doesn't trust the numbers in the evidence.
pub proof fn terms_that_fewer_senses_have_never_count_for_less(
  senses: [Frozen<Sense>],
  rare: Shared,
  common: Shared,
) {
  require rare.is_in(senses), common.is_in(senses)
  require uses(senses, rare.language, rare.item.term)
    <= uses(senses, common.language, common.item.term)
  require rare.is_whole() or not common.is_whole()
  claim rare.item.points() >= common.item.points()

  rarer_terms_never_count_for_less(rare.item, common.item)
}

pub proof fn two_languages_beat_one(both: Link, one: Link) {
  require not both.spanish.is_empty() and not both.english.is_empty()
  require one.spanish.is_empty() or one.english.is_empty()
  require both.spanish + both.english == one.spanish + one.english
  claim both.strength() > one.strength()

  sum_join(both.spanish, both.english, item => item.points())
}
