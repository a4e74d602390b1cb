// The dictionary, arranged by meaning. It never changes, so a decision gives a new one.
//
// This file builds it, and gives a meaning's gaps and a sense's links. The other parts filter it,
// search it, find what a word also means, and prove our main promises about gaps and decisions.
part filtering, finding, also_means, promises

import ./basis { Basis }
import ./decision { Decision, Outcome, Ruling, Verdict }
import ./link { Neighbor }
import ./meaning {
  Meaning, are_places_in, divide, in_order, meanings_of, places_in, records_meaning,
}
import ./regions { Filter, Region }
import ./regrouping { Regrouping }
import ./search { Match, SearchIndex }
import ./sense { Pair, Sense, Word }
import ./spelling_index { SpellingIndex }
import ./term_index { TermIndex }

// `meanings` are in order of their Spanish names, and `meaning_of` gives each sense's place there.
// `decisions` are oldest first, each with its outcome at the same place, and `grouped` are the
// meanings before any of them. What's Frozen is shared with the thesaurus that a decision gives.
pub type Thesaurus {
  pub readonly senses: Frozen<List<Frozen<Sense>>>,
  pub readonly meanings: Frozen<List<Meaning>>,
  pub readonly meaning_of: List<Size>,
  pub readonly regions: List<Region>,
  pub readonly decisions: List<Decision> = [],
  pub readonly outcomes: List<Outcome> = [],
  grouped: Frozen<List<Meaning>>,
  rulings: ProofOnly<List<Ruling>>,
  barred: ProofOnly<Map<Size, Set<Size>>>,
  meanings_by_region: Map<Text, Int>,
  index: Frozen<TermIndex>,
  search_index: Frozen<SearchIndex>,
  spellings: Frozen<SpellingIndex>,
}
  claim @index.senses == @senses.value and @spellings.senses == @senses.value
  claim @basis().is_sound() and are_outcomes_of(@outcomes, @decisions, @rulings, @senses)
  claim divide(@meanings, @senses) and every meaning in @meanings { @basis().allows(meaning) }
  claim are_places_in(@meaning_of, @meanings) and @meaning_of.size == @senses.size
  claim regions.are_regions_of(@regions, @senses)
  claim are_counts_of(@meanings_by_region, @meanings)

pub spec fn Thesaurus.basis(self) -> Basis {
  Basis { senses: @senses, grouped: @grouped, rulings: @rulings, barred: @barred }
}

// The rulings are those in force, and each is about the senses that its decision cites.
spec fn are_outcomes_of(
  outcomes: [Outcome],
  decisions: [Decision],
  rulings: [Ruling],
  senses: [Frozen<Sense>],
) -> Bool {
  outcomes.size == decisions.size
    and (every ruling: Ruling { rulings.has(ruling) == outcomes.has(:in_force(ruling)) })
    and every at, outcome in outcomes {
      if outcome is :in_force(ruling) { ruling.is_for(decisions[at], senses) }
    }
}

pub fn Thesaurus.new(take senses: List<Frozen<Sense>>) -> Thesaurus {
  claim result.senses.value == senses and result.decisions.is_empty()

  index = Frozen.of(TermIndex.new(senses))
  meanings = Frozen.of(in_order(meanings_of(senses)))
  meaning_of = places_in(meanings, senses)
  spellings = Frozen.of(SpellingIndex.new(senses))
  meanings_by_region = count_by_region(meanings)
  search_index = Frozen.of(SearchIndex.new(senses))
  Thesaurus {
    regions: regions.all_in(senses),
    senses: Frozen.of(senses),
    grouped: meanings,
    rulings: proof_only([]),
    barred: proof_only(Map()),
    meanings,
    meaning_of,
    meanings_by_region,
    index,
    search_index,
    spellings,
  }
}

// Returns the thesaurus that these decisions give, in place of any that it has.
pub fn Thesaurus.with_decisions(self, take decisions: List<Decision>) -> Thesaurus {
  claim result.senses == @senses and result.decisions == decisions

  var regrouping = Regrouping.new(@grouped, @senses, @spellings), outcomes = List<Outcome>()
  for at, each in decisions {
    invariant regrouping.senses == @senses.value and identical(regrouping.grouped, @grouped.value)
    invariant are_outcomes_of(outcomes, decisions[..at], regrouping.in_force, @senses)

    outcomes.push(regrouping.apply(each))
  }

  meanings = in_order(regrouping.finish())
  Thesaurus {
    ..self,
    meaning_of: places_in(meanings, @senses),
    meanings_by_region: count_by_region(meanings),
    meanings: Frozen.of(meanings),
    decisions,
    outcomes,
    rulings: proof_only(regrouping.in_force),
    barred: proof_only(regrouping.barred),
  }
}

// Some sense from the region fills the meaning's gap. This goes by the senses, and not by a
// coverage.
pub spec fn Thesaurus.is_recorded(self, meaning: Meaning, region: Region) -> Bool {
  @basis().is_recorded(meaning, region.key)
}

// Returns the regions that the meaning at this place isn't yet recorded for.
pub fn Thesaurus.gaps(self, at: Size) -> List<Region> {
  require at < @meanings.size
  claim result == @regions.filter(region => not @is_recorded(@meanings[at], region))

  @regions.filter(region => not @meanings[at].coverage.has(region))
}

pub spec fn Thesaurus.has_ruling_on(self, id: Size, other: Size) -> Bool {
  any outcome in @outcomes {
    outcome is :in_force(ruling) and ruling.partner_of(id) == other
  }
}

// Returns the senses that this one has a decision in force with, each with the verdict.
pub fn Thesaurus.verdicts_on(self, id: Size) -> Map<Size, Verdict> {
  claim every other: Size { result.has(other) == @has_ruling_on(id, other) }
  claim every other, verdict in result {
    other < @senses.size and (verdict is :same) == (@meaning_of[id] == @meaning_of[other])
  }

  var verdicts = Map<Size, Verdict>()
  for outcome in @outcomes {
    if outcome is :in_force(ruling) and ruling.partner_of(id) is some(other) {
      proof a_ruling_holds(self, ruling)
      verdicts[other] = ruling.verdict
    }
  }

  verdicts
}

pub fn Thesaurus.neighbors(self, id: Size) -> List<Neighbor> {
  claim link.are_neighbors(result, @senses, id)

  link.neighbors(@senses, @index, id)
}
