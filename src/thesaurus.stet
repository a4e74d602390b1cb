// The dictionary, arranged by meaning. It never changes, so a decision gives a new one.
//
// promises.stet proves what an editor can rely on about its gaps and decisions.
part promises

import ./basis { Basis }
import ./decision { Decision, Outcome, Ruling, Verdict }
import ./link { Neighbor }
import ./meaning {
  Meaning, are_places_in, divide, in_order, meanings_of, places_in, records_meaning,
}
import ./regions { Filter, Region }
import ./regrouping { Regrouping }
import ./search { Match, SearchIndex }
import ./sense { Pair, Sense, Word }
import ./spelling_index { SpellingIndex }
import ./term_index { TermIndex }

// A meaning that a search found, and the best match in it. An empty search has no match to show.
pub data Hit { meaning: Size, best: Match? = none }

// `meanings` are in order of their Spanish names, and `meaning_of` gives each sense's place there.
// `decisions` are oldest first, each with its outcome at the same place, and `grouped` are the
// meanings before any of them. What's Frozen is shared with the thesaurus that a decision gives.
pub type Thesaurus {
  pub readonly senses: Frozen<List<Frozen<Sense>>>,
  pub readonly meanings: Frozen<List<Meaning>>,
  pub readonly meaning_of: List<Size>,
  pub readonly regions: List<Region>,
  pub readonly decisions: List<Decision> = [],
  pub readonly outcomes: List<Outcome> = [],
  grouped: Frozen<List<Meaning>>,
  rulings: ProofOnly<List<Ruling>>,
  barred: ProofOnly<Map<Size, Set<Size>>>,
  meanings_by_region: Map<Text, Int>,
  index: Frozen<TermIndex>,
  search_index: Frozen<SearchIndex>,
  spellings: Frozen<SpellingIndex>,
}
  claim @index.senses == @senses.value and @spellings.senses == @senses.value
  claim @basis().is_sound() and are_outcomes_of(@outcomes, @decisions, @rulings, @senses)
  claim divide(@meanings, @senses) and every meaning in @meanings { @basis().allows(meaning) }
  claim are_places_in(@meaning_of, @meanings) and @meaning_of.size == @senses.size
  claim regions.are_regions_of(@regions, @senses)
  claim are_counts_of(@meanings_by_region, @meanings)

pub spec fn Thesaurus.basis(self) -> Basis {
  Basis { senses: @senses, grouped: @grouped, rulings: @rulings, barred: @barred }
}

// The rulings are those in force, and each is about the senses that its decision cites.
spec fn are_outcomes_of(
  outcomes: [Outcome],
  decisions: [Decision],
  rulings: [Ruling],
  senses: [Frozen<Sense>],
) -> Bool {
  outcomes.size == decisions.size
    and (every ruling: Ruling { rulings.has(ruling) == outcomes.has(:in_force(ruling)) })
    and every at, outcome in outcomes {
      if outcome is :in_force(ruling) { ruling.is_for(decisions[at], senses) }
    }
}

pub fn Thesaurus.new(take senses: List<Frozen<Sense>>) -> Thesaurus {
  claim result.senses.value == senses and result.decisions.is_empty()

  index = Frozen.of(TermIndex.new(senses))
  meanings = Frozen.of(in_order(meanings_of(senses)))
  meaning_of = places_in(meanings, senses)
  spellings = Frozen.of(SpellingIndex.new(senses))
  meanings_by_region = count_by_region(meanings)
  search_index = Frozen.of(SearchIndex.new(senses))
  Thesaurus {
    regions: regions.all_in(senses),
    senses: Frozen.of(senses),
    grouped: meanings,
    rulings: proof_only([]),
    barred: proof_only(Map()),
    meanings,
    meaning_of,
    meanings_by_region,
    index,
    search_index,
    spellings,
  }
}

// Returns the thesaurus that these decisions give, in place of any that it has.
pub fn Thesaurus.with_decisions(self, take decisions: List<Decision>) -> Thesaurus {
  claim result.senses == @senses and result.decisions == decisions

  var regrouping = Regrouping.new(@grouped, @senses, @spellings), outcomes = List<Outcome>()
  for at, each in decisions {
    invariant regrouping.senses == @senses.value and identical(regrouping.grouped, @grouped.value)
    invariant are_outcomes_of(outcomes, decisions[..at], regrouping.in_force, @senses)

    outcomes.push(regrouping.apply(each))
  }

  meanings = in_order(regrouping.finish())
  Thesaurus {
    ..self,
    meaning_of: places_in(meanings, @senses),
    meanings_by_region: count_by_region(meanings),
    meanings: Frozen.of(meanings),
    decisions,
    outcomes,
    rulings: proof_only(regrouping.in_force),
    barred: proof_only(regrouping.barred),
  }
}

spec fn are_counts_of(counts: Map<Text, Int>, meanings: [Meaning]) -> Bool {
  every key: Text {
    (counts.get(key) else 0) == meanings.count(meaning => meaning.coverage.keys.has(key))
  }
}

fn count_by_region(meanings: [Meaning]) -> Map<Text, Int> {
  claim are_counts_of(result, meanings)

  var counts = Map<Text, Int>()
  for at, meaning in meanings {
    invariant are_counts_of(counts, meanings[..at])

    spec before = counts
    for key in meaning.coverage.keys {
      invariant every each: Text {
        (counts.get(each) else 0)
          == (before.get(each) else 0)
            + Int(meaning.coverage.keys.has(each) and not _rest.has(each))
      }

      counts.increment(key)
    }
  }

  counts
}

// Some sense from the region fills the meaning's gap. This goes by the senses, and not by a
// coverage.
pub spec fn Thesaurus.is_recorded(self, meaning: Meaning, region: Region) -> Bool {
  @basis().is_recorded(meaning, region.key)
}

pub spec fn Thesaurus.passes(self, meaning: Meaning, filter: Filter) -> Bool {
  match filter {
    :all => true
    :missing_for(region) => not @is_recorded(meaning, region)
    :recorded_for(region) => @is_recorded(meaning, region)
  }
}

proof fn filters_go_by_the_senses(book: Thesaurus, filter: Filter) {
  claim every meaning in book.meanings {
    filter.admits(meaning.coverage) == book.passes(meaning, filter)
  }
}

// Returns the regions that the meaning at this place isn't yet recorded for.
pub fn Thesaurus.gaps(self, at: Size) -> List<Region> {
  require at < @meanings.size
  claim result == @regions.filter(region => not @is_recorded(@meanings[at], region))

  @regions.filter(region => not @meanings[at].coverage.has(region))
}

pub spec fn Thesaurus.has_ruling_on(self, id: Size, other: Size) -> Bool {
  any outcome in @outcomes {
    outcome is :in_force(ruling) and ruling.partner_of(id) == other
  }
}

// Returns the senses that this one has a decision in force with, each with the verdict.
pub fn Thesaurus.verdicts_on(self, id: Size) -> Map<Size, Verdict> {
  claim every other: Size { result.has(other) == @has_ruling_on(id, other) }
  claim every other, verdict in result {
    other < @senses.size and (verdict is :same) == (@meaning_of[id] == @meaning_of[other])
  }

  var verdicts = Map<Size, Verdict>()
  for outcome in @outcomes {
    if outcome is :in_force(ruling) and ruling.partner_of(id) is some(other) {
      proof a_ruling_holds(self, ruling)
      verdicts[other] = ruling.verdict
    }
  }

  verdicts
}

pub fn Thesaurus.neighbors(self, id: Size) -> List<Neighbor> {
  claim link.are_neighbors(result, @senses, id)

  link.neighbors(@senses, @index, id)
}

// Returns a sense with the same spelling from each other meaning, in the same region if possible.
// They start at the next meaning and wrap around, so that taking the first each time visits all.
pub fn Thesaurus.other_meanings(self, id: Size) -> List<Size> {
  word = @senses[id].word
  home = @meaning_of[id]
  var others = @spellings.senses_with(word.spelling).filter(other => @meaning_of[other] != home)
  others.sort_by(
    other => (
      @meaning_of[other] < home,
      @meaning_of[other],
      @senses[other].word.region != word.region,
    )
  )
  others.dedup_by(other => @meaning_of[other])
  others
}

spec fn Thesaurus.has_word(self, at: Size, spelling: Text, region: Text) -> Bool {
  any id in @meanings[at].ids {
    @senses[id].word.spelling == spelling and @senses[id].word.region == region
  }
}

// Returns the regions to name when a word "also means" the meaning at this place. There are none if
// its own region has that meaning for it. Otherwise they're those that do, in the filters' order.
pub fn Thesaurus.regions_to_name(self, word: Word, at: Size) -> List<Region> {
  require at < @meanings.size
  claim if @has_word(at, word.spelling, word.region) {
    result.is_empty()
  } else {
    every key: Text {
      @has_word(at, word.spelling, key) == any region in result { region.key == key }
    }
  }

  claim every region in result { @regions.has(region) or region == regions.no_region }

  alike = @meanings[at].ids.filter(id => @senses[id].word.spelling == word.spelling)
  keys = Set.of(alike.map(id => @senses[id].word.region))
  if keys.has(word.region) { return [] }
  (@regions + [regions.no_region]).filter(region => keys.has(region.key))
}

// No meaning comes twice, and the sense that was found is one of its own.
pub spec fn Thesaurus.are_hits(self, hits: [Hit]) -> Bool {
  (every hit in hits {
    hit.meaning < @meanings.size
      and if hit.best is some(best) { @meanings[hit.meaning].ids.has(best.id) }
  })
    and every i in 0..hits.size {
      every j in 0..i { hits[i].meaning != hits[j].meaning }
    }
}

spec fn Thesaurus.is_found(self, at: Size, query: Str) -> Bool {
  query.is_blank() or any found in @search_index.find(query) { @meanings[at].ids.has(found.id) }
}

// Returns each meaning that the query finds and the filter admits, the best fit first. An empty
// query finds them all.
pub fn Thesaurus.find(self, query: Str, filter: Filter = :all) -> List<Hit> {
  claim @are_hits(result)
  claim every at, meaning in @meanings {
    (any hit in result { hit.meaning == at }) == (@is_found(at, query) and @passes(meaning, filter))
  }

  // So the list is as long as `count` says.
  claim if query.is_blank() {
    result.size == @meanings.count(meaning => @passes(meaning, filter))
  }

  proof filters_go_by_the_senses(self, filter)
  var hits = @matching(query).filter(hit => filter.admits(@meanings[hit.meaning].coverage))

  // A gap is likeliest to be worth filling if many other regions have a word for it.
  if query.is_blank() and filter is :missing_for(_) {
    hits.sort_by_int(hit => -@meanings[hit.meaning].coverage.region_count())
  }

  hits
}

fn Thesaurus.matching(self, query: Str) -> List<Hit> {
  claim @are_hits(result)
  claim every at in 0..@meanings.size {
    @is_found(at, query) == any hit in result { hit.meaning == at }
  }

  claim if query.is_blank() {
    result.size == @meanings.size and every at, hit in result { hit.meaning == at }
  }

  if query.is_blank() {
    return List.filled_by(@meanings.size, meaning => Hit { meaning })
  }

  var hits = List<Hit>(), seen = Set<Size>()
  matches = @search_index.find(query)
  for at, best in matches {
    invariant @are_hits(hits)
    invariant every each: Size {
      seen.has(each) == any hit in hits { hit.meaning == each }
    }

    invariant every each in 0..@meanings.size {
      seen.has(each) == any done in matches[..at] { @meanings[each].ids.has(done.id) }
    }

    meaning = @meaning_of[best.id]
    if seen.add(meaning) { hits.push(Hit { meaning, best }) }
  }

  hits
}

pub fn Thesaurus.filters(self) -> List<Filter> {
  var filters: List<Filter> = [:all]
  for region in @regions { filters.push(:missing_for(region)) }
  for region in @regions { filters.push(:recorded_for(region)) }
  filters
}

// Returns the number of meanings that one of `filters` admits.
pub fn Thesaurus.count(self, filter: Filter) -> Int {
  claim result == @meanings.count(meaning => @passes(meaning, filter))

  proof filters_go_by_the_senses(self, filter)
  match filter {
    :all => @meanings.size
    :missing_for(region) => @meanings.size - @count_recorded(region)
    :recorded_for(region) => @count_recorded(region)
  }
}

fn Thesaurus.count_recorded(self, region: Region) -> Int {
  @meanings_by_region.get(region.key) else panic("a region has a sense")
}
