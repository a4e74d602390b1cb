// The dictionary, arranged by meaning. It's built once, and never changes.
import text_search
import ./cluster { Cluster }
import ./link { Neighbor }
import ./regions { Coverage, Filter, Region }
import ./search { Match, SearchIndex }
import ./sense { Pair, Sense }
import ./term_index { TermIndex }

// A cluster as the editor sees it. `ids` are its senses, in the dictionary's order.
pub data Meaning { name: Pair, ids: List<Size>, coverage: Coverage }

// A meaning that a search found, and the best match in it. An empty search has no match to show.
pub data Hit { meaning: Size, best: Match? = none }

// `meanings` are in order of their Spanish names, and `meaning_of` gives each sense's place there.
pub type Thesaurus {
  pub readonly senses: List<Frozen<Sense>>,
  pub readonly meanings: List<Meaning>,
  pub readonly meaning_of: List<Size>,
  pub readonly regions: List<Region>,
  meanings_by_region: Map<Text, Int>,
  index: TermIndex,
  search_index: SearchIndex,
  by_spelling: Map<Text, List<Size>>,
}
  claim @index.senses == @senses
  // No meaning is named by a pair of translations that nobody recorded together.
  claim every meaning in @meanings {
    meaning.name.spanish.is_empty()
      or meaning.name.english.is_empty()
      or any each in @senses { each.lists_first(meaning.name) }
  }

pub fn Thesaurus.new(take senses: List<Frozen<Sense>>) -> Thesaurus {
  index = TermIndex.new(senses)
  meanings = in_order(meanings_of(senses))

  var meaning_of = List.filled(senses.size, Size(0))
  for at, meaning in meanings {
    for id in meaning.ids { meaning_of[id] = at }
  }

  var by_spelling = Map<Text, List<Size>>()
  for id, each in senses { by_spelling.get_or_insert(each.word.spelling, []).push(id) }

  var meanings_by_region = Map<Text, Int>()
  for meaning in meanings {
    for key in meaning.coverage.keys { meanings_by_region.increment(key) }
  }

  search_index = SearchIndex.new(senses)
  Thesaurus {
    regions: regions.all_in(senses),
    senses,
    meanings,
    meaning_of,
    meanings_by_region,
    index,
    search_index,
    by_spelling,
  }
}

pub fn Thesaurus.neighbors(self, id: Size) -> List<Neighbor> {
  claim link.are_neighbors(result, @senses, id)

  link.neighbors(@senses, @index, id)
}

// Returns a sense with the same spelling from each other meaning, in the same region if possible.
// They start at the next meaning and wrap around, so that taking the first each time visits all.
pub fn Thesaurus.other_meanings(self, id: Size) -> List<Size> {
  word = @senses[id].word
  home = @meaning_of[id]
  alike = @by_spelling.get(word.spelling) else panic("every spelling is indexed")
  var others = alike.filter(other => @meaning_of[other] != home)
  others.sort_by(
    other => (
      @meaning_of[other] < home,
      @meaning_of[other],
      @senses[other].word.region != word.region,
    )
  )
  others.dedup_by(other => @meaning_of[other])
  others
}

// Returns each meaning that the query finds and the filter admits, the best fit first. An empty
// query finds them all.
pub fn Thesaurus.find(self, query: Str, filter: Filter = :all) -> List<Hit> {
  var hits = @matching(query).filter(hit => filter.admits(@meanings[hit.meaning].coverage))

  // A gap is likeliest to be worth filling if many other regions have a word for it.
  if query.is_blank() and filter is :missing_for(_) {
    hits.sort_by_int(hit => -@meanings[hit.meaning].coverage.region_count())
  }

  hits
}

fn Thesaurus.matching(self, query: Str) -> List<Hit> {
  if query.is_blank() {
    return List.filled_by(@meanings.size, meaning => Hit { meaning })
  }

  var hits = List<Hit>(), seen = Set<Size>()
  for best in @search_index.find(query) {
    meaning = @meaning_of[best.id]
    if seen.add(meaning) { hits.push(Hit { meaning, best }) }
  }

  hits
}

pub fn Thesaurus.filters(self) -> List<Filter> {
  var filters: List<Filter> = [:all]
  for region in @regions { filters.push(:missing_for(region)) }
  for region in @regions { filters.push(:recorded_for(region)) }
  filters
}

// Returns the number of meanings that one of `filters` admits.
pub fn Thesaurus.count(self, filter: Filter) -> Int {
  match filter {
    :all => @meanings.size
    :missing_for(region) => @meanings.size - @count(:recorded_for(region))
    :recorded_for(region) => @meanings_by_region.get(region.key) else panic("a region has a sense")
  }
}

fn meanings_of(senses: [Frozen<Sense>]) -> List<Meaning> {
  listed_first = sense.pairs_listed_first(senses)
  groups = cluster.group(senses, listed_first)
  coverages = regions.coverages(groups, senses)
  List.filled_by(groups.size, at => Meaning {
    name: name_of(groups[at], listed_first),
    ids: groups[at].ids(),
    coverage: coverages[at],
  })
}

fn name_of(group: Cluster, listed_first: Set<Pair>) -> Pair {
  proved require group.is_trusted(listed_first)
  claim never panics

  if not group.pairs.is_empty() {
    return group.pairs.first_where(pair => listed_first.has(pair))
      else panic("a cluster keeps the pair that joined it, or else its twins' first pair")
  }

  // Only senses that lack a language have no pair, and then they all have the same translations.
  member = group.members[0].sense
  Pair {
    spanish: member.spanish.translations.first() else "",
    english: member.english.translations.first() else "",
  }
}

// Meanings with no Spanish name go last.
fn in_order(meanings: [Meaning]) -> List<Meaning> {
  keys = meanings.map(meaning => text_search.fold("{meaning.name.spanish}\n{meaning.name.english}"))
  List
    .filled_by(meanings.size, at => at)
    .sorted_by(at => (meanings[at].name.spanish.is_empty(), keys[at][..]))
    .map(at => meanings[at])
}
