// Lists the meanings that a search finds and a filter admits.
part of thesaurus

// A meaning that a search found, and the best match in it. An empty search has no match to show.
pub data Hit { meaning: Size, best: Match? = none }

// No meaning comes twice, and the sense that was found is one of its own.
pub spec fn Thesaurus.are_hits(self, hits: [Hit]) -> Bool {
  (every hit in hits {
    hit.meaning < @meanings.size
      and if hit.best is some(best) { @meanings[hit.meaning].ids.has(best.id) }
  })
    and every i in 0..hits.size {
      every j in 0..i { hits[i].meaning != hits[j].meaning }
    }
}

spec fn Thesaurus.is_found(self, at: Size, query: Str) -> Bool {
  query.is_blank() or any found in @search_index.find(query) { @meanings[at].ids.has(found.id) }
}

// Returns each meaning that the query finds and the filter admits, the best fit first. An empty
// query finds them all.
pub fn Thesaurus.find(self, query: Str, filter: Filter = :all) -> List<Hit> {
  claim @are_hits(result)
  claim every at, meaning in @meanings {
    (any hit in result { hit.meaning == at }) == (@is_found(at, query) and @passes(meaning, filter))
  }

  // So the list is as long as `count` says.
  claim if query.is_blank() {
    result.size == @meanings.count(meaning => @passes(meaning, filter))
  }

  proof filters_go_by_the_senses(self, filter)
  var hits = @matching(query).filter(hit => filter.admits(@meanings[hit.meaning].coverage))

  // A gap is likeliest to be worth filling if many other regions have a word for it.
  if query.is_blank() and filter is :missing_for(_) {
    hits.sort_by_int(hit => -@meanings[hit.meaning].coverage.region_count())
  }

  hits
}

fn Thesaurus.matching(self, query: Str) -> List<Hit> {
  claim @are_hits(result)
  claim every at in 0..@meanings.size {
    @is_found(at, query) == any hit in result { hit.meaning == at }
  }

  claim if query.is_blank() {
    result.size == @meanings.size and every at, hit in result { hit.meaning == at }
  }

  if query.is_blank() {
    return List.filled_by(@meanings.size, meaning => Hit { meaning })
  }

  var hits = List<Hit>(), seen = Set<Size>()
  matches = @search_index.find(query)
  for at, best in matches {
    invariant @are_hits(hits)
    invariant every each: Size {
      seen.has(each) == any hit in hits { hit.meaning == each }
    }

    invariant every each in 0..@meanings.size {
      seen.has(each) == any done in matches[..at] { @meanings[each].ids.has(done.id) }
    }

    meaning = @meaning_of[best.id]
    if seen.add(meaning) { hits.push(Hit { meaning, best }) }
  }

  hits
}
