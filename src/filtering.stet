// The filters that a thesaurus offers, and how many meanings each admits.
part of thesaurus

pub spec fn Thesaurus.passes(self, meaning: Meaning, filter: Filter) -> Bool {
  match filter {
    :all => true
    :missing_for(region) => not @is_recorded(meaning, region)
    :recorded_for(region) => @is_recorded(meaning, region)
  }
}

proof fn filters_go_by_the_senses(book: Thesaurus, filter: Filter) {
  claim every meaning in book.meanings {
    filter.admits(meaning.coverage) == book.passes(meaning, filter)
  }
}

pub fn Thesaurus.filters(self) -> List<Filter> {
  var filters: List<Filter> = [:all]
  for region in @regions { filters.push(:missing_for(region)) }
  for region in @regions { filters.push(:recorded_for(region)) }
  filters
}

// Returns the number of meanings that one of `filters` admits.
pub fn Thesaurus.count(self, filter: Filter) -> Int {
  claim result == @meanings.count(meaning => @passes(meaning, filter))

  proof filters_go_by_the_senses(self, filter)
  match filter {
    :all => @meanings.size
    :missing_for(region) => @meanings.size - @count_recorded(region)
    :recorded_for(region) => @count_recorded(region)
  }
}

fn Thesaurus.count_recorded(self, region: Region) -> Int {
  @meanings_by_region.get(region.key) else panic("a region has a sense")
}

spec fn are_counts_of(counts: Map<Text, Int>, meanings: [Meaning]) -> Bool {
  every key: Text {
    (counts.get(key) else 0) == meanings.count(meaning => meaning.coverage.keys.has(key))
  }
}

fn count_by_region(meanings: [Meaning]) -> Map<Text, Int> {
  claim are_counts_of(result, meanings)

  var counts = Map<Text, Int>()
  for at, meaning in meanings {
    invariant are_counts_of(counts, meanings[..at])

    spec before = counts
    for key in meaning.coverage.keys {
      invariant every each: Text {
        (counts.get(each) else 0)
          == (before.get(each) else 0)
            + Int(meaning.coverage.keys.has(each) and not _rest.has(each))
      }

      counts.increment(key)
    }
  }

  counts
}
