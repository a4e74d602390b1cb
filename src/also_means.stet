// Finds the other meanings that a word's spelling has, and the regions to name with each.
part of thesaurus

// Returns a sense with the same spelling from each other meaning, in the same region if possible.
// They start at the next meaning and wrap around, so that taking the first each time visits all.
pub fn Thesaurus.other_meanings(self, id: Size) -> List<Size> {
  word = @senses[id].word
  home = @meaning_of[id]
  var others = @spellings.senses_with(word.spelling).filter(other => @meaning_of[other] != home)
  others.sort_by(
    other => (
      @meaning_of[other] < home,
      @meaning_of[other],
      @senses[other].word.region != word.region,
    )
  )
  others.dedup_by(other => @meaning_of[other])
  others
}

spec fn Thesaurus.has_word(self, at: Size, spelling: Text, region: Text) -> Bool {
  any id in @meanings[at].ids {
    @senses[id].word.spelling == spelling and @senses[id].word.region == region
  }
}

// Returns the regions to name when a word "also means" the meaning at this place. There are none if
// its own region has that meaning for it. Otherwise they're those that do, in the filters' order.
pub fn Thesaurus.regions_to_name(self, word: Word, at: Size) -> List<Region> {
  require at < @meanings.size
  claim if @has_word(at, word.spelling, word.region) {
    result.is_empty()
  } else {
    every key: Text {
      @has_word(at, word.spelling, key) == any region in result { region.key == key }
    }
  }

  claim every region in result { @regions.has(region) or region == regions.no_region }

  alike = @meanings[at].ids.filter(id => @senses[id].word.spelling == word.spelling)
  keys = Set.of(alike.map(id => @senses[id].word.region))
  if keys.has(word.region) { return [] }
  (@regions + [regions.no_region]).filter(region => keys.has(region.key))
}
