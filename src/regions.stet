// Works out which regions have a word for a meaning, and filters meanings by that.
import ./cluster { Cluster }
import ./sense { Sense }
import ./term_index { TermIndex }

// `key` is as in a sense's Word, and `name` is the first spelling of it in the dictionary.
pub data Region { key: Text, name: Text }

pub type Filter = all | missing_for(Region) | recorded_for(Region)

// The keys of the regions where a meaning is recorded.
pub type Coverage { pub readonly keys: Set<Text> }

// Returns the dictionary's regions in alphabetical order.
pub fn all_in(senses: [Frozen<Sense>]) -> List<Region> {
  var names = Map<Text, Text>()
  for each in senses {
    if not each.region.is_empty() { _ = names.get_or_insert(each.word.region, each.region) }
  }

  names.map((key, name) => Region { key, name }).sorted_by(region => region.key[..])
}

// A sense outside the cluster counts too if it has one of the cluster's pairs, as a row that lumps
// two meanings together does. Otherwise an editor would be sent to collect a word that's on file.
pub fn Coverage.of(group: Cluster, senses: [Frozen<Sense>], index: TermIndex) -> Coverage {
  claim every member in group.members { result.keys.has(member.sense.word.region) }

  var keys = Set<Text>()
  for pair in group.pairs {
    in_spanish = index.senses_with(:spanish, pair.spanish)
    in_english = index.senses_with(:english, pair.english)
    for id in if in_spanish.size < in_english.size { in_spanish } else { in_english } {
      if senses[id].has_pair(pair) { keys.add(senses[id].word.region) }
    }
  }

  for member in group.members { keys.add(member.sense.word.region) }
  Coverage { keys }
}

pub fn Coverage.has(self, region: Region) -> Bool { @keys.has(region.key) }

pub fn Coverage.region_count(self) -> Int { @keys.count(key => not key.is_empty()) }

pub fn Filter.admits(self, coverage: Coverage) -> Bool {
  match self {
    :all => true
    :missing_for(region) => not coverage.has(region)
    :recorded_for(region) => coverage.has(region)
  }
}

pub proof fn a_recorded_meaning_is_never_missing(
  group: Cluster,
  senses: [Frozen<Sense>],
  index: TermIndex,
  region: Region,
) {
  require any member in group.members { member.sense.word.region == region.key }
  claim if Coverage.of(group, senses, index) returns coverage {
    not Filter.missing_for(region).admits(coverage) and Filter.recorded_for(region).admits(coverage)
  }
}
