// The dictionary's regions, and the filters that choose meanings by region.
import ./coverage { Coverage }
import ./sense { Sense, no_region_name }

// `key` is as in a sense's Word, and `name` is the first spelling of it in the dictionary.
pub data Region { key: Text, name: Text }

// This has the key of the senses that have none. It's never among the dictionary's regions.
pub const no_region = Region { key: "", name: no_region_name }

pub type Filter = all | missing_for(Region) | recorded_for(Region)

pub fn Filter.admits(self, coverage: Coverage) -> Bool {
  match self {
    :all => true
    :missing_for(region) => not coverage.has(region)
    :recorded_for(region) => coverage.has(region)
  }
}

// These are all the regions that the senses have, each once, and spelled as some sense spells it.
pub spec fn are_regions_of(regions: [Region], senses: [Frozen<Sense>]) -> Bool {
  (every each in senses {
    each.region.is_empty() or any region in regions { region.key == each.word.region }
  })
    and (every region in regions { is_spelled_in(region.key, region.name, senses) })
    and every i in 0..regions.size {
      every j in 0..i { regions[i].key != regions[j].key }
    }
}

spec fn is_spelled_in(key: Text, name: Text, senses: [Frozen<Sense>]) -> Bool {
  not key.is_empty() and any each in senses { each.word.region == key and each.region == name }
}

// Returns the dictionary's regions in alphabetical order.
pub fn all_in(senses: [Frozen<Sense>]) -> List<Region> {
  claim are_regions_of(result, senses)

  var names = Map<Text, Text>()
  for at, each in senses {
    invariant every done in senses[..at] { done.region.is_empty() or names.has(done.word.region) }
    invariant every key, name in names { is_spelled_in(key, name, senses) }

    if not each.region.is_empty() { _ = names.get_or_insert(each.word.region, each.region) }
  }

  names.map((key, name) => Region { key, name }).sorted_by(region => region.key[..])
}
