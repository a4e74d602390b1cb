// The meanings that the editor sees, and how they're first made from a dictionary's clusters.
import text_search
import ./cluster { Cluster }
import ./coverage { Coverage, is_recorded_in, records_cluster }
import ./sense { Pair, Sense }

// Senses that the editor sees as meaning one thing. Each starts as a cluster, but decisions may
// join or split it, so it needn't stay one. `ids` are its senses, in the dictionary's order.
//
// `sources` is none unless a decision is about one of its senses. Its gaps are then filled by its
// own senses, and by what filled those of the meanings that were at these places before any
// decision, apart from the senses that a "different" has barred.
pub data Meaning { name: Pair, ids: List<Size>, coverage: Coverage, sources: List<Size>? = none }

// What a meaning has to be, said of the dictionary alone.
pub spec fn Meaning.is_of(self, senses: [Frozen<Sense>]) -> Bool {
  @sources is none
    and @has_senses_of(senses)
    and @is_named_fairly(senses)
    and @has_exact_regions(senses)
}

// It has some of the dictionary's senses, in order, and no two are meanings of one word.
pub spec fn Meaning.has_senses_of(self, senses: [Frozen<Sense>]) -> Bool {
  not @ids.is_empty() and (every id in @ids { id < senses.size }) and every i in 0..@ids.size {
    every j in 0..i {
      @ids[j] < @ids[i] and senses[@ids[j]].word != senses[@ids[i]].word
    }
  }
}

// Its senses all have its name, which some sense lists first. Or they lack a language, and read
// alike.
pub spec fn Meaning.is_named_fairly(self, senses: [Frozen<Sense>]) -> Bool {
  first = senses[@ids[0]]
  if first.lacks_a_language() {
    @name.spanish == (first.spanish.translations.first() else "")
      and @name.english == (first.english.translations.first() else "")
      and every id in @ids { senses[id].wording() == first.wording() }
  } else {
    (any each in senses { each.lists_first(@name) })
      and every id in @ids { senses[id].has_main_pair(@name) }
  }
}

pub spec fn Meaning.has_exact_regions(self, senses: [Frozen<Sense>]) -> Bool {
  every key: Text {
    @coverage.keys.has(key) == any each in senses {
      each.word.region == key and records_meaning(each, @ids, @name, senses)
    }
  }
}

// Says whether `witness` records the meaning that has this name and the senses with these ids. This
// goes by the dictionary alone, and is proved below to agree with `records_cluster`.
pub spec fn records_meaning(
  witness: Sense,
  ids: [Size],
  name: Pair,
  senses: [Frozen<Sense>],
) -> Bool {
  if ids.is_empty() or ids.any(id => id >= senses.size) { return false }
  first = senses[ids[0]]
  match (first.spanish.translations.first(), first.english.translations.first()) {
    (some(_), some(_)) => (any pair: Pair {
      witness.has_pair(pair) and every id in ids { senses[id].has_main_pair(pair) }
    })
      or (witness.has_half_of(name)
        and any id in ids { senses[id].word.spelling == witness.word.spelling })
    (some(spanish), none) => witness.spanish.translations.has(spanish)
    (none, some(english)) => witness.english.translations.has(english)
    (none, none) => witness.wording() == first.wording()
  }
}

pub spec fn are_meanings_of(meanings: [Meaning], senses: [Frozen<Sense>]) -> Bool {
  (every meaning in meanings { meaning.is_of(senses) }) and divide(meanings, senses)
}

// Each sense is in exactly one of these.
pub spec fn divide(meanings: [Meaning], senses: [Frozen<Sense>]) -> Bool {
  (every meaning in meanings {
    every id in meaning.ids { id < senses.size }
  })
    and (every id in 0..senses.size {
      any meaning in meanings { meaning.ids.has(id) }
    })
    and every i in 0..meanings.size {
      every j in 0..i {
        every id in meanings[i].ids { not meanings[j].ids.has(id) }
      }
    }
}

// Each sense points to the meaning that has it, and to no other.
pub spec fn are_places_in(meaning_of: [Size], meanings: [Meaning]) -> Bool {
  (every id, at in meaning_of { at < meanings.size and meanings[at].ids.has(id) })
    and every at, meaning in meanings {
      every id in meaning.ids { id < meaning_of.size and meaning_of[id] == at }
    }
}

pub fn places_in(meanings: [Meaning], senses: [Frozen<Sense>]) -> List<Size> {
  proved require divide(meanings, senses)
  claim result.size == senses.size and are_places_in(result, meanings)

  var meaning_of = List.filled(senses.size, Size(0))
  for at, meaning in meanings {
    for id in meaning.ids {
      invariant every done in 0..at {
        every each in meanings[done].ids { meaning_of[each] == done }
      }

      meaning_of[id] = at
    }
  }

  meaning_of
}

pub fn meanings_of(senses: [Frozen<Sense>]) -> List<Meaning> {
  claim are_meanings_of(result, senses)

  listed_first = sense.pairs_listed_first(senses)
  groups = cluster.group(senses, listed_first)
  names = groups.map(group => name_of(group, listed_first))
  none_barred = List.filled(groups.size, Set<Size>())
  coverages = coverage.coverages(none_barred, groups, names, senses)

  var meanings = List<Meaning>()
  for at, recorded in take coverages {
    invariant meanings.size == at
    invariant every i, meaning in meanings {
      meaning.is_of(senses) and has_members(meaning.ids, groups[i])
    }

    group = groups[at]
    meaning = Meaning { name: names[at], ids: group.ids(), coverage: recorded }
    proof a_cluster_gives_its_senses(meaning, group, senses)
    proof a_clusters_regions_are_exact(meaning, group, senses, none_barred[at])
    proof a_clusters_name_is_fair(meaning, group, senses, listed_first)
    meanings.push(meaning)
  }

  meanings
}

// Returns the cluster that a meaning was made from, as long as no decision is about it.
pub fn Meaning.cluster(self, senses: [Frozen<Sense>]) -> Cluster {
  proved require @is_of(senses)
  claim every each: Sense {
    records_cluster(each, result, @name) == records_meaning(each, @ids, @name, senses)
  }

  group = Cluster.again(@ids, senses)
  proof the_same_senses_record_both(self, group, senses)
  group
}

spec fn has_members(ids: [Size], group: Cluster) -> Bool {
  every id: Size { ids.has(id) == group.holds(id) }
}

proof fn a_cluster_gives_its_senses(meaning: Meaning, group: Cluster, senses: [Frozen<Sense>]) {
  require group.is_from(senses), has_members(meaning.ids, group)
  require every i in 0..meaning.ids.size {
    every j in 0..i { meaning.ids[j] < meaning.ids[i] }
  }

  claim meaning.has_senses_of(senses)
}

proof fn a_clusters_name_is_fair(
  meaning: Meaning,
  group: Cluster,
  senses: [Frozen<Sense>],
  listed_first: Set<Pair>,
) {
  require group.is_from(senses), has_members(meaning.ids, group), meaning.has_senses_of(senses)
  require is_name_of(meaning.name, group, listed_first)
  require every pair in listed_first {
    any each in senses { each.lists_first(pair) }
  }

  claim meaning.is_named_fairly(senses)
}

proof fn a_clusters_regions_are_exact(
  meaning: Meaning,
  group: Cluster,
  senses: [Frozen<Sense>],
  barred: Set<Size>,
) {
  require group.is_from(senses), has_members(meaning.ids, group), meaning.has_senses_of(senses)
  require barred.is_empty() and every key: Text {
    meaning.coverage.keys.has(key) == is_recorded_in(barred, key, group, meaning.name, senses)
  }

  claim meaning.has_exact_regions(senses)

  the_same_senses_record_both(meaning, group, senses)
}

proof fn the_same_senses_record_both(meaning: Meaning, group: Cluster, senses: [Frozen<Sense>]) {
  require group.is_from(senses), has_members(meaning.ids, group), meaning.has_senses_of(senses)
  claim every each: Sense {
    records_meaning(each, meaning.ids, meaning.name, senses)
      == records_cluster(each, group, meaning.name)
  }

  // The cluster keeps just the pairs that the rule asks about.
  prove every pair: Pair {
    group.pairs.has(pair) == every id in meaning.ids { senses[id].has_main_pair(pair) }
  }

  prove not meaning.ids.any(id => id >= senses.size)
  prove group.holds(meaning.ids[0])
}

spec fn is_name_of(name: Pair, group: Cluster, listed_first: Set<Pair>) -> Bool {
  member = group.members[0].sense
  if group.pairs.is_empty() {
    name.spanish == (member.spanish.translations.first() else "")
      and name.english == (member.english.translations.first() else "")
  } else {
    group.pairs.has(name) and listed_first.has(name)
  }
}

fn name_of(group: Cluster, listed_first: Set<Pair>) -> Pair {
  proved require group.is_trusted(listed_first)
  claim never panics
  claim is_name_of(result, group, listed_first)

  if not group.pairs.is_empty() {
    return group.pairs.first_where(pair => listed_first.has(pair))
      else panic("a cluster keeps the pair that joined it, or else its twins' first pair")
  }

  // Only senses that lack a language have no pair, and then they all have the same translations.
  group.members[0].sense.first_translations()
}

// Meanings with no Spanish name go last.
pub fn in_order(meanings: [Meaning]) -> List<Meaning> {
  claim is_permutation(result, meanings)

  keys = meanings.map(meaning => text_search.fold("{meaning.name.spanish}\n{meaning.name.english}"))
  List
    .filled_by(meanings.size, at => at)
    .sorted_by(at => (meanings[at].name.spanish.is_empty(), keys[at][..]))
    .map(at => meanings[at])
}
