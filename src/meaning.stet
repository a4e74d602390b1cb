// Turns a dictionary's clusters into the meanings that the editor sees.
import text_search
import ./cluster { Cluster }
import ./regions { Coverage }
import ./sense { Pair, Sense }

// A cluster as the editor sees it. `ids` are its senses, in the dictionary's order.
pub data Meaning { name: Pair, ids: List<Size>, coverage: Coverage }

pub fn meanings_of(senses: [Frozen<Sense>]) -> List<Meaning> {
  listed_first = sense.pairs_listed_first(senses)
  groups = cluster.group(senses, listed_first)
  coverages = regions.coverages(groups, senses)
  List.filled_by(groups.size, at => Meaning {
    name: name_of(groups[at], listed_first),
    ids: groups[at].ids(),
    coverage: coverages[at],
  })
}

fn name_of(group: Cluster, listed_first: Set<Pair>) -> Pair {
  proved require group.is_trusted(listed_first)
  claim never panics

  if not group.pairs.is_empty() {
    return group.pairs.first_where(pair => listed_first.has(pair))
      else panic("a cluster keeps the pair that joined it, or else its twins' first pair")
  }

  // Only senses that lack a language have no pair, and then they all have the same translations.
  member = group.members[0].sense
  Pair {
    spanish: member.spanish.translations.first() else "",
    english: member.english.translations.first() else "",
  }
}

// Meanings with no Spanish name go last.
pub fn in_order(meanings: [Meaning]) -> List<Meaning> {
  keys = meanings.map(meaning => text_search.fold("{meaning.name.spanish}\n{meaning.name.english}"))
  List
    .filled_by(meanings.size, at => at)
    .sorted_by(at => (meanings[at].name.spanish.is_empty(), keys[at][..]))
    .map(at => meanings[at])
}
