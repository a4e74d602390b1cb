// Groups senses that mean the same thing.
//
// A cluster isn't a chain of links. All of its members have to share one pair of translations, so
// no sense can act as a bridge between two meanings, even if its row lumps both together. Senses
// that lack a language have no pair, so they're only grouped with those that read alike in other
// regions.
import ./link
import ./sense { Pair, Sense, Word, Wording, has_every_first_pair }
import ./term_index { TermIndex }

pub data Member { id: Size, sense: Frozen<Sense> }

// `pairs` are the main pairs that all the members have.
pub type Cluster {
  pub readonly members: List<Member>,
  pub readonly pairs: List<Pair>,
  words: Set<Word>,
}
  claim not @members.is_empty()
  claim @pairs.is_empty() == @members[0].sense.lacks_a_language()
  claim if @pairs.is_empty() {
    every member in @members { member.sense.wording() == @members[0].sense.wording() }
  }
  claim every member in @members {
    every pair in @pairs { member.sense.has_pair(pair) }
  }
  claim every pair: Pair {
    @pairs.has(pair) == every member in @members { member.sense.has_main_pair(pair) }
  }
  claim every member in @members { @words.has(member.sense.word) }
  // Two meanings of one word are never in the same cluster.
  claim every i in 0..@members.size {
    every j in 0..i { @members[i].sense.word != @members[j].sense.word }
  }

// Whatever else the dictionary holds, two senses are only together if they agree with each other.
pub proof fn no_sense_is_a_bridge(cluster: Cluster, i: Size, j: Size, index: TermIndex) {
  require i < j < cluster.members.size

  spec a = cluster.members[i].sense.value
  spec b = cluster.members[j].sense.value
  claim if a.lacks_a_language() {
    a.word.spelling == b.word.spelling
      and a.spanish.translations == b.spanish.translations
      and a.english.translations == b.english.translations
  } else {
    (any translation in a.spanish.translations { b.spanish.translations.has(translation) })
      and (any translation in a.english.translations { b.english.translations.has(translation) })
      and if link.between(a, b, index) returns found {
        found is some(direct) and not direct.is_tentative()
      }
  }

  // Any one of the cluster's pairs supplies both shared translations.
  prove if not cluster.pairs.is_empty() {
    a.has_pair(cluster.pairs[0]) and b.has_pair(cluster.pairs[0])
  }
}

fn Cluster.of(id: Size, sense: Frozen<Sense>) -> Cluster {
  claim result.members == [Member { id, sense }]

  Cluster {
    members: [Member { id, sense }],
    pairs: sense.main_pairs(),
    words: Set.of([sense.word]),
  }
}

// Returns the cluster that these senses were grouped into. Clusters are too large to keep.
pub fn Cluster.again(ids: [Size], senses: [Frozen<Sense>]) -> Cluster {
  proved require not ids.is_empty() and every id in ids { id < senses.size }
  proved require every i in 0..ids.size {
    every j in 0..i { senses[ids[i]].word != senses[ids[j]].word }
  }

  proved require if senses[ids[0]].lacks_a_language() {
    every id in ids { senses[id].wording() == senses[ids[0]].wording() }
  } else {
    any pair: Pair {
      every id in ids { senses[id].has_main_pair(pair) }
    }
  }

  claim result.is_from(senses) and every id: Size { result.holds(id) == ids.has(id) }

  members = ids.map(id => Member { id, sense: senses[id] })
  Cluster {
    pairs: members[0].sense.main_pairs()
      .filter(pair => members.all(member => member.sense.has_main_pair(pair))),
    words: Set.of(members.map(member => member.sense.word)),
    members,
  }
}

// A cluster with both languages is held together by a pair that's listed first.
pub spec fn Cluster.is_trusted(self, listed_first: Set<Pair>) -> Bool {
  @pairs.is_empty() or any pair in @pairs { listed_first.has(pair) }
}

// Adds the other cluster's members and returns true, if they can all be one meaning.
fn Cluster.absorb(edit self, other: Cluster, listed_first: Set<Pair>) -> Bool {
  claim @members == if result { old @members + other.members } else { old @members }
  claim if result { @is_trusted(listed_first) } else { @pairs == old @pairs }

  if other.members.any(member => @words.has(member.sense.word)) { return false }
  shared = @pairs.filter(pair => other.pairs.has(pair))
  are_unpaired_and_alike = @pairs.is_empty()
    and other.pairs.is_empty()
    and @members[0].sense.wording() == other.members[0].sense.wording()
  if not shared.any(pair => listed_first.has(pair)) and not are_unpaired_and_alike { return false }

  @pairs = shared
  @members.extend(other.members)
  @words.add_all(other.words)
  true
}

// Returns the members' ids in the dictionary's order.
pub fn Cluster.ids(self) -> List<Size> {
  proved require every i in 0..@members.size {
    every j in 0..i { @members[i].id != @members[j].id }
  }

  claim every id: Size { result.has(id) == @holds(id) }
  claim every i in 0..result.size {
    every j in 0..i { result[j] < result[i] }
  }

  @members.map(member => member.id).sorted()
}

pub spec fn Cluster.holds(self, id: Size) -> Bool {
  any member in @members { member.id == id }
}

pub spec fn Cluster.is_from(self, senses: [Frozen<Sense>]) -> Bool {
  every member in @members {
    member.id < senses.size and member.sense == senses[member.id]
  }
}

// Puts each sense in exactly one cluster. Only a pair in `listed_first` brings senses together.
pub fn group(senses: [Frozen<Sense>], listed_first: Set<Pair>) -> List<Cluster> {
  proved require has_every_first_pair(listed_first, senses)
  claim never panics
  claim every cluster in result { cluster.is_from(senses) and cluster.is_trusted(listed_first) }
  claim every id in 0..senses.size {
    any cluster in result { cluster.holds(id) }
  }

  claim every i in 0..result.size {
    every j in 0..i {
      every member in result[i].members { not result[j].holds(member.id) }
    }
  }

  var grouping = Grouping.new(senses, listed_first)

  // These are joined first, as twins, so that no pair can take one and leave another behind.
  for ids in senses_that_read_alike(senses) { grouping.gather(ids) }

  for (pair, ids) in pairs_rarest_first(senses) {
    invariant grouping.senses == senses

    if not listed_first.has(pair) { continue }
    prove are_ids(ids, senses)
    grouping.gather(ids.filter(id => grouping.cluster_of(id).pairs.has(pair)))
  }

  grouping.slots.filter_map(slot => slot)
}

// The clusters so far. Each sense starts alone, and a slot is emptied when its cluster is absorbed.
type Grouping {
  slots: List<Cluster?>,
  slot_of: List<Size>,
  listed_first: read Set<Pair>,
  senses: ProofOnly<List<Frozen<Sense>>>,
}
  claim @slot_of.size == @senses.size
  claim every id, slot in @slot_of {
    slot < @slots.size and @slots[slot] is some(cluster) and cluster.holds(id)
  }
  claim every at, slot in @slots {
    if slot is some(cluster) {
      cluster.is_from(@senses)
        and cluster.is_trusted(@listed_first)
        and every member in cluster.members { @slot_of[member.id] == at }
    }
  }
  claim every method {
    @senses == old @senses and identical(@listed_first, old @listed_first)
  }

fn Grouping.new(senses: [Frozen<Sense>], listed_first: Set<Pair>) -> Grouping {
  proved require has_every_first_pair(listed_first, senses)
  claim result.senses == senses and identical(result.listed_first, listed_first)

  Grouping {
    slots: List.filled_by(senses.size, id => Cluster.of(id, senses[id])),
    slot_of: List.filled_by(senses.size, id => id),
    listed_first,
    senses: proof_only(senses),
  }
}

fn Grouping.cluster_of(self, id: Size) -> read Cluster {
  @slots[@slot_of[id]] else panic("a sense's slot holds its cluster")
}

spec fn are_ids(ids: [Size], senses: [Frozen<Sense>]) -> Bool {
  every id in ids { id < senses.size }
}

spec fn Grouping.is_in_use(self, slot: Size) -> Bool {
  slot < @slots.size and @slots[slot] is not none
}

// Joins the clusters that these senses are in, as far as they can be one meaning.
fn Grouping.gather(edit self, ids: [Size]) {
  proved require are_ids(ids, @senses)
  claim never panics

  // There's more than one of these only if a word has several senses among them.
  var hosts = List<Size>()
  for id in ids {
    invariant every host in hosts { @is_in_use(host) }

    slot = @slot_of[id]
    if not hosts.has(slot) and not @join_first(hosts, slot) { hosts.push(slot) }
  }
}

// Moves the slot's senses to the first host that absorbs them, and returns true if one does.
fn Grouping.join_first(edit self, hosts: [Size], slot: Size) -> Bool {
  proved require @is_in_use(slot) and every host in hosts { host != slot and @is_in_use(host) }
  claim never panics
  claim (result or @is_in_use(slot)) and every host in hosts { @is_in_use(host) }

  for host in hosts {
    if @join(host, slot) { return true }
  }

  false
}

fn Grouping.join(edit self, host: Size, slot: Size) -> Bool {
  proved require host != slot and @is_in_use(host) and @is_in_use(slot)
  claim never panics
  claim every each: Size {
    @is_in_use(each) == ((old self).is_in_use(each) and not (result and each == slot))
  }

  guest = @slots[slot].take() else panic("a sense's slot holds its cluster")
  edit cluster = @slots[host] else panic("a host isn't absorbed while it's a host")
  if not cluster.absorb(guest, @listed_first) {
    @slots[slot] = guest
    return false
  }

  for at, member in guest.members {
    invariant every id, now in @slot_of {
      now == if guest.members[..at].any(done => done.id == id) { host } else { (old @slot_of)[id] }
    }

    @slot_of[member.id] = host
  }

  true
}

// Lists the senses that have each wording, if there's more than one.
fn senses_that_read_alike(senses: [Frozen<Sense>]) -> List<List<Size>> {
  claim every ids in result { are_ids(ids, senses) }

  var by_wording = Map<Wording, List<Size>>()
  for id, sense in senses {
    invariant every _, ids in by_wording { are_ids(ids, senses) }

    by_wording.get_or_insert(sense.wording(), []).push(id)
  }

  by_wording.values().filter(ids => ids.size > 1)
}

// Lists each shared pair with the senses that have it. A rare pair is better evidence, so it gets
// to gather its senses first. Those with the fewest other translations fit it best, and lead.
fn pairs_rarest_first(senses: [Frozen<Sense>]) -> List<(Pair, List<Size>)> {
  claim never panics
  claim every (_, ids) in result { are_ids(ids, senses) }

  var by_pair = Map<Pair, List<Size>>()
  for id, sense in senses {
    invariant every _, ids in by_pair { are_ids(ids, senses) }

    for pair in sense.main_pairs() {
      invariant every _, ids in by_pair { are_ids(ids, senses) }

      by_pair.get_or_insert(pair, []).push(id)
    }
  }

  by_pair.retain((_, ids) => ids.size > 1)
  by_pair
    .map((pair, ids) => (pair, ids.sorted_by(id => translation_count(senses[id]))))
    .sorted_by(((pair, ids)) => (ids.size, pair.spanish[..], pair.english[..]))
}

fn translation_count(sense: Sense) -> Int {
  sense.spanish.translations.size + sense.english.translations.size
}
