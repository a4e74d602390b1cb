// Works out which regions have a word for a meaning.
import ./cluster { Cluster }
import ./gloss { Language }
import ./regions { Region }
import ./sense { Pair, Sense }

// The keys of the regions where a meaning is recorded.
pub type Coverage { pub readonly keys: Set<Text> }

pub fn Coverage.add_all(edit self, other: Coverage) { @keys.add_all(other.keys) }

pub fn Coverage.has(self, region: Region) -> Bool { @keys.has(region.key) }

pub fn Coverage.region_count(self) -> Int { @keys.count(key => not key.is_empty()) }

// Returns just the regions of the senses that have these ids.
pub fn Coverage.of_senses(ids: [Size], senses: [Frozen<Sense>]) -> Coverage {
  claim every key: Text {
    result.keys.has(key) == any id in ids { senses[id].word.region == key }
  }

  var keys = Set<Text>()
  for id in ids { keys.add(senses[id].word.region) }
  Coverage { keys }
}

// A sense outside the cluster can record its meaning too, as a row that lumps two meanings together
// does. Otherwise an editor would be sent to collect a word that's on file.
//
// This states the rule by what a Cluster keeps, and `records_meaning` by the dictionary alone.
pub spec fn records_cluster(sense: Sense, group: Cluster, name: Pair) -> Bool {
  member = group.members[0].sense
  match (member.spanish.translations.first(), member.english.translations.first()) {
    (some(_), some(_)) => (any pair in group.pairs { sense.has_pair(pair) })
      or (sense.has_half_of(name)
        and any each in group.members { each.sense.word.spelling == sense.word.spelling })
    (some(spanish), none) => sense.spanish.translations.has(spanish)
    (none, some(english)) => sense.english.translations.has(english)
    (none, none) => sense.word.spelling == member.word.spelling
      and sense.spanish.translations.is_empty()
      and sense.english.translations.is_empty()
  }
}

// Some sense from the region with this key records the cluster's meaning, and isn't barred from it.
pub spec fn is_recorded_in(
  barred: Set<Size>,
  key: Text,
  group: Cluster,
  name: Pair,
  senses: [Frozen<Sense>],
) -> Bool {
  any id in 0..senses.size {
    senses[id].word.region == key
      and records_cluster(senses[id], group, name)
      and not barred.has(id)
  }
}

// Returns the coverage of each cluster. The senses in `barred` at its place don't count for it,
// even if they're its members. Thousands of clusters may seek the same sign, so the senses are only
// gone through once, for all of them.
pub fn coverages(
  barred: [Set<Size>],
  groups: [Cluster],
  names: [Pair],
  senses: [Frozen<Sense>],
) -> List<Coverage> {
  require barred.size == groups.size, names.size == groups.size
  claim result.size == groups.size
  claim every at in 0..groups.size {
    every key: Text {
      result[at].keys.has(key) == is_recorded_in(barred[at], key, groups[at], names[at], senses)
    }
  }

  var witnesses = Witnesses()
  for at, group in groups {
    for sign in signs_sought(group, names[at]) { witnesses[sign] = Map() }
  }

  for id, sense in senses {
    invariant are_witnesses(witnesses, senses[..id])

    add_witness(edit witnesses, signs_shown(sense), sense.word.region, id)
  }

  dictionary: ProofOnly<List<Frozen<Sense>>> = proof_only(senses)
  List.filled_by(
    groups.size,
    at => Coverage.of(barred[at], groups[at], names[at], witnesses, dictionary),
  )
}

// Something that a sense has, which may show that a meaning is recorded for its region.
type Sign =
  | pair(spanish: Str, english: Str)
  | translation(Language, Str)
  | only_spanish(spelling: Str, translation: Str)
  | only_english(spelling: Str, translation: Str)
  | untranslated(Str)

spec fn shows(sense: Sense, sign: Sign) -> Bool {
  match sign {
    :pair(spanish, english) =>
      sense.spanish.translations.has(spanish) and sense.english.translations.has(english)
    :translation(language, text) => sense.gloss(language).translations.has(text)
    :only_spanish(spelling, text) => sense.word.spelling == spelling
      and sense.spanish.translations.has(text)
      and sense.english.translations.is_empty()
    :only_english(spelling, text) => sense.word.spelling == spelling
      and sense.english.translations.has(text)
      and sense.spanish.translations.is_empty()
    :untranslated(spelling) => sense.word.spelling == spelling
      and sense.spanish.translations.is_empty()
      and sense.english.translations.is_empty()
  }
}

// Any one of these records the cluster's meaning.
fn signs_sought(group: Cluster, name: Pair) -> List<Sign> {
  claim every sense: Sense {
    records_cluster(sense, group, name) == any sign in result { shows(sense, sign) }
  }

  member = group.members[0].sense
  if not group.pairs.is_empty() {
    group.pairs.map(pair => Sign.pair(pair.spanish, pair.english))
      + group.members.map(each => Sign.only_spanish(each.sense.word.spelling, name.spanish))
      + group.members.map(each => Sign.only_english(each.sense.word.spelling, name.english))
  } else if member.spanish.translations.first() is some(spanish) {
    [:translation(:spanish, spanish)]
  } else if member.english.translations.first() is some(english) {
    [:translation(:english, english)]
  } else {
    [:untranslated(member.word.spelling)]
  }
}

fn signs_shown(sense: Sense) -> List<Sign> {
  claim every sign: Sign { result.has(sign) == shows(sense, sign) }

  spanish = sense.spanish.translations
  english = sense.english.translations
  if spanish.is_empty() and english.is_empty() { return [:untranslated(sense.word.spelling)] }
  for_both_languages = if english.is_empty() {
    spanish.map(text => Sign.only_spanish(sense.word.spelling, text))
  } else if spanish.is_empty() {
    english.map(text => Sign.only_english(sense.word.spelling, text))
  } else {
    spanish.flat_map(first => english.map(second => Sign.pair(first, second)))
  }

  spanish.map(text => Sign.translation(:spanish, text))
    + english.map(text => Sign.translation(:english, text))
    + for_both_languages
}

// The senses that show each sign that's sought, by the keys of their regions.
type Witnesses = Map<Sign, Map<Str, List<Size>>>

spec fn is_listed(witnesses: Witnesses, sign: Sign, key: Str, id: Size) -> Bool {
  witnesses.get(sign) is some(by_region) and by_region.get(key) is some(ids) and ids.has(id)
}

spec fn are_witnesses(witnesses: Witnesses, senses: [Frozen<Sense>]) -> Bool {
  every sign: Sign {
    every key: Str {
      every id: Size {
        is_listed(witnesses, sign, key, id)
          == (witnesses.has(sign)
            and id < senses.size
            and senses[id].word.region == key
            and shows(senses[id], sign))
      }
    }
  }
}

// Says that the witnesses have gained just this sense, for those of these signs that are sought.
spec fn has_gained(
  before: Witnesses,
  after: Witnesses,
  signs: [Sign],
  region: Str,
  added: Size,
) -> Bool {
  every sign: Sign {
    after.has(sign) == before.has(sign) and every key: Str {
      every id: Size {
        is_listed(after, sign, key, id)
          == (is_listed(before, sign, key, id)
            or (before.has(sign) and signs.has(sign) and key == region and id == added))
      }
    }
  }
}

fn add_witness(edit witnesses: Witnesses, signs: [Sign], region: Str, id: Size) {
  from region

  claim has_gained(old witnesses, witnesses, signs, region, id)

  for at, sign in signs {
    invariant has_gained(old witnesses, witnesses, signs[..at], region, id)

    if edit witnesses.get(sign) is some(by_region) { by_region.get_or_insert(region, []).push(id) }
  }
}

spec fn is_witnessed(key: Text, signs: [Sign], barred: Set<Size>, witnesses: Witnesses) -> Bool {
  any sign in signs { is_witnessed_by(sign, key, barred, witnesses) }
}

spec fn is_witnessed_by(sign: Sign, key: Text, barred: Set<Size>, witnesses: Witnesses) -> Bool {
  any id: Size { is_listed(witnesses, sign, key, id) and not barred.has(id) }
}

fn Coverage.of(
  barred: Set<Size>,
  group: Cluster,
  name: Pair,
  witnesses: Witnesses,
  senses: ProofOnly<List<Frozen<Sense>>>,
) -> Coverage {
  proved require senses.size <= 1 << 56 and are_witnesses(witnesses, senses)
  claim every key: Text {
    result.keys.has(key) == is_recorded_in(barred, key, group, name, senses)
  }

  var keys = Set<Text>()
  signs = signs_sought(group, name)
  for at, sign in signs {
    invariant every key: Text {
      keys.has(key) == is_witnessed(key, signs[..at], barred, witnesses)
    }

    invariant every done in signs[..at] { witnesses.has(done) }

    by_region = witnesses.get(sign) else panic("every sign that's sought has an entry")
    spec before = keys
    for key, ids in by_region {
      invariant every each: Text {
        keys.has(each)
          == (before.has(each)
            or (not _rest.has(each) and is_witnessed_by(sign, each, barred, witnesses)))
      }

      if ids.any(id => not barred.has(id)) { keys.add(key) }
    }
  }

  prove every id in 0..senses.size {
    every sign in signs {
      if shows(senses[id], sign) { is_listed(witnesses, sign, senses[id].word.region, id) }
    }
  }

  Coverage { keys }
}
