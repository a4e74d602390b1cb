// What has to be true of the meanings once decisions have been applied. This is only for proofs.
import ./decision { Ruling }
import ./meaning { Meaning, are_meanings_of, records_meaning }
import ./sense { Pair, Sense }

// All that the meanings rest on. `grouped` are those before any decision, `rulings` are the
// decisions in force, and `barred` has each grouped meaning's senses that no longer fill its gaps.
pub spec data Basis {
  senses: [Frozen<Sense>],
  grouped: [Meaning],
  rulings: [Ruling],
  barred: Map<Size, Set<Size>>,
}

pub spec fn Basis.is_sound(self) -> Bool {
  are_meanings_of(@grouped, @senses)
    and (every ruling in @rulings {
      ruling.opened < @senses.size and ruling.selected < @senses.size
    })
    and every source, ids in @barred {
      source < @grouped.size and every id in ids { @is_contested(id) }
    }
}

// A "different" is about this sense, or one with its spelling and translations.
pub spec fn Basis.is_contested(self, id: Size) -> Bool {
  any ruling in @rulings {
    ruling.verdict is :different
      and (@read_alike(id, ruling.opened) or @read_alike(id, ruling.selected))
  }
}

pub spec fn Basis.read_alike(self, a: Size, b: Size) -> Bool {
  a < @senses.size and b < @senses.size and @senses[a].wording() == @senses[b].wording()
}

// Twins read alike, and were grouped into one meaning. A sense counts as its own twin.
pub spec fn Basis.are_twins(self, a: Size, b: Size) -> Bool {
  @read_alike(a, b) and any each in @grouped { each.ids.has(a) and each.ids.has(b) }
}

pub spec fn Basis.is_barred(self, source: Size, id: Size) -> Bool {
  @barred.get(source) is some(ids) and ids.has(id)
}

// The sense filled a gap of the grouped meaning at this place, and hasn't been barred from it.
pub spec fn Basis.still_fills(self, id: Size, source: Size) -> Bool {
  id < @senses.size
    and source < @grouped.size
    and records_meaning(@senses[id], @grouped[source].ids, @grouped[source].name, @senses)
    and not @is_barred(source, id)
}

pub spec fn Basis.fills(self, id: Size, meaning: Meaning) -> Bool {
  match meaning.sources {
    none => id < @senses.size and records_meaning(@senses[id], meaning.ids, meaning.name, @senses)
    some(sources) => meaning.ids.has(id) or any source in sources { @still_fills(id, source) }
  }
}

pub spec fn Basis.is_recorded(self, meaning: Meaning, key: Text) -> Bool {
  any id in 0..@senses.size { @senses[id].word.region == key and @fills(id, meaning) }
}

pub spec fn Basis.is_decided(self, ids: [Size]) -> Bool {
  any ruling in @rulings { ids.has(ruling.opened) or ids.has(ruling.selected) }
}

// No meaning is named by a pair of translations that nobody recorded together.
pub spec fn Basis.can_name(self, name: Pair) -> Bool {
  name.spanish.is_empty()
    or name.english.is_empty()
    or any each in @senses { each.lists_first(name) }
}

// Each of these senses has brought its grouped meaning along, unless a "different" took it out.
pub spec fn Basis.are_sources_of(self, sources: [Size], ids: [Size]) -> Bool {
  every at, each in @grouped {
    every id in each.ids { not ids.has(id) or sources.has(at) or @is_contested(id) }
  }
}

pub spec fn Basis.keeps_twins(self, ids: [Size]) -> Bool {
  every id in ids {
    every twin: Size {
      if @are_twins(twin, id) { ids.has(twin) }
    }
  }
}

// If the meaning has the sense `id`, neither `other` nor a twin of that is in it or fills its gaps.
pub spec fn Basis.keeps_apart(self, meaning: Meaning, id: Size, other: Size) -> Bool {
  if meaning.ids.has(id) {
    not meaning.ids.has(other) and every twin: Size {
      if @are_twins(twin, other) { not @fills(twin, meaning) }
    }
  } else {
    true
  }
}

pub spec fn Basis.obeys(self, meaning: Meaning, ruling: Ruling) -> Bool {
  match ruling.verdict {
    :same => meaning.ids.has(ruling.opened) == meaning.ids.has(ruling.selected)
    :different => @keeps_apart(meaning, ruling.opened, ruling.selected)
      and @keeps_apart(meaning, ruling.selected, ruling.opened)
  }
}

// A meaning that no decision is about is just what the translations make it.
pub spec fn Basis.allows(self, meaning: Meaning) -> Bool {
  meaning.has_senses_of(@senses)
    and @can_name(meaning.name)
    and @keeps_twins(meaning.ids)
    and (every ruling in @rulings { @obeys(meaning, ruling) })
    and (every key: Text { meaning.coverage.keys.has(key) == @is_recorded(meaning, key) })
    and match meaning.sources {
      none => @grouped.has(meaning)
      some(sources) => @is_decided(meaning.ids) and @are_sources_of(sources, meaning.ids)
    }
}

pub proof fn an_undecided_meaning_is_allowed(basis: Basis, at: Size) {
  require basis.is_sound(), at < basis.grouped.size, not basis.is_decided(basis.grouped[at].ids)
  claim basis.allows(basis.grouped[at])
}
