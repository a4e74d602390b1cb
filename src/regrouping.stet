// Applies an editor's decisions, in order, to the meanings that the translations gave.
import ./basis { Basis, an_undecided_meaning_is_allowed }
import ./coverage { Coverage }
import ./decision { Citation, Decision, Outcome, Refusal, Ruling }
import ./gloss
import ./meaning { Meaning, are_meanings_of, divide }
import ./sense { Pair, Sense }
import ./spelling_index { SpellingIndex }

// A meaning while decisions are being applied. Its `ids` are in no order, and there are none once
// it has been joined to another. `sources` are as in a Meaning.
data Draft { name: Pair, ids: List<Size>, sources: List<Size> }

// `grouped` are the meanings before any decision. Each starts as the draft at the same place.
// `barred` has the senses that no longer fill the gaps of the one at each place.
pub type Regrouping {
  drafts: List<Draft>,
  draft_of: List<Size>,
  pub readonly in_force: List<Ruling> = [],
  pub readonly barred: Map<Size, Set<Size>> = Map(),
  pub readonly grouped: [Meaning],
  pub readonly senses: [Frozen<Sense>],
  spellings: read SpellingIndex,
}
  claim @spellings.senses == @senses and @draft_of.size == @senses.size and @basis().is_sound()
  claim every id, at in @draft_of { at < @drafts.size and @drafts[at].ids.has(id) }
  claim every at, draft in @drafts {
    (every id in draft.ids { id < @senses.size and @draft_of[id] == at })
      and has_no_repeats(draft.ids)
  }
  claim every draft in @drafts {
    @basis().can_name(draft.name) and every source in draft.sources { source < @grouped.size }
  }
  claim every ruling in @in_force {
    (ruling.verdict is :same) == (@draft_of[ruling.opened] == @draft_of[ruling.selected])
  }
  // A word's senses stay apart, and twins stay together.
  claim every a in 0..@senses.size {
    every b in 0..@senses.size {
      if a != b and @senses[a].word == @senses[b].word { @draft_of[a] != @draft_of[b] }
    }
  }
  claim every a in 0..@senses.size {
    every b in 0..@senses.size {
      if @basis().are_twins(a, b) { @draft_of[a] == @draft_of[b] }
    }
  }
  claim every at, each in @grouped {
    every id in each.ids {
      @drafts[@draft_of[id]].sources.has(at) or @basis().is_contested(id)
    }
  }
  claim every at, draft in @drafts {
    draft.ids.is_empty()
      or @is_decided(at)
      or (at < @grouped.size and draft.ids == @grouped[at].ids)
  }
  claim every method {
    identical(@senses, old @senses) and identical(@grouped, old @grouped)
  }

pub spec fn Regrouping.basis(self) -> Basis {
  Basis { senses: @senses, grouped: @grouped, rulings: @in_force, barred: @barred }
}

spec fn has_no_repeats(ids: [Size]) -> Bool {
  every i in 0..ids.size {
    every j in 0..i { ids[i] != ids[j] }
  }
}

spec fn Regrouping.is_in(self, id: Size, at: Size) -> Bool {
  id < @draft_of.size and @draft_of[id] == at
}

spec fn Regrouping.is_decided(self, at: Size) -> Bool {
  any ruling in @in_force { @is_in(ruling.opened, at) or @is_in(ruling.selected, at) }
}

pub fn Regrouping.new(
  grouped: [Meaning],
  senses: [Frozen<Sense>],
  spellings: SpellingIndex,
) -> Regrouping {
  proved require are_meanings_of(grouped, senses) and spellings.senses == senses
  claim identical(result.senses, senses)
    and identical(result.grouped, grouped)
    and result.in_force.is_empty()

  Regrouping {
    drafts: List.filled_by(grouped.size, at => Draft {
      name: grouped[at].name,
      ids: grouped[at].ids,
      sources: [at],
    }),
    draft_of: meaning.places_in(grouped, senses),
    grouped,
    senses,
    spellings,
  }
}

pub fn Regrouping.apply(edit self, decision: Decision) -> Outcome {
  claim match result {
    :in_force(ruling) => ruling.is_for(decision, @senses) and @in_force == old @in_force + [ruling]
    :set_aside(_) => identical(self, old self)
  }

  opened = @find(decision.opened) else return :set_aside(:no_such_sense(decision.opened))
  selected = @find(decision.selected) else return :set_aside(:no_such_sense(decision.selected))
  ruling = Ruling { verdict: decision.verdict, opened, selected }
  (ours, theirs) = (@draft_of[opened], @draft_of[selected])
  match ruling.verdict {
    :same if ours != theirs => {
      if @refusal_to_join(ours, theirs) is some(refusal) { return :set_aside(refusal) }
      @join(ruling)
    }
    :different if ours == theirs => {
      if @refusal_to_take_out(opened, selected) is some(refusal) { return :set_aside(refusal) }
      @take_out(ruling)
    }
    else => @in_force.push(ruling)
  }

  :in_force(ruling)
}

fn Regrouping.find(self, citation: Citation) -> Size? {
  @spellings.senses_with(gloss.comparable(citation.form))
    .first_where(id => citation.cites(@senses[id]))
}

// Returns the larger draft's place first. Work that goes through the smaller one stays quick when
// many decisions are about one very large meaning.
fn Regrouping.by_size(self, a: Size, b: Size) -> (Size, Size) {
  if @drafts[a].ids.size >= @drafts[b].ids.size { (a, b) } else { (b, a) }
}

spec fn Regrouping.can_join(self, ours: Size, theirs: Size) -> Bool {
  (every earlier in @in_force {
    not (@is_in(earlier.opened, ours) and @is_in(earlier.selected, theirs))
      and not (@is_in(earlier.opened, theirs) and @is_in(earlier.selected, ours))
  })
    and every a in 0..@senses.size {
      every b in 0..@senses.size {
        if @is_in(a, ours) and @is_in(b, theirs) { @senses[a].word != @senses[b].word }
      }
    }
}

fn Regrouping.refusal_to_join(self, ours: Size, theirs: Size) -> Refusal? {
  claim (result is none) == @can_join(ours, theirs)

  for earlier in @in_force {
    sides = (@draft_of[earlier.opened], @draft_of[earlier.selected])
    if sides == (ours, theirs) or sides == (theirs, ours) { return :breaks(earlier) }
  }

  (larger, smaller) = @by_size(ours, theirs)
  for id in @drafts[smaller].ids {
    word = @senses[id].word
    alike = @spellings.senses_with(word.spelling)
    if alike.any(other => @draft_of[other] == larger and @senses[other].word == word) {
      return :repeats_word(id)
    }
  }

  none
}

fn Regrouping.join(edit self, ruling: Ruling) {
  proved require ruling.verdict is :same
    and ruling.opened < @senses.size
    and ruling.selected < @senses.size
  proved require @draft_of[ruling.opened] != @draft_of[ruling.selected]
  proved require @can_join(@draft_of[ruling.opened], @draft_of[ruling.selected])
  claim @in_force == old @in_force + [ruling]

  (ours, theirs) = (@draft_of[ruling.opened], @draft_of[ruling.selected])
  name = joined_name(@drafts[ours].name, @drafts[theirs].name)
  (host, guest) = @by_size(ours, theirs)
  ids = replace(edit @drafts[guest].ids, [])
  sources = replace(edit @drafts[guest].sources, [])
  move(edit @draft_of, ids, host)
  @drafts[host].name = name
  @drafts[host].ids.append(ids)
  @drafts[host].sources.append(sources)
  @in_force.push(ruling)
}

fn move(edit draft_of: [Size], ids: [Size], to: Size) {
  claim every id, at in draft_of {
    at == if ids.has(id) { to } else { (old draft_of)[id] }
  }

  for id in ids { draft_of[id] = to }
}

fn joined_name(ours: Pair, theirs: Pair) -> Pair {
  if language_count(theirs) > language_count(ours) { theirs } else { ours }
}

fn language_count(name: Pair) -> Int {
  Int(not name.spanish.is_empty()) + Int(not name.english.is_empty())
}

// Returns the senses of this one's meaning that have its wording, itself among them.
fn Regrouping.twins_of(self, id: Size) -> List<Size> {
  require id < @senses.size
  claim has_no_repeats(result) and every other: Size { result.has(other) == @is_twin(other, id) }

  @spellings.senses_with(@senses[id].word.spelling).filter(other => {
    @draft_of[other] == @draft_of[id] and @senses[other].wording() == @senses[id].wording()
  })
}

spec fn Regrouping.is_twin(self, other: Size, id: Size) -> Bool {
  id < @draft_of.size and @is_in(other, @draft_of[id]) and @basis().read_alike(other, id)
}

spec fn Regrouping.can_take_out(self, opened: Size, selected: Size) -> Bool {
  not @is_twin(opened, selected) and every earlier in @in_force {
    if earlier.verdict is :same {
      @is_twin(earlier.opened, selected) == @is_twin(earlier.selected, selected)
    }
  }
}

fn Regrouping.refusal_to_take_out(self, opened: Size, selected: Size) -> Refusal? {
  claim (result is none) == @can_take_out(opened, selected)

  twins = @twins_of(selected)
  if twins.has(opened) { return :parts_twins }
  broken = try @in_force.first_where(earlier => {
    earlier.verdict is :same and twins.has(earlier.opened) != twins.has(earlier.selected)
  })

  :breaks(broken)
}

fn Regrouping.take_out(edit self, ruling: Ruling) {
  proved require ruling.verdict is :different
    and ruling.opened < @senses.size
    and ruling.selected < @senses.size
  proved require @draft_of[ruling.opened] == @draft_of[ruling.selected]
  proved require @can_take_out(ruling.opened, ruling.selected)
  claim @in_force == old @in_force + [ruling]

  twins = @twins_of(ruling.selected)

  // What these senses have kept from filling the meaning's gaps stays out after they've left.
  @enforce(@in_force.filter(each => twins.has(each.opened) or twins.has(each.selected)))

  @drafts[@draft_of[ruling.selected]].ids.retain(id => not twins.has(id))
  move(edit @draft_of, twins, @drafts.size)
  @drafts.push(Draft {
    name: @senses[ruling.selected].first_translations(),
    ids: twins,
    sources: [],
  })

  @in_force.push(ruling)
}

// The sense `id` and its twins are barred from the sources of the meaning that `other` is in.
spec fn Regrouping.bars(self, id: Size, other: Size) -> Bool {
  other < @draft_of.size
    and @draft_of[other] < @drafts.size
    and every source in @drafts[@draft_of[other]].sources {
      every twin: Size {
        if @is_twin(twin, id) { @basis().is_barred(source, twin) }
      }
    }
}

spec fn Regrouping.enforces(self, rulings: [Ruling]) -> Bool {
  every ruling in rulings {
    if ruling.verdict is :different {
      @bars(ruling.opened, ruling.selected) and @bars(ruling.selected, ruling.opened)
    }
  }
}

spec fn Regrouping.only_bars_more(self, before: Regrouping) -> Bool {
  identical(@drafts, before.drafts)
    and @draft_of == before.draft_of
    and @in_force == before.in_force
    and identical(@senses, before.senses)
    and identical(@grouped, before.grouped)
    and every source: Size {
      every id: Size {
        if before.basis().is_barred(source, id) { @basis().is_barred(source, id) }
      }
    }
}

// For each "different", bars each sense and its twins from filling the gaps of the other's meaning.
fn Regrouping.enforce(edit self, rulings: [Ruling]) {
  proved require every ruling in rulings { @in_force.has(ruling) }
  claim @only_bars_more(old self) and @enforces(rulings)

  for at, ruling in rulings {
    invariant @only_bars_more(old self) and @enforces(rulings[..at])

    if ruling.verdict is :different {
      @bar(ruling.opened, ruling.selected)
      @bar(ruling.selected, ruling.opened)
    }
  }
}

fn Regrouping.bar(edit self, id: Size, other: Size) {
  proved require @basis().is_contested(id)
  claim @only_bars_more(old self) and @bars(id, other)

  twins = @twins_of(id)
  spec before = @basis()
  add_to_each(edit @barred, @drafts[@draft_of[other]].sources, twins)
  prove every _, ids in @barred {
    every each in ids { before.is_contested(each) }
  }

  prove every each: Size { before.is_contested(each) == @basis().is_contested(each) }
}

fn add_to_each(edit barred: Map<Size, Set<Size>>, sources: [Size], ids: [Size]) {
  claim every source: Size {
    barred.has(source) == ((old barred).has(source) or sources.has(source))
  }

  claim every source, now in barred {
    every id: Size {
      now.has(id)
        == (((old barred).get(source) is some(before) and before.has(id))
          or (sources.has(source) and ids.has(id)))
    }
  }

  for source in sources { barred.get_or_insert(source, Set()).extend(ids) }
}

// Returns the meanings that the decisions have left, in no particular order.
pub fn Regrouping.finish(edit self) -> List<Meaning> {
  claim @in_force == old @in_force
  claim divide(result, @senses) and every each in result { @basis().allows(each) }

  // This waits for the end, so that it also covers the meanings that were joined after a ruling.
  @enforce(@in_force)
  narrowed = @narrowed_coverages()

  decided =
    Set.of(@in_force.flat_map(ruling => [@draft_of[ruling.opened], @draft_of[ruling.selected]]))
  var meanings = List<Meaning>()
  for at, draft in @drafts {
    invariant every each in meanings { @basis().allows(each) }
    invariant every each in meanings {
      every id in each.ids { @draft_of[id] < at }
    }

    invariant every id, place in @draft_of {
      place >= at or any each in meanings { each.ids.has(id) }
    }

    invariant every i in 0..meanings.size {
      every j in 0..i {
        every id in meanings[i].ids { not meanings[j].ids.has(id) }
      }
    }

    if draft.ids.is_empty() { continue }
    prove decided.has(at) == @is_decided(at)
    prove if not decided.has(at) { @basis().allows(@grouped[at]) } by {
      an_undecided_meaning_is_allowed(@basis(), at)
    }

    meanings.push(if decided.has(at) { @meaning_at(at, narrowed) } else { @grouped[at] })
  }

  meanings
}

spec fn Regrouping.are_narrowed(self, narrowed: Map<Size, Coverage>) -> Bool {
  (every source: Size { narrowed.has(source) == @barred.has(source) })
    and every source, coverage in narrowed { @is_left_of(coverage, source) }
}

spec fn Regrouping.is_left_of(self, coverage: Coverage, source: Size) -> Bool {
  every key: Text { coverage.keys.has(key) == @is_left_in(key, source) }
}

spec fn Regrouping.is_left_in(self, key: Text, source: Size) -> Bool {
  any id in 0..@senses.size {
    @senses[id].word.region == key and @basis().still_fills(id, source)
  }
}

// Returns what's left of the coverage of each source that has barred senses.
fn Regrouping.narrowed_coverages(self) -> Map<Size, Coverage> {
  claim @are_narrowed(result)

  if @barred.is_empty() { return Map() }
  sources = @barred.keys()
  groups = sources.map(source => @grouped[source].cluster(@senses))
  names = sources.map(source => @grouped[source].name)
  coverages = coverage.coverages(@barred.values(), groups, names, @senses)
  var narrowed = Map<Size, Coverage>()
  prove every at, source in sources { @is_left_of(coverages[at], source) }
  for at, source in sources {
    invariant every each: Size { narrowed.has(each) == sources[..at].has(each) }
    invariant every each, coverage in narrowed { @is_left_of(coverage, each) }

    narrowed[source] = coverages[at]
  }

  narrowed
}

fn Regrouping.meaning_at(self, at: Size, narrowed: Map<Size, Coverage>) -> Meaning {
  proved require at < @drafts.size
    and @is_decided(at)
    and @are_narrowed(narrowed)
    and @enforces(@in_force)
  claim @basis().allows(result) and every id: Size { result.ids.has(id) == @is_in(id, at) }

  draft = @drafts[at]
  var coverage = Coverage.of_senses(draft.ids, @senses)
  for done, source in draft.sources {
    invariant every key: Text {
      coverage.keys.has(key)
        == ((any id in draft.ids { @senses[id].word.region == key })
          or any each in draft.sources[..done] { @is_left_in(key, each) })
    }

    left = narrowed.get(source) else @grouped[source].coverage
    prove @is_left_of(left, source)
    coverage.add_all(left)
  }

  made = Meaning { name: draft.name, ids: draft.ids.sorted(), coverage, sources: draft.sources }
  prove every id: Size { made.ids.has(id) == @is_in(id, at) }
  prove every id: Size {
    @basis().fills(id, made)
      == (draft.ids.has(id) or any each in draft.sources { @basis().still_fills(id, each) })
  }

  prove every key: Text {
    made.coverage.keys.has(key) == @basis().is_recorded(made, key)
  }

  prove @basis().is_decided(made.ids)
  prove every ruling in @in_force { @basis().obeys(made, ruling) } by {
    a_draft_obeys(self, at, made, ruling)
  }

  made
}

proof fn a_draft_obeys(regrouping: Regrouping, at: Size, made: Meaning, ruling: Ruling) {
  require at < regrouping.drafts.size, made.sources == regrouping.drafts[at].sources
  require every id: Size { made.ids.has(id) == regrouping.is_in(id, at) }
  require regrouping.in_force.has(ruling), regrouping.enforces(regrouping.in_force)
  claim regrouping.basis().obeys(made, ruling)
}
