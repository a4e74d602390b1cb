// Applies an editor's decisions, in order, to the meanings that the translations gave.
import ./cluster { Cluster }
import ./decision { Citation, Decision, Outcome, Refusal, Ruling }
import ./gloss
import ./meaning { Meaning }
import ./regions { Coverage }
import ./sense { Pair, Sense }
import ./spelling_index { SpellingIndex }

// A meaning while decisions are being applied. Its `ids` are in no order, and there are none once
// it has been joined to another. `sources` are as in a Meaning.
data Draft { name: Pair, ids: List<Size>, sources: List<Size> }

// `grouped` are the meanings before any decision. Each starts as the draft at the same place.
// `barred` has the senses that no longer fill the gaps of the one at each place.
pub type Regrouping {
  drafts: List<Draft>,
  draft_of: List<Size>,
  in_force: List<Ruling> = [],
  barred: Map<Size, Set<Size>> = Map(),
  grouped: [Meaning],
  senses: [Frozen<Sense>],
  spellings: read SpellingIndex,
}

pub fn Regrouping.new(
  grouped: [Meaning],
  senses: [Frozen<Sense>],
  spellings: SpellingIndex,
) -> Regrouping {
  Regrouping {
    drafts: List.filled_by(grouped.size, at => Draft {
      name: grouped[at].name,
      ids: grouped[at].ids,
      sources: [at],
    }),
    draft_of: meaning.places_in(grouped, senses),
    grouped,
    senses,
    spellings,
  }
}

pub fn Regrouping.apply(edit self, decision: Decision) -> Outcome {
  opened = @find(decision.opened) else return :set_aside(:no_such_sense(decision.opened))
  selected = @find(decision.selected) else return :set_aside(:no_such_sense(decision.selected))
  ruling = Ruling { verdict: decision.verdict, opened, selected }
  (ours, theirs) = (@draft_of[opened], @draft_of[selected])
  match ruling.verdict {
    :same => if ours != theirs {
      if @refusal_to_join(ours, theirs) is some(refusal) { return :set_aside(refusal) }
      @join(ours, theirs)
    }
    :different => if ours == theirs {
      if @refusal_to_take_out(opened, selected) is some(refusal) { return :set_aside(refusal) }
      @take_out(selected)
    }
  }

  @in_force.push(ruling)
  :in_force(ruling)
}

fn Regrouping.find(self, citation: Citation) -> Size? {
  @spellings.senses_with(gloss.comparable(citation.form))
    .first_where(id => citation.cites(@senses[id]))
}

// Returns the larger draft's place first. Work that goes through the smaller one stays quick when
// many decisions are about one very large meaning.
fn Regrouping.by_size(self, a: Size, b: Size) -> (Size, Size) {
  if @drafts[a].ids.size >= @drafts[b].ids.size { (a, b) } else { (b, a) }
}

fn Regrouping.refusal_to_join(self, ours: Size, theirs: Size) -> Refusal? {
  for earlier in @in_force {
    sides = (@draft_of[earlier.opened], @draft_of[earlier.selected])
    if sides == (ours, theirs) or sides == (theirs, ours) { return :breaks(earlier) }
  }

  (larger, smaller) = @by_size(ours, theirs)
  for id in @drafts[smaller].ids {
    word = @senses[id].word
    alike = @spellings.senses_with(word.spelling)
    if alike.any(other => @draft_of[other] == larger and @senses[other].word == word) {
      return :repeats_word(id)
    }
  }

  none
}

fn Regrouping.join(edit self, ours: Size, theirs: Size) {
  name = joined_name(@drafts[ours].name, @drafts[theirs].name)
  (host, guest) = @by_size(ours, theirs)
  ids = replace(edit @drafts[guest].ids, [])
  sources = replace(edit @drafts[guest].sources, [])
  for id in ids { @draft_of[id] = host }
  @drafts[host].name = name
  @drafts[host].ids.append(ids)
  @drafts[host].sources.append(sources)
}

fn joined_name(ours: Pair, theirs: Pair) -> Pair {
  if language_count(theirs) > language_count(ours) { theirs } else { ours }
}

fn language_count(name: Pair) -> Int {
  Int(not name.spanish.is_empty()) + Int(not name.english.is_empty())
}

// Returns the senses of this one's meaning that have its wording, itself among them.
fn Regrouping.twins_of(self, id: Size) -> List<Size> {
  @spellings.senses_with(@senses[id].word.spelling).filter(other => {
    @draft_of[other] == @draft_of[id] and @senses[other].wording() == @senses[id].wording()
  })
}

fn Regrouping.refusal_to_take_out(self, opened: Size, selected: Size) -> Refusal? {
  twins = @twins_of(selected)
  if twins.has(opened) { return :parts_twins }
  broken = try @in_force.first_where(earlier => {
    earlier.verdict is :same and twins.has(earlier.opened) != twins.has(earlier.selected)
  })

  :breaks(broken)
}

fn Regrouping.take_out(edit self, selected: Size) {
  twins = @twins_of(selected)

  // What these senses have kept from filling the meaning's gaps stays out after they've left.
  for earlier in @in_force.filter(each => twins.has(each.opened) or twins.has(each.selected)) {
    @enforce(earlier)
  }

  @drafts[@draft_of[selected]].ids.retain(id => not twins.has(id))
  for id in twins { @draft_of[id] = @drafts.size }
  @drafts.push(Draft { name: @senses[selected].first_translations(), ids: twins, sources: [] })
}

// For a "different", bars each sense and its twins from filling the gaps of the other's meaning.
fn Regrouping.enforce(edit self, ruling: Ruling) {
  if ruling.verdict is :different {
    @bar(ruling.opened, @draft_of[ruling.selected])
    @bar(ruling.selected, @draft_of[ruling.opened])
  }
}

fn Regrouping.bar(edit self, id: Size, draft: Size) {
  twins = @twins_of(id)
  for source in @drafts[draft].sources { @barred.get_or_insert(source, Set()).extend(twins) }
}

// Returns the meanings that the decisions have left, in no particular order.
pub fn Regrouping.finish(edit self) -> List<Meaning> {
  // This waits for the end, so that it also covers the meanings that were joined after a ruling.
  for ruling in copy @in_force { @enforce(ruling) }
  narrowed = @narrowed_coverages()

  decided =
    Set.of(@in_force.flat_map(ruling => [@draft_of[ruling.opened], @draft_of[ruling.selected]]))
  var meanings = List<Meaning>()
  for at, draft in @drafts {
    if draft.ids.is_empty() { continue }
    meanings.push(if decided.has(at) { @meaning_from(draft, narrowed) } else { @grouped[at] })
  }

  meanings
}

// Returns what's left of the coverage of each source that has barred senses.
fn Regrouping.narrowed_coverages(self) -> Map<Size, Coverage> {
  if @barred.is_empty() { return Map() }
  sources = @barred.keys()
  groups = sources.map(source => Cluster.again(@grouped[source].ids, @senses))
  names = sources.map(source => @grouped[source].name)
  coverages = regions.coverages_without(@barred.values(), groups, names, @senses)
  var narrowed = Map<Size, Coverage>()
  for at, source in sources { narrowed[source] = coverages[at] }
  narrowed
}

fn Regrouping.meaning_from(self, draft: Draft, narrowed: Map<Size, Coverage>) -> Meaning {
  var coverage = Coverage.of_senses(draft.ids, @senses)
  for source in draft.sources {
    coverage.add_all(narrowed.get(source) else @grouped[source].coverage)
  }

  Meaning { name: draft.name, ids: draft.ids.sorted(), coverage, sources: draft.sources }
}
