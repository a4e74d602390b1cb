// Applies an editor's decisions, in order, to the meanings that the translations gave.
import ./decision { Citation, Decision, Outcome, Refusal, Ruling }
import ./gloss
import ./meaning { Meaning }
import ./regions
import ./sense { Pair, Sense }
import ./spelling_index { SpellingIndex }

// A meaning while decisions are being applied. Its `ids` are in no order, and there are none once
// it has been joined to another. `sources` are as in a Meaning.
data Draft { name: Pair, ids: List<Size>, sources: List<Size> }

// `grouped` are the meanings before any decision. Each starts as the draft at the same place.
pub type Regrouping {
  drafts: List<Draft>,
  draft_of: List<Size>,
  in_force: List<Ruling> = [],
  grouped: [Meaning],
  senses: [Frozen<Sense>],
  spellings: read SpellingIndex,
}

pub fn Regrouping.new(
  grouped: [Meaning],
  senses: [Frozen<Sense>],
  spellings: SpellingIndex,
) -> Regrouping {
  Regrouping {
    drafts: List.filled_by(grouped.size, at => Draft {
      name: grouped[at].name,
      ids: grouped[at].ids,
      sources: [at],
    }),
    draft_of: meaning.places_in(grouped, senses),
    grouped,
    senses,
    spellings,
  }
}

pub fn Regrouping.apply(edit self, decision: Decision) -> Outcome {
  opened = @find(decision.opened) else return :set_aside(:no_such_sense(decision.opened))
  selected = @find(decision.selected) else return :set_aside(:no_such_sense(decision.selected))
  ruling = Ruling { verdict: decision.verdict, opened, selected }
  (ours, theirs) = (@draft_of[opened], @draft_of[selected])
  if ours != theirs {
    if @refusal_to_join(ours, theirs) is some(refusal) { return :set_aside(refusal) }
    @join(ours, theirs)
  }

  @in_force.push(ruling)
  :in_force(ruling)
}

fn Regrouping.find(self, citation: Citation) -> Size? {
  @spellings.senses_with(gloss.comparable(citation.form))
    .first_where(id => citation.cites(@senses[id]))
}

// Returns the larger draft's place first. Work that goes through the smaller one stays quick when
// many decisions are about one very large meaning.
fn Regrouping.by_size(self, a: Size, b: Size) -> (Size, Size) {
  if @drafts[a].ids.size >= @drafts[b].ids.size { (a, b) } else { (b, a) }
}

fn Regrouping.refusal_to_join(self, ours: Size, theirs: Size) -> Refusal? {
  (larger, smaller) = @by_size(ours, theirs)
  for id in @drafts[smaller].ids {
    word = @senses[id].word
    alike = @spellings.senses_with(word.spelling)
    if alike.any(other => @draft_of[other] == larger and @senses[other].word == word) {
      return :repeats_word(id)
    }
  }

  none
}

fn Regrouping.join(edit self, ours: Size, theirs: Size) {
  name = joined_name(@drafts[ours].name, @drafts[theirs].name)
  (host, guest) = @by_size(ours, theirs)
  ids = replace(edit @drafts[guest].ids, [])
  sources = replace(edit @drafts[guest].sources, [])
  for id in ids { @draft_of[id] = host }
  @drafts[host].name = name
  @drafts[host].ids.append(ids)
  @drafts[host].sources.append(sources)
}

fn joined_name(ours: Pair, theirs: Pair) -> Pair {
  if language_count(theirs) > language_count(ours) { theirs } else { ours }
}

fn language_count(name: Pair) -> Int {
  Int(not name.spanish.is_empty()) + Int(not name.english.is_empty())
}

// Returns the meanings that the decisions have left, in no particular order.
pub fn Regrouping.meanings(self) -> List<Meaning> {
  decided =
    Set.of(@in_force.flat_map(ruling => [@draft_of[ruling.opened], @draft_of[ruling.selected]]))
  var meanings = List<Meaning>()
  for at, draft in @drafts {
    if draft.ids.is_empty() { continue }
    meanings.push(if decided.has(at) { @finish(draft) } else { @grouped[at] })
  }

  meanings
}

fn Regrouping.finish(self, draft: Draft) -> Meaning {
  var coverage = regions.Coverage.of_senses(draft.ids, @senses)
  for source in draft.sources { coverage.add_all(@grouped[source].coverage) }
  Meaning { name: draft.name, ids: draft.ids.sorted(), coverage, sources: draft.sources }
}
