// The state of the interface, and what the editor can do to it. This knows nothing about the
// screen.
import io
import ./decision { Citation, Decision, Setback, Verdict }
import ./decision_file { DecisionFile }
import ./gap_list { InTheWay, Inputs }
import ./regions { Filter }
import ./thesaurus { Hit, Thesaurus }
import ./visit { Visit }

// An earlier visit, to go back to: the sense that was open, and the one that was selected.
data Step { id: Size, selected_id: Size }

// The list of decisions, in which `selected` counts from the newest.
pub data Review { selected: Size = 0, setback: Setback? = none }

// What came of saving the list.
pub type Notice = saved(count: Size, file_name: Text) | refused(InTheWay) | failed(io.Error)

// The state is copied for every key, so its large parts are Frozen.
pub type App {
  pub readonly book: Frozen<Thesaurus>,
  dictionary: Path,
  pub readonly file: DecisionFile? = none,  // Without one, nothing can be decided.
  pub readonly query: Text = "",
  pub readonly filter: Filter = :all,
  pub selected_filter: Size? = none,  // This is none unless the filter dialog is open.
  pub readonly hits: Frozen<List<Hit>>,
  pub readonly selected_hit: Size = 0,
  pub readonly notice: Notice? = none,
  pub visit: Visit? = none,    // This is none on the search screen.
  pub review: Review? = none,  // While there's one, it covers the search or the visit.
  trail: List<Step> = [],
}
  // The decisions that are shown are always those that were last read or saved.
  claim if @file is some(file) { @book.decisions == file.decisions.value }

pub fn App.new(take book: Thesaurus, take dictionary: Path) -> App {
  claim result.hits.value == result.book.find(result.query, result.filter)

  App { hits: Frozen.of(book.find("")), book: Frozen.of(book), dictionary }
}

// Starts with the file's decisions, and saves new ones there.
pub fn App.with_file(book: Thesaurus, take dictionary: Path, take file: DecisionFile) -> App {
  claim result.hits.value == result.book.find(result.query, result.filter)

  App { ..App.new(book.with_decisions(file.decisions.value), dictionary), file }
}

pub fn App.search(edit self, query: Str) {
  claim @query == query and @filter == old @filter and @hits.value == @book.find(query, @filter)

  if query != @query { @notice = none }
  @query = query
  @hits = Frozen.of(@book.find(query, @filter))
  @select_hit(0)
}

pub fn App.select_hit(edit self, at: Size) {
  if at != @selected_hit { @notice = none }
  @selected_hit = at
}

pub fn App.open_filters(edit self) { @selected_filter = @book.filters().find(@filter) }

pub fn App.choose_filter(edit self) {
  claim if old @selected_filter is not none { @hits.value == @book.find(@query, @filter) }

  chosen = @selected_filter.take() else return
  filter = @book.filters()[chosen]
  if filter != @filter { @notice = none }
  @filter = filter
  @search(@query)
}

pub fn App.save_list(edit self) {
  claim before gap_list.save(book, hits, region, _) {
    identical(book, old @book.value)
      and hits == old @hits.value
      and old @filter == :missing_for(region)
  }

  claim if @notice is some(:saved(count, _)) { count == @hits.size and gap_list.save returned _ }
  claim identical(self, App { ..old self, notice: @notice })

  :missing_for(region) = @filter else panic("the key is only offered for a region's gaps")
  inputs = Inputs { dictionary: @dictionary, decisions: @file?.path }
  file_name = gap_list.save(@book, @hits, region, inputs) catch e {
    @notice = match e {
      InTheWay(obstacle) => :refused(obstacle)
      io.Error(cause) => :failed(cause)
    }

    return
  }

  @notice = :saved(@hits.size, file_name)
}

// Opens the selected meaning, at the word that the search found. If it's a region's gap, the
// selection starts on that region's closest word, which may turn out to fill it.
pub fn App.open_hit(edit self) {
  hit = @hits.get(@selected_hit) else return
  var opened = Visit.new(@book, @sense_found(hit))
  if @filter is :missing_for(region)
      and opened.rows.find_where(
        row => row.link is not none and @book.senses[row.id].word.region == region.key
      ) is some(at) {
    opened.selected = at
  }

  @visit = opened
}

fn App.sense_found(self, hit: Hit) -> Size { hit.best?.id else @book.meanings[hit.meaning].ids[0] }

pub fn App.follow_link(edit self) {
  current = @visit else return
  @move_to(current.selected_row().id)
}

pub fn App.visit_other_meaning(edit self) {
  current = @visit else return
  if current.other_meanings.first() is some(id) { @move_to(id) }
}

fn App.move_to(edit self, id: Size) {
  current = @visit else return
  if id == current.id { return }
  @trail.push(Step { id: current.id, selected_id: current.selected_row().id })
  @visit = Visit.new(@book, id)
}

pub fn App.go_back(edit self) {
  step = @trail.pop() else return @close_visit()
  var earlier = Visit.new(@book, step.id)
  earlier.select(step.selected_id)
  @visit = earlier
}

pub fn App.close_visit(edit self) {
  @visit = none
  @trail.clear()
}

// Decides about the opened word and the selected one.
pub fn App.decide(edit self, verdict: Verdict) {
  current = @visit else return
  selected = current.selected_row().id
  if selected == current.id or current.verdicts.get(selected) == verdict { return }
  decided = @book.with_decisions(
    @book.decisions + [
      Decision {
        verdict,
        opened: Citation.of(@book.senses[current.id]),
        selected: Citation.of(@book.senses[selected]),
      },
    ]
  )

  setback: Setback? = if decided.outcomes.last() is some(:set_aside(refusal)) {
    :refused(refusal)
  } else {
    @save_and_show(decided)
  }

  if edit @visit is some(shown) { shown.setback = setback }
}

// Withdraws the decision that's selected in the review, and applies the rest afresh.
pub fn App.withdraw(edit self) {
  review = @review else return
  var rest = copy @book.decisions
  _ = rest.remove(rest.size - 1 - review.selected)
  setback = @save_and_show(@book.with_decisions(rest))

  // After the oldest has gone, the selection moves up to the one that's now last.
  last = max(@book.decisions.size - 1, 0)
  @review = Review { selected: min(review.selected, last), setback }
}

// Nothing changes unless the decisions are saved. The editor stays with the same senses, as far as
// they're still listed.
fn App.save_and_show(edit self, take decided: Thesaurus) -> Setback? {
  claim if result is none {
    identical(@book.value, decided) and @hits.value == @book.find(@query, @filter)
  } else {
    identical(self, old self)
  }

  found = @hits.get(@selected_hit).map(hit => @sense_found(hit))
  edit file = @file else panic("the keys are only offered with a file")
  file.save(decided.decisions) catch e { return :not_saved("{e}") }
  @book = Frozen.of(decided)
  @notice = none  // A list that was saved may no longer be the one on the screen.

  @hits = Frozen.of(@book.find(@query, @filter))
  if found is some(id)
      and @hits.find_where(hit => hit.meaning == @book.meaning_of[id]) is some(at) {
    @selected_hit = at
  }

  if @visit is some(current) {
    var again = Visit.new(@book, current.id)
    again.select(current.selected_row().id)
    @visit = again
  }

  none
}
