// The state of the interface, and what the editor can do to it. This knows nothing about the
// screen.
import ./thesaurus { Hit, Thesaurus }

// The state is copied for every key, so its long lists are Frozen.
pub type App {
  pub readonly query: Text = "",
  pub readonly hits: Frozen<List<Hit>>,
  pub selected_hit: Size = 0,
}

pub fn App.new(book: Thesaurus) -> App { App { hits: Frozen.of(book.find("")) } }

pub fn App.search(edit self, book: Thesaurus, query: Str) {
  @query = query
  @hits = Frozen.of(book.find(query))
  @selected_hit = 0
}
