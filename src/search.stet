// Finds senses by what an editor types, in any of the three languages. Searching forgives accents
// and spelling systems, but that never affects a link, a cluster or how a form is shown.
import text_search
import ./gloss { Language }
import ./sense { Sense }

// How well a query fits, the best first.
pub type Fit = exact | unaccented | respelled | whole_word | word_start | inside

pub type Field = quechua | translation(Language)

pub data Match { id: Size, fit: Fit, field: Field }

// A form or a translation, with the senses that have it. `plain` has a space at each end, so that
// the edges of words can be searched for.
data Entry { text: Text, plain: Text, respelled: Text?, field: Field, ids: List<Size> }

pub type SearchIndex { entries: List<Entry> }

pub fn SearchIndex.new(senses: [Frozen<Sense>]) -> SearchIndex {
  var ids_by_text = Map<(Field, Text), List<Size>>()
  for id, sense in senses {
    ids_by_text.get_or_insert((:quechua, sense.word.spelling), []).push(id)
    for language in Language.all {
      for text in searchable(sense.gloss(language)) {
        ids_by_text.get_or_insert((:translation(language), text), []).push(id)
      }
    }
  }

  SearchIndex {
    entries: ids_by_text.map(((field, text), ids) => Entry {
      text,
      plain: " {plain(text)} ",
      respelled: if field is :quechua { respell(plain(text)) } else { none },
      field,
      ids,
    }),
  }
}

// A translation can be typed with its lead-in or without, as "to eat" or "eat".
fn searchable(cell: gloss.Gloss) -> List<Text> {
  var texts = copy cell.translations
  for part in gloss.split_cell(cell.recorded) {
    words = gloss.words_in(part)
    if not words.is_empty() { texts.push_unique(words.join(" ")) }
  }

  texts
}

// Returns the matches, the best fits first. A sense appears once for each text of its that matches.
pub fn SearchIndex.find(self, query: Str) -> List<Match> {
  typed = Query.new(query)
  var matches = List<Match>()
  for entry in @entries {
    fit = typed.fit(entry) else continue
    for id in entry.ids { matches.push(Match { id, fit, field: entry.field }) }
  }

  matches.sort_by_int(found => Int(found.fit))
  matches
}

// The forms of a query that are compared with each entry.
data Query { text: Text, translations: List<Text>, plain: Text, respelled: Text }

fn Query.new(query: Str) -> Query {
  Query {
    text: gloss.comparable(query),
    translations: Language.all.map(language => gloss.normal_form(language, query)),
    plain: plain(query),
    respelled: respell(plain(query)),
  }
}

fn Query.fit(self, entry: Entry) -> Fit? {
  if entry.text == @text { return :exact }
  if entry.field is :translation(language) and entry.text == @translations[Int(language)] {
    return :exact
  }

  // Punctuation alone would otherwise be inside everything, but symbols are a translation's words.
  if @plain.is_empty() {
    :translation(language) = entry.field else return none
    symbols = @translations[Int(language)]
    return if not symbols.is_empty() and entry.text.contains(symbols) { :whole_word } else { none }
  }

  is_inside = entry.plain.contains(@plain)
  if is_inside and entry.plain.trim() == @plain { return :unaccented }
  if entry.respelled is some(respelled) and respelled == @respelled { return :respelled }
  if not is_inside { return none }
  if entry.plain.contains(" {@plain} ") { return :whole_word }
  if entry.plain.contains(" {@plain}") { :word_start } else { :inside }
}

// Drops capitals, accents, apostrophes, punctuation and symbols.
fn plain(text: Str) -> Text {
  words = gloss.words_in(text).filter(word => not gloss.is_symbol_word(word))
  text_search.fold(words.join(" ").replace("'", ""))
}

// These are applied in order. They hide the differences between three and five vowels, between
// Spanish-based and modern letters, and between plain and aspirated stops. Capitals stand for the
// two-letter consonants, to keep later rules off their letters.
const respellings: [(Str, Str)] = [
  (" ", ""),
  ("e", "i"),
  ("o", "u"),
  ("ch", "C"),
  ("Ch", "C"),
  ("sh", "S"),
  ("Cua", "Cwa"),
  ("hua", "wa"),
  ("hui", "wi"),
  ("y", "i"),
  ("w", "u"),
  ("j", "h"),
  ("q", "k"),
  ("c", "k"),
  ("kk", "k"),
  ("kh", "k"),
  ("ph", "p"),
  ("th", "t"),
  ("kui", "ki"),
]

// Returns a key that the usual spellings of one Quechua word share, such as quilla and killa.
fn respell(plain_text: Str) -> Text {
  var key = Text(plain_text)
  for (from, to) in respellings {
    if key.contains(from) { key = key.replace(from, to) }
  }

  key
}
