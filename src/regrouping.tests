import ./dictionary
import ./fixtures { decided, id_of }
import ./thesaurus { Thesaurus }
import ./widgets

// Describes a meaning by its name, its number of senses and its gaps.
fn summary(book: Thesaurus, at: Size) -> Text {
  missing = widgets.or_dash(book.gaps(at).map(region => region.name).join(", "))
  "{widgets.title_of(book.meanings[at])} | {book.meanings[at].ids.size} | missing: {missing}"
}

fn summary_of(book: Thesaurus, name: Str) -> Text {
  summary(book, book.meaning_of[id_of(book, name)])
}

fn outline(book: Thesaurus) -> List<Text> {
  List.filled_by(book.meanings.size, at => summary(book, at))
}

fn refusals(book: Thesaurus) -> List<Refusal?> {
  book.outcomes.map(outcome => if outcome is :set_aside(refusal) { refusal } else { none })
}

test "joining pukyu's two meanings closes its false gaps" {
  book = decided(fixtures.sample(), [(:same, "pukyu Cusco", "pukyu Áncash")])
  expect book.meanings.size == 58 and refusals(book) == [none]
  expect book.regions.map(region => book.count(:missing_for(region))) == [20, 14, 35, 4, 28]
  expect summary_of(book, "pukyu Áncash")
    == "manantial · spring of water | 3 | missing: Cochabamba, Imbabura"
  expect book.other_meanings(id_of(book, "pukyu Cusco")).is_empty()
  expect outline(book.with_decisions([])) == outline(fixtures.sample())
}

test "a joined meaning has the opened word's name, unless the other has more languages" {
  pukyu = decided(fixtures.sample(), [(:same, "pukyu Áncash", "pukyu Cusco")])
  expect summary_of(pukyu, "pukyu Cusco").starts_with("manantial · spring | 3")
  laqhi = decided(fixtures.sample(), [(:same, "laqhi Cochabamba", "raphi Cusco")])
  expect summary_of(laqhi, "laqhi Cochabamba") == "hoja · leaf | 4 | missing: Ayacucho"
  halves = decided(fixtures.waters(), [(:same, "yacu Junín", "unu Cusco")])
  expect summary_of(halves, "unu Cusco") == "— · water | 2 | missing: —"
}

test "whatever filled a gap of either meaning fills it for the whole, and nothing else does" {
  book = fixtures.of_rows([
    "yaku,Puno,agua,water",
    "unu,Cusco,agua,",
    "para,Pasco,lluvia; agua,rain",
    "unu,Junín,,water",
  ])
  expect summary_of(decided(book, [(:same, "yaku Puno", "unu Cusco")]), "yaku Puno")
    == "agua · water | 2 | missing: Junín"
}

test "confirming a meaning changes nothing" {
  book = decided(fixtures.sample(), [(:same, "raphi Cusco", "rapra Áncash")])
  expect outline(book) == outline(fixtures.sample()) and refusals(book) == [none]
}

test "a meaning never gets two senses of one word" {
  book = decided(fixtures.sample(), [
    (:same, "laqhi Cochabamba", "raphi Cusco"),
    (:same, "laqhi Cochabamba", "panka Imbabura página; hoja"),
  ])
  expect book.meanings.size == 58
  expect refusals(book) is [none, some(:repeats_word(id))] and book.senses[id].form == "panka"
}

test "a decision follows its senses when the rows move" {
  decisions = decided(fixtures.sample(), [(:same, "pukyu Cusco", "pukyu Áncash")]).decisions
  text = fixtures.sample_text()
  expect fixtures.of_rows(text.lines()[1..].reversed()).with_decisions(decisions).meanings.size
    == 58
}

test "a decision is set aside if any of a sense's four values has changed" {
  [decision] = decided(fixtures.sample(), [(:same, "pukyu Cusco", "pukyu Áncash")]).decisions
    else panic("there's one decision")
  row = each(
    "Pukyu,Áncash,manantial,spring",
    "pukyu,Ancash,manantial,spring",
    "pukyu,Áncash,el manantial,spring",
    "pukyu,Áncash,manantial,spring; well",
  )
  text = fixtures.sample_text().replace("pukyu,Áncash,manantial,spring", row)
  book = Thesaurus(dictionary.parse(text)).with_decisions([decision])
  expect book.meanings.size == 59 and refusals(book) == [:no_such_sense(decision.selected)]
}
