import ./dictionary
import ./fixtures { decided, id_of }
import ./model
import ./screen_text
import ./thesaurus { Thesaurus }

// Describes a meaning by its name, its number of senses and its gaps.
fn summary(book: Thesaurus, at: Size) -> Text {
  missing = fixtures.names_or_dash(book.gaps(at))
  "{screen_text.title_of(book.meanings[at])} | {book.meanings[at].ids.size} | missing: {missing}"
}

fn summary_of(book: Thesaurus, name: Str) -> Text {
  summary(book, book.meaning_of[id_of(book, name)])
}

fn outline(book: Thesaurus) -> List<Text> {
  List.filled_by(book.meanings.size, at => summary(book, at))
}

fn refusals(book: Thesaurus) -> List<Refusal?> {
  book.outcomes.map(outcome => if outcome is :set_aside(refusal) { refusal } else { none })
}

test "joining pukyu's two meanings closes its false gaps" {
  book = decided(fixtures.sample(), [(:same, "pukyu Cusco", "pukyu Áncash")])
  expect book.meanings.size == 58 and refusals(book) == [none]
  expect book.regions.map(region => book.count(:missing_for(region))) == [20, 14, 35, 4, 28]
  expect summary_of(book, "pukyu Áncash")
    == "manantial · spring of water | 3 | missing: Cochabamba, Imbabura"
  expect book.other_meanings(id_of(book, "pukyu Cusco")).is_empty()
  expect outline(book.with_decisions([])) == outline(fixtures.sample())
}

test "a joined meaning has the opened word's name, unless the other has more languages" {
  pukyu = decided(fixtures.sample(), [(:same, "pukyu Áncash", "pukyu Cusco")])
  expect summary_of(pukyu, "pukyu Cusco").starts_with("manantial · spring | 3")
  laqhi = decided(fixtures.sample(), [(:same, "laqhi Cochabamba", "raphi Cusco")])
  expect summary_of(laqhi, "laqhi Cochabamba") == "hoja · leaf | 4 | missing: Ayacucho"
  halves = decided(fixtures.waters(), [(:same, "yacu Junín", "unu Cusco")])
  expect summary_of(halves, "unu Cusco") == "— · water | 2 | missing: —"
}

test "whatever filled a gap of either meaning fills it for the whole, and nothing else does" {
  book = fixtures.of_rows([
    "yaku,Puno,agua,water",
    "unu,Cusco,agua,",
    "para,Pasco,lluvia; agua,rain",
    "unu,Junín,,water",
  ])
  expect summary_of(decided(book, [(:same, "yaku Puno", "unu Cusco")]), "yaku Puno")
    == "agua · water | 2 | missing: Junín"
}

test "confirming a meaning changes nothing" {
  book = decided(fixtures.sample(), [(:same, "raphi Cusco", "rapra Áncash")])
  expect outline(book) == outline(fixtures.sample()) and refusals(book) == [none]
}

test "a meaning never gets two senses of one word" {
  book = decided(fixtures.sample(), [
    (:same, "laqhi Cochabamba", "raphi Cusco"),
    (:same, "laqhi Cochabamba", "panka Imbabura página; hoja"),
  ])
  expect book.meanings.size == 58
  expect refusals(book) is [none, some(:repeats_word(id))] and book.senses[id].form == "panka"
}

test "a decision follows its senses when the rows move" {
  decisions = decided(fixtures.sample(), [(:same, "pukyu Cusco", "pukyu Áncash")]).decisions
  text = fixtures.sample_text()
  expect fixtures.of_rows(text.lines()[1..].reversed()).with_decisions(decisions).meanings.size
    == 58
}

test "a decision is set aside if any of a sense's four values has changed" {
  [decision] = decided(fixtures.sample(), [(:same, "pukyu Cusco", "pukyu Áncash")]).decisions
    else panic("there's one decision")
  row = each(
    "Pukyu,Áncash,manantial,spring",
    "pukyu,Ancash,manantial,spring",
    "pukyu,Áncash,el manantial,spring",
    "pukyu,Áncash,manantial,spring; well",
  )
  text = fixtures.sample_text().replace("pukyu,Áncash,manantial,spring", row)
  book = Thesaurus(dictionary.parse(text)).with_decisions([decision])
  expect book.meanings.size == 59 and refusals(book) == [:no_such_sense(decision.selected)]
}

const plant = "especie de planta · kind of plant"

test "a sense is taken out with its twins, and neither side fills the other's gaps" {
  expect outline(fixtures.plants()) == ["{plant} | 4 | missing: —"]
  book = decided(fixtures.plants(), [(:different, "ichu Áncash", "qiwa Cusco")])
  expect book.meanings.size == 2
  expect summary_of(book, "qiwa Puno") == "{plant} | 2 | missing: Áncash, Junín"
  expect summary_of(book, "uqsha Junín") == "{plant} | 2 | missing: Cusco, Puno"
}

test "what's taken out has its first translations, and the rest keep their name and their gaps" {
  book = fixtures.of_rows([
    "kucha,Imbabura,lago,lake",
    "qucha,Cusco,laguna; lago,lake",
    "qucha,Puno,lago,",
  ])
  expect outline(decided(book, [(:different, "kucha Imbabura", "qucha Cusco")])) == [
    "lago · — | 1 | missing: —",
    "lago · lake | 1 | missing: Cusco",
    "laguna · lake | 1 | missing: Imbabura, Puno",
  ]
}

test "a decision can't break an earlier one or part twins" {
  plants = decided(fixtures.plants(), [
    (:different, "ichu Áncash", "qiwa Cusco"),
    (:same, "uqsha Junín", "qiwa Puno"),
    (:different, "qiwa Cusco", "qiwa Puno"),
    (:different, "ichu Áncash", "ichu Áncash"),
  ])
  expect refusals(plants) is [none, some(:breaks(_)), some(:parts_twins), some(:parts_twins)]
  expect plants.meanings.size == 2

  waters = decided(fixtures.waters(), [
    (:same, "yaku Puno", "unu Cusco"),
    (:same, "yaku Puno", "yacu Junín"),
    (:different, "unu Cusco", "yacu Junín"),
  ])
  expect refusals(waters) is [none, none, some(:breaks(earlier))]
    and waters.outcomes[1] == :in_force(earlier)
  expect outline(waters) == ["agua · water | 3 | missing: —"]
}

test "senses that were never one meaning stop filling each other's gaps" {
  book = fixtures.of_rows(["raphi,Cusco,hoja,leaf", "p'anqa,Puno,hoja,"])
  expect outline(book) == ["hoja · — | 1 | missing: —", "hoja · leaf | 1 | missing: Puno"]
  expect outline(decided(book, [(:different, "p'anqa Puno", "raphi Cusco")]))
    == ["hoja · — | 1 | missing: Cusco", "hoja · leaf | 1 | missing: Puno"]
}

test "another sense from a barred one's region still fills the gap" {
  book = fixtures.of_rows(["raphi,Cusco,hoja,leaf", "p'anqa,Puno,hoja,", "panka,Cusco,hoja,page"])
  expect summary_of(decided(book, [(:different, "p'anqa Puno", "raphi Cusco")]), "p'anqa Puno")
    == "hoja · — | 1 | missing: —"
}

test "a later join doesn't let a different sense fill the gap" {
  book = decided(
    fixtures.of_rows(["raphi,Cusco,hoja,leaf", "p'anqa,Puno,hoja,", "laqhi,Pasco,hoja,"]),
    [(:different, "p'anqa Puno", "raphi Cusco"), (:same, "laqhi Pasco", "p'anqa Puno")],
  )
  expect summary_of(book, "laqhi Pasco") == "hoja · — | 2 | missing: Cusco"
}

test "taking out a second word doesn't close the gaps that the first one opened" {
  book = decided(fixtures.plants(), [
    (:different, "ichu Áncash", "qiwa Cusco"),
    (:different, "uqsha Junín", "ichu Áncash"),
  ])
  expect summary_of(book, "uqsha Junín") == "{plant} | 1 | missing: Áncash, Cusco, Puno"
}

// The two numbers choose among the dictionary's senses.
data Pick { verdict: decision.Verdict, opened: u8, selected: u8 }

type Picks = List<Pick> where it.size <= 12

// The meanings before any decision come from the program, as in screens.tests.
fn compare_with_model(rows: [model.Row], picks: [Pick]) {
  entries = model.entries_of(rows)
  if entries.is_empty() { return }
  lines = rows.map(row => row.line())
  var book = fixtures.of_rows(lines.map(line => line[..])), in_force = List<model.Choice>()
  var groups = book.meanings.map(
    each => model.group_of(entries, each.ids, (each.name.spanish, each.name.english))
  )

  for pick in picks {
    (opened, selected) = (Size(pick.opened % entries.size), Size(pick.selected % entries.size))
    book = book.with_decisions(
      book.decisions + [
        Decision {
          verdict: pick.verdict,
          opened: Citation.of(book.senses[opened]),
          selected: Citation.of(book.senses[selected]),
        },
      ]
    )

    choice = model.Choice { is_same: pick.verdict is :same, opened, selected }
    expected = model.after(entries, groups, in_force, choice)
    expect (book.outcomes.last() is some(:in_force(_))) == (expected is not none)
    if expected is some(changed) {
      groups = changed
      in_force.push(choice)
    }

    expect book.meanings.size == groups.size
    for group in groups {
      at = book.meaning_of[group.members[0]]
      found = book.meanings[at]
      expect found.ids == group.members and (found.name.spanish, found.name.english) == group.name
      expect book.gaps(at).map(region => region.key)
        == group.gaps(entries).map(place => Text(place.key))
    }

    for region in book.regions {
      expect book.count(:missing_for(region))
        == groups.count(group => group.gaps(entries).any(place => place.key == region.key))
    }
  }
}

test "any decisions give the meanings, gaps and refusals that the rules do" (
  rows: model.Rows,
  picks: Picks,
) {
  compare_with_model(rows, picks)
}

// Drawn rows seldom make a meaning that has several words to take out.
test "so they do where most senses mean the same, or fill each other's gaps" (picks: Picks) {
  compare_with_model(model.crowded_rows(), picks)
}
