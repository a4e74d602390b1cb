import ./fixtures

fn names(book: Thesaurus) -> List<Text> {
  book.meanings.map(meaning => "{meaning.name.spanish}/{meaning.name.english}")
}

test "meanings are named by what their senses share, and sorted by their Spanish" {
  book = fixtures.of_rows([
    "inti,Cusco,,sun",
    "qocha,Cusco,laguna; lago,lake",
    "mallki,Cusco,Árbol,tree",
    "kucha,Imbabura,lago,lake",
    "raphi,Cusco,hoja,",
  ])
  expect names(book) == ["árbol/tree", "hoja/", "lago/lake", "/sun"]
  expect book.meaning_of == [3, 2, 0, 2, 1]
}

test "a shared pair that nobody lists first doesn't name a meaning" {
  book = fixtures.of_rows([
    "qucha,Cusco,laguna; lago,lake; pond",
    "kucha,Imbabura,lago; laguna,pond; lake",
  ])
  expect names(book) == ["lago/pond", "laguna/lake"]

  // These two share lago with pond, and lago with lake. Only the second is listed first.
  joined = fixtures.of_rows([
    "qucha,Cusco,lago,tarn; pond; lake",
    "kucha,Imbabura,lago,mere; pond; lake",
    "qocha,Puno,lago,lake; loch; sea; pond",
  ])
  expect names(joined) == ["lago/lake"]
}

test "every sense of the sample is in the one meaning that it points to" {
  book = fixtures.sample()
  expect book.meanings.sum(meaning => meaning.ids.size) == book.senses.size
  for id, at in book.meaning_of { expect book.meanings[at].ids.has(id) }
}

test "a dictionary may be empty" { expect fixtures.of_rows([]).meanings.is_empty() }

test "a search lists each meaning once, with the sense that fits best" {
  book = fixtures.of_rows([
    "killa,Cusco,luna,moon",
    "killa,Cusco,mes,month",
    "quilla,Puno,luna,moon",
    "inti,Cusco,sol,sun",
  ])
  expect book.find("quilla").map(hit => (hit.meaning, hit.best?.id)) == [(0, 2), (1, 1)]
  expect book.find(" ").map(hit => hit.meaning) == [0, 1, 2]
}

test "a spelling leads to each of its other meanings once, in its own region if it can" {
  book = fixtures.of_rows([
    "pacha,Puno,tiempo,time",
    "pacha,Cusco,tiempo,time",
    "pacha,Cusco,mundo,world",
    "Pacha,Puno,lugar,place",
    "p'acha,Cusco,ropa,clothes",
  ])
  expect book.other_meanings(2) == [1, 3] and book.other_meanings(3) == [2, 0]
  expect book.other_meanings(4).is_empty()
}

test "a meaning has each of its words from every region that records it alike" (
  rows: List<fixtures.Row>,
) {
  book = fixtures.of_drawn(rows)
  for id, one in book.senses {
    for other_id, other in book.senses[..id] {
      if not fixtures.read_alike(one, other) { continue }
      if book.meaning_of[id] == book.meaning_of[other_id] { continue }

      // Only a region's repeat of the word can keep them apart.
      expect [(id, other), (other_id, one)].any(((member, outsider)) => {
        book.meanings[book.meaning_of[member]].ids.any(each => {
          book.senses[each].word == outsider.word and fixtures.read_alike(book.senses[each], one)
        })
      })
    }
  }
}

test "a meaning is named by translations that its senses have, and that some sense lists first" (
  rows: List<fixtures.Row>,
) {
  book = fixtures.of_drawn(rows)
  firsts = book.senses.map(each => Pair {
    spanish: each.spanish.translations.first() else "",
    english: each.english.translations.first() else "",
  })

  for id, each in book.senses {
    name = book.meanings[book.meaning_of[id]].name
    if firsts[id].spanish.is_empty() or firsts[id].english.is_empty() {
      expect name == firsts[id]
    } else {
      expect each.has_pair(name) and firsts.has(name)
    }
  }
}
