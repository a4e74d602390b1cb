import ./fixtures

fn names(book: Thesaurus) -> List<Text> {
  book.meanings.map(meaning => "{meaning.name.spanish}/{meaning.name.english}")
}

test "meanings are named by what their senses share, and sorted by their Spanish" {
  book = fixtures.of_rows([
    "inti,Cusco,,sun",
    "qocha,Cusco,laguna; lago,lake",
    "mallki,Cusco,Árbol,tree",
    "kucha,Imbabura,lago,lake",
    "raphi,Cusco,hoja,",
  ])
  expect names(book) == ["árbol/tree", "hoja/", "lago/lake", "/sun"]
  expect book.meaning_of == [3, 2, 0, 2, 1]
}

test "every sense of the sample is in the one meaning that it points to" {
  book = fixtures.sample()
  expect book.meanings.sum(meaning => meaning.ids.size) == book.senses.size
  for id, at in book.meaning_of { expect book.meanings[at].ids.has(id) }
}

test "a dictionary may be empty" { expect fixtures.of_rows([]).meanings.is_empty() }
