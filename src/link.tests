// Makes a dictionary from pairs of Spanish and English cells.
fn senses_of(cells: [(Str, Str)]) -> List<Frozen<Sense>> {
  cells.map(((spanish, english)) => Frozen.of(Sense.new(2, "simi", "Cusco", spanish, english)))
}

fn neighbors_of_first(cells: [(Str, Str)]) -> List<Neighbor> {
  senses = senses_of(cells)
  neighbors(senses, TermIndex.new(senses), 0)
}

test "a link lists what's shared in each language" {
  found = neighbors_of_first([("lago; agua", "lake"), ("lago; agua dulce", "lake"), ("lago", "")])
  expect found[0].link.spanish == [
    Evidence { term: "lago", is_whole: true, uses: 3 },
    Evidence { term: "agua", is_whole: false, uses: 2 },
  ]
  expect found[0].link.english == [Evidence { term: "lake", is_whole: true, uses: 2 }]
  expect found.map(each => each.link.strength()) == [(114 + 70 + 140) * 2, 114]
}

test "a link in one language is tentative" {
  found = neighbors_of_first([("hoja", "leaf"), ("hoja", "leaf"), ("hoja", "page"), ("", "leaf")])
  expect found.map(each => (each.id, each.link.is_tentative()))
    == [(1, false), (2, true), (3, true)]
}

test "spelling, filler words and look-alikes in the other language link nothing" {
  expect neighbors_of_first([("pie de cerro", "foot"), ("torta de maíz", "pie")]).is_empty()
}

test "the neighbor with the rarer term comes first" {
  found = neighbors_of_first([("mata; ortiga", ""), ("mata", ""), ("mata", ""), ("ortiga", "")])
  expect found.map(each => each.id) == [3, 1, 2]
}

test "a term that's in a huge number of senses still counts" {
  expect Evidence { term: "planta", is_whole: false, uses: 1_000_000 }.points() == 1
}

type Word = red | green | blue | grey

fn cell(words: [Word]) -> Text { words.map(word => word.name).join(" ") }

test "the neighbors are the other senses with a word in common" (
  first: (List<Word>, List<Word>),
  others: List<(List<Word>, List<Word>)>,
) {
  rows = [first] + others
  senses = rows.map(
    ((spanish, english)) => Frozen.of(Sense.new(2, "simi", "", cell(spanish), cell(english)))
  )
  var expected = List<(Int, Bool)>()
  for at, (spanish, english) in others {
    in_spanish = spanish.any(word => first.0.has(word))
    in_english = english.any(word => first.1.has(word))
    if in_spanish or in_english { expected.push((at + 1, in_spanish != in_english)) }
  }

  found = neighbors(senses, TermIndex.new(senses), 0)
  expect found.map(each => (Int(each.id), each.link.is_tentative())).sorted() == expected
  expect found.map(each => -each.link.strength()).is_sorted()
}
