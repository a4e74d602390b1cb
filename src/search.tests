import ./fixtures

// Returns the form and the best fit of each sense that's found.
fn found(rows: [Str], query: Str) -> List<Text> {
  senses = fixtures.of_rows(rows).senses
  var seen = Set<Size>()
  SearchIndex(senses)
    .find(query)
    .filter(each => seen.add(each.id))
    .map(each => "{senses[each.id].form} {each.fit.name}")
}

test "a sense is found in each of the three languages" {
  query = each("mikhuy", " MIKHUY ", "comer", "eat", "to eat", "dine", "to dine")
  expect found(["mikhuy,Cusco,comer,to eat; dine", "unu,Cusco,agua,water"], query)
    == ["mikhuy exact"]
}

test "better fits come first" {
  rows = [
    "a,,parasol,", "b,,soltero,", "c,,calor del sol,", "sul,,,", "e,,sól,", "f,,sol,", "g,,luna,",
  ]
  expect found(rows, "sol")
    == ["f exact", "e unaccented", "sul respelled", "c whole_word", "b word_start", "a inside"]
}

test "accents and apostrophes are optional, but decide what comes first" {
  rows = ["q'asa,Cusco,abra,pass", "qasa,Cusco,helada,frost", "ñawi,Cusco,ojo,eye"]
  expect found(rows, "qasa") == ["qasa exact", "q'asa unaccented"]
  expect found(rows, "q’asa") == ["q'asa exact", "qasa unaccented"]
  expect found(rows, "nawi") == ["ñawi unaccented"]
}

test "an apostrophe that Unicode calls a letter is optional too" {
  expect found(["qʻasa,Cusco,abra,pass"], "qasa") == ["qʻasa unaccented"]
}

test "a form is found by another spelling system" {
  (form, query) = each(
    ("qucha", "ccocha"),
    ("killa", "quilla"),
    ("wasi", "huasi"),
    ("mikhuy", "micuy"),
    ("hatun", "jatun"),
    ("qichwa", "qhechua"),
    ("mama qucha", "mamacocha"),
    ("qillu", "quellu"),
    ("chhalla", "challa"),
    ("wiñay", "huiñay"),
    ("tayta", "taita"),
    ("kawsay", "causay"),
    ("wayq'u", "huaico"),
  )
  expect found(["{form},Cusco,,"], query) == ["{form} respelled"]
}

// Each part of a syllable, in modern and in Spanish-based letters.
table Start | modern: Str | spanish: Str {
  ka        | "ka"        | "ca"
  ki        | "ki"        | "qui"
  ku        | "ku"        | "cu"
  qa        | "q'a"       | "cca"
  qi        | "qi"        | "que"
  qu        | "qhu"       | "co"
  wa        | "wa"        | "hua"
  wi        | "wi"        | "hui"
  ha        | "ha"        | "ja"
  cha       | "chha"      | "cha"
  ta        | "tha"       | "ta"
  yu        | "yu"        | "yo"
}

table End | modern: Str | spanish: Str {
  open    | ""          | ""
  n       | "n"         | "n"
  y       | "y"         | "i"
  w       | "w"         | "u"
}

test "a form is found by spelling each of its syllables the Spanish way" (
  first: (Start, End),
  others: List<(Start, End)>,
) {
  syllables = [first] + others
  form = syllables.map(((start, end)) => "{start.modern}{end.modern}").join("")
  query = syllables.map(((start, end)) => "{start.spanish}{end.spanish}").join("")
  expect found(["{form},Cusco,,"], query).size == 1
}

test "a translation that's half typed is found" {
  expect found(["mikhuy,Cusco,comer,to eat"], each("to e", "com", "mik")) == ["mikhuy word_start"]
}

test "punctuation finds only a form that's spelled that way" {
  expect found(["unu,Cusco,agua,?", "?,Cusco,sol,sun"], "?") == ["? exact"]
}

test "symbols are optional too, and can be searched for alone" {
  rows = [
    "wawqi,,hermano (♂),",
    "turi,,hermano (♀),",
    "wasi+kuna,,,",
    "kuskan,,½,",
    "chaupi,,½ hora,",
  ]
  expect found(rows, "hermano") == ["wawqi unaccented", "turi unaccented"]
  expect found(rows, each("hermano ♀", "el hermano(♀)"))[0] == "turi exact"
  expect found(rows, "wasikuna") == ["wasi+kuna respelled"]
  expect found(rows, "♂") == ["wawqi whole_word"]
  expect found(rows, "½") == ["kuskan exact", "chaupi whole_word"]
}

test "any form is found by typing it" (form: Text) {
  senses = [Frozen.of(Sense.new(2, "<{form}>", "", "", ""))]
  expect SearchIndex(senses).find("<{form}>") == [Match { id: 0, fit: :exact, field: :quechua }]
}
