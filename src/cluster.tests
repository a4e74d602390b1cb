import ./fixtures { Row, Token, cell }
import ./sense

// Returns the ids in each cluster, for a dictionary with these rows.
fn clusters_of(rows: [Str]) -> List<List<Size>> {
  senses = fixtures.senses_of(rows)
  group(senses, sense.pairs_listed_first(senses)).map(cluster => cluster.ids()).sorted()
}

test "senses that agree in both languages are one meaning, across regions" {
  expect clusters_of([
    "unu,Cusco,agua; líquido,water; liquid",
    "inti,Cusco,sol,sun",
    "yaku,Ayacucho,el agua,Water",
    "unu,Puno,líquido; agua,water",
  ]) == [[0, 2, 3], [1]]
}

test "one language, or one word of a translation, isn't enough" {
  expect clusters_of(["raphi,Cusco,hoja,leaf", "p'anqa,Cusco,hoja,page", "rapi,Puno,hoja,"])
    == [[0], [1], [2]]
  expect clusters_of(["unu,Cusco,agua,water", "para,Cusco,agua de lluvia,rain water"]) == [[0], [1]]
}

test "a word with two meanings doesn't fuse them" {
  expect clusters_of([
    "killa,Cusco,luna,moon",
    "killa,Cusco,mes,month",
    "killa,Puno,luna,moon",
    "killa,Puno,mes,month",
  ]) == [[0, 2], [1, 3]]
}

test "nor does a row that lumps both together, which goes with its first translations" {
  expect clusters_of([
    "killa,Cusco,luna,moon",
    "killa,Puno,mes,month",
    "killa,Áncash,mes; luna,month; moon",
  ]) == [[0], [1, 2]]
}

test "a word's senses stay apart even if they overlap, and the closest fit joins the others" {
  expect clusters_of([
    "Q’ucha,Cusco,lago; mar,lake; sea",
    "q'ucha,cusco,lago,lake",
    "qucha,Puno,lago,lake",
  ]) == [[0], [1, 2]]
}

test "a word with the same translations in several regions is one meaning" {
  expect clusters_of(["inti,Cusco,,sun; day", "Inti,Puno,,the sun; Day", "inti,,?,sun; day"])
    == [[0, 1, 2]]

  // The second row would fit the first in Puno, but can't join it in Cusco.
  expect clusters_of(["qucha,Cusco,lago,lake", "qucha,Cusco; Puno,lago; mar,lake; sea"])
    == [[0], [1, 2]]
}

test "with one language, it takes the same spelling, translations and order, in another region" {
  other = each(
    "rupay,Puno,,sun; day",
    "inti,Puno,,day; sun",
    "inti,Puno,,sun",
    "inti,Puno,sun; day,",
    "inti,Puno,sol,sun; day",
    "Inti,cusco,,the sun; day",
  )
  expect clusters_of(["inti,Cusco,,sun; day", other]) == [[0], [1]]
}

test "a shared afterthought doesn't make two senses one meaning" {
  expect clusters_of([
    "kisa,Cusco,ortiga; planta,nettle; plant",
    "muña,Cusco,menta; planta,mint; plant",
    "yura,Cusco,planta,plant",
  ]) == [[0], [1], [2]]
}

test "a sense that fits two clusters goes with the rarer translations" {
  expect clusters_of([
    "sumaq,Cusco; Puno,bonito,pretty",
    "k'acha,Cusco,bonito; gentil,pretty",
    "munay,Cusco,gentil,pretty",
  ]) == [[0, 1], [2, 3]]
}

// Returns a row for each sense, so none has more than one region.
fn one_region_each(rows: [Row]) -> List<Row> {
  rows.flat_map(row => {
    if row.regions.is_empty() { return [row] }
    row.regions.map(region => Row { ..row, regions: [region] })
  })
}

fn are_one_word(a: Row, b: Row) -> Bool { a.form == b.form and a.regions == b.regions }

fn fits(row: Row, spanish: Token, english: Token) -> Bool {
  row.spanish.has(spanish)
    and row.english.has(english)
    and (row.spanish[0] == spanish or row.english[0] == english)
}

fn distinct(tokens: [Token]) -> List<Token> { Set.of(tokens).keys() }

fn are_alike(a: Row, b: Row) -> Bool {
  a.form == b.form
    and distinct(a.spanish) == distinct(b.spanish)
    and distinct(a.english) == distinct(b.english)
}

fn could_be_one_meaning(rows: [Row], whole_dictionary: [Row]) -> Bool {
  if rows.any(row => rows.count(other => are_one_word(row, other)) > 1) { return false }
  rows.all(row => are_alike(row, rows[0])) or whole_dictionary.any(source => {
    spanish = source.spanish.first() else return false
    english = source.english.first() else return false
    rows.all(row => fits(row, spanish, english))
  })
}

test "each sense is in one cluster, and no two clusters could be joined" (drawn: List<Row>) {
  rows = one_region_each(drawn)
  senses = rows.map(row => {
    Frozen.of(Sense.new(2, row.form.name, cell(row.regions), cell(row.spanish), cell(row.english)))
  })

  clusters = group(senses, sense.pairs_listed_first(senses)).map(cluster => cluster.ids())
  expect clusters.flat_map(ids => ids).sorted() == List.filled_by(rows.size, id => Size(id))

  for at, ids in clusters {
    expect could_be_one_meaning(ids.map(id => rows[id]), rows)
    for others in clusters[..at] {
      expect not could_be_one_meaning((ids + others).map(id => rows[id]), rows)
    }
  }
}
