import ./fixtures
import ./regions { Filter, Region }
import ./screen_text
import ./sense { Pair }
import ./thesaurus { Thesaurus }

fn region_named(book: Thesaurus, name: Str) -> Region {
  book.regions.first_where(region => region.name == name) else panic("no region is called {name}")
}

fn names(book: Thesaurus, query: Str, filter: Filter) -> List<Text> {
  book.find(query, filter).map(hit => book.meanings[hit.meaning].name.spanish)
}

fn missing_for(rows: [Str], name: Str) -> List<Text> {
  book = fixtures.of_rows(rows)
  names(book, "", :missing_for(region_named(book, name)))
}

// Describes each meaning by its name, its senses and the regions whose gaps include it.
fn outline(rows: [Str]) -> List<Text> {
  book = fixtures.of_rows(rows)
  book.find("").map(hit => {
    meaning = book.meanings[hit.meaning]
    words = meaning.ids.map(id => "{book.senses[id].form} {screen_text.region_of(book.senses[id])}")
    gaps = book.regions.filter(region => book.find("", :missing_for(region)).has(hit))
    missing = fixtures.names_or_dash(gaps)
    "{screen_text.title_of(meaning)} | {words.join(", ")} | missing: {missing}"
  })
}

test "a mark that can't be seen, or a second space, doesn't open a gap" {
  other = each(
    "urku,San Martín\u{200b},montaña,mountain",
    "urku,San  Martín,montaña,mountain",
    "urku,San Martín,mon\u{ad}taña,mountain",
  )
  rows = ["unu,San Martín,agua,water", "urqu,Cusco,montaña,mountain", other]
  expect missing_for(rows, "San Martín").is_empty()
}

test "a region that's only a stray accent isn't mixed up with having none" {
  rows = ["unu,,agua,water", "inti,\u{301},sol,sun"]
  expect missing_for(rows, "\u{301}") == ["agua"]
  expect fixtures.of_rows(["unu,,agua,water", "unu,\u{301},agua,water"]).meanings.size == 1
}

test "the gaps that most other regions have filled come first" {
  rows = ["unu,Cusco,agua,water", "inti,Cusco; Junín,sol,sun", "nina,Cusco; Puno,fuego,fire"]
  expect missing_for(rows, "Puno") == ["sol", "agua"] and missing_for(rows, "Cusco").is_empty()
}

test "a row that lumps two meanings together records both" {
  rows = ["killa,Cusco,luna,moon", "killa,Cusco,mes,month", "killa,Puno,luna; mes,moon; month"]
  expect missing_for(rows, "Puno").is_empty()
}

test "a tentative link, part of a translation or a word with no region doesn't fill a gap" {
  other = each("p'anqa,Puno,hoja,page", "rapi,Puno,hoja seca,dry leaf", "rapi,,hoja,leaf")
  rows = ["raphi,Cusco,hoja,leaf", "unu,Cusco; Puno,agua,water", other]
  expect missing_for(rows, "Puno") == ["hoja"]
}

test "a row with one language is one meaning, recorded for each of its regions" {
  expect outline(["laqhi,Cochabamba; Puno,hoja,"])
    == ["hoja · — | laqhi Cochabamba, laqhi Puno | missing: —"]
  expect outline(["killa,Cusco; Puno,luna,", "killa,Cusco,mes,"])
    == ["luna · — | killa Cusco, killa Puno | missing: —", "mes · — | killa Cusco | missing: Puno"]
}

test "so is a row with no translation" {
  expect outline(["chaski,Cusco; Puno,,", "inti,Junín,sol,sun"]) == [
    "sol · sun | inti Junín | missing: Cusco, Puno",
    "— · — | chaski Cusco, chaski Puno | missing: Junín",
  ]
}

test "a meaning with one language is recorded wherever its first translation is, whole" {
  expect outline([
    "unu,Cusco,agua,",
    "yaku,Áncash,agua,",
    "yaku,Puno,agua,water",
    "para,Junín,agua de lluvia,rain water",
  ])
    == [
      "agua · — | unu Cusco | missing: Junín",
      "agua · — | yaku Áncash | missing: Junín",
      "agua · water | yaku Puno | missing: Cusco, Junín",
      "agua de lluvia · rain water | para Junín | missing: Áncash, Cusco, Puno",
    ]

  expect outline([
    "inti,Cusco,,sun; day",
    "Inti,Puno,,the sun; day",
    "rupay,Áncash,sol,heat; sun",
    "p'unchaw,Junín,día,day",
  ])
    == [
      "día · day | p'unchaw Junín | missing: Áncash, Cusco, Puno",
      "sol · heat | rupay Áncash | missing: Cusco, Junín, Puno",
      "— · sun | inti Cusco, Inti Puno | missing: Junín",
    ]
}

test "a word with one language fills the gap of the same word with both, but doesn't join it" {
  expect outline([
    "yaku,Puno,agua,water",
    "Yaku,Áncash,el agua,",
    "yaku,Junín,,water",
    "unu,Cusco,agua,",
    "yaku,Pasco,agua de lluvia,",
  ])
    == [
      "agua · — | Yaku Áncash | missing: Junín, Pasco",
      "agua · — | unu Cusco | missing: Junín, Pasco",
      "agua · water | yaku Puno | missing: Cusco, Pasco",
      "agua de lluvia · — | yaku Pasco | missing: Áncash, Cusco, Junín, Puno",
      "— · water | yaku Junín | missing: Áncash, Cusco, Pasco",
    ]
}

test "it takes any member's spelling and the meaning's name, and nothing less" {
  rows = ["qucha,Cusco,laguna; lago,lake", "kucha,Imbabura,lago; laguna,lake; pond"]
  (row, fills_the_gap) = each(
    ("qucha,Puno,laguna,", true),
    ("KUCHA,Puno,charco; laguna,?", true),
    ("kucha,Puno,,pond; lake", true),
    ("qucha,Puno,lago,", false),    // Both senses have it, but it isn't the name.
    ("qocha,Puno,laguna,", false),  // Only a search takes this for qucha.
    ("qucha,Puno,laguna,lagoon", false),
    ("qucha,Puno,,laguna", false),
    ("qucha,Puno,,", false),
  )
  book = fixtures.of_rows(rows + [row])
  at = book.meaning_of[0]
  expect book.meanings[at].name == Pair { spanish: "laguna", english: "lake" }
  expect book.meanings[at].ids == [0, 1] and book.gaps(at).is_empty() == fills_the_gap
}

test "a region's repeat of an untranslated word stays apart, but opens no gap" {
  expect outline(["chaski,Cusco; Puno,,", "Chaski,Cusco,?,"])
    == ["— · — | chaski Cusco, chaski Puno | missing: —", "— · — | Chaski Cusco | missing: —"]
}

test "rows that lump two meanings together don't make a third" {
  lumped = ["killa,Imbabura,luna; mes,moon; month", "killa,Puno,mes; luna,month; moon"]
  expect outline(["killa,Cusco,luna,moon", "killa,Cusco,mes,month"] + lumped) == [
    "luna · moon | killa Cusco, killa Imbabura | missing: —",
    "mes · month | killa Cusco, killa Puno | missing: —",
  ]

  expect outline(lumped)
    == ["luna · moon | killa Imbabura | missing: —", "mes · month | killa Puno | missing: —"]
}

test "a pair that nobody lists first fills a gap, but joins nothing until someone does" {
  rows = ["qucha,Cusco,laguna; lago,lake", "kucha,Imbabura,lago,pond; lake"]
  expect outline(rows)
    == ["lago · pond | kucha Imbabura | missing: —", "laguna · lake | qucha Cusco | missing: —"]
  expect outline(rows + ["qocha,Puno,lago,lake"])
    == ["lago · lake | qucha Cusco, kucha Imbabura, qocha Puno | missing: —"]
}

test "commas and line breaks separate regions, except in a note" {
  rows = [
    "yaku,\"Cusco, Puno\",agua,water",
    "nina,\"Puno\nCusco\",fuego,fire",
    "tamya,\"Áncash (Conchucos, norte)\",lluvia,rain",
  ]
  expect fixtures.of_rows(rows).regions.map(region => region.name)
    == ["Áncash (Conchucos, norte)", "Cusco", "Puno"]
  expect outline(rows) == [
    "agua · water | yaku Cusco, yaku Puno | missing: Áncash (Conchucos, norte)",
    "fuego · fire | nina Puno, nina Cusco | missing: Áncash (Conchucos, norte)",
    "lluvia · rain | tamya Áncash (Conchucos, norte) | missing: Cusco, Puno",
  ]
}

test "a line break separates translations, and a comma in a number doesn't" {
  expect outline([
    "qucha,Cusco,\"laguna\nlago\",lake",
    "qucha,Puno,lago,lake",
    "waranqa,Cusco,mil,\"1,000\"",
    "huk,Puno,,1",
  ])
    == [
      "lago · lake | qucha Cusco, qucha Puno | missing: —",
      "mil · 1 000 | waranqa Cusco | missing: Puno",
      "— · 1 | huk Puno | missing: Cusco",
    ]
}

test "a little word with a note doesn't fill the gap for its note" {
  expect outline([
    "man,Cusco,,to (direction)",
    "ñiqi,Puno,,direction",
    "mikuy,Cusco,comer,to eat",
    "mikhuy,Puno,comer,(to) eat",
  ])
    == [
      "comer · eat | mikuy Cusco, mikhuy Puno | missing: —",
      "— · direction | ñiqi Puno | missing: Cusco",
      "— · to direction | man Cusco | missing: Puno",
    ]
}

test "the order of translations is trusted, even where it's wrong" {
  expect outline([
    "killa,Puno,luna; mes,month; moon",
    "killa,Junín,luna; mes,moon; month",
    "killa,Pasco,mes; luna,month; moon",
    "killa,Cusco,luna,moon",
    "killa,Cusco,mes,month",
  ])
    == [
      "luna · month | killa Puno, killa Junín, killa Pasco | missing: Cusco",
      "luna · moon | killa Cusco | missing: —",
      "mes · month | killa Cusco | missing: —",
    ]
}

test "vague translations are one meaning, and a near repeat is a second sense" {
  expect outline([
    "kisa,Cusco,especie de planta,kind of plant",
    "muña,Puno,especie de planta,kind of plant",
  ]) == ["especie de planta · kind of plant | kisa Cusco, muña Puno | missing: —"]
  expect outline(["unu,Cusco,agua,water", "unu,Cusco,Agua,water."])
    == List.filled(2, Text("agua · water | unu Cusco | missing: —"))
}

fn gap_counts(book: Thesaurus) -> List<Int> {
  book.regions.map(region => book.count(:missing_for(region)))
}

test "the sample's gaps, with its English and without" {
  book = fixtures.sample()
  expect book.regions.map(region => region.name)
    == ["Áncash", "Ayacucho", "Cochabamba", "Cusco", "Imbabura"]
  expect book.meanings.size == 59 and gap_counts(book) == [21, 15, 36, 5, 29]

  spanish_only = Thesaurus(book.senses.map(each => {
    Frozen.of(Sense.new(each.line, each.form, each.region, each.spanish.recorded, ""))
  }))

  expect spanish_only.meanings.size == 99 and gap_counts(spanish_only) == [26, 18, 49, 4, 40]
}

test "a filter narrows a search" {
  book =
    fixtures.of_rows(["killa,Cusco; Puno,luna,moon", "killa,Cusco,mes,month", "inti,Cusco,sol,sun"])
  puno = region_named(book, "Puno")
  expect names(book, "killa", :missing_for(puno)) == ["mes"]
  expect names(book, "killa", :recorded_for(puno)) == ["luna"]
}

// Reports whether this sense records the meaning that the members have.
fn model_records(one: Sense, members: [Frozen<Sense>], name: Pair) -> Bool {
  match (members[0].spanish.translations.first(), members[0].english.translations.first()) {
    (none, none) => fixtures.read_alike(one, members[0])
    (some(spanish), none) => one.spanish.translations.has(spanish)
    (none, some(english)) => one.english.translations.has(english)
    (some(_), some(_)) if one.spanish.terms.is_empty() or one.english.terms.is_empty() =>
      members.any(member => member.word.spelling == one.word.spelling)
        and (one.spanish.translations.has(name.spanish)
          or one.english.translations.has(name.english))
    (some(_), some(_)) => one.spanish.translations.any(spanish => {
      one.english.translations.any(english => members.all(member => {
        in_spanish = member.spanish.translations.find(spanish) else return false
        in_english = member.english.translations.find(english) else return false
        in_spanish == 0 or in_english == 0
      }))
    })
  }
}

test "a region's gaps are exactly the meanings that no sense from there records" (
  rows: List<fixtures.Row>,
) {
  book = fixtures.of_drawn(rows)
  for region in book.regions {
    local = book.senses.filter(each => each.region == region.name)
    gaps = book.find("", :missing_for(region)).map(hit => hit.meaning)
    recorded = book.find("", :recorded_for(region)).map(hit => hit.meaning)
    expect book.count(:missing_for(region)) == gaps.size
    expect book.count(:recorded_for(region)) == recorded.size
    expect (gaps + recorded).sorted() == List.filled_by(book.meanings.size, at => Size(at))

    for at, meaning in book.meanings {
      members = meaning.ids.map(id => book.senses[id])
      expect recorded.has(at) == local.any(each => model_records(each, members, meaning.name))

      has_member = members.any(member => member.region == region.name)
      has_name = meaning.name != Pair { spanish: "", english: "" } and local.any(each => {
        each.spanish.recorded.contains(meaning.name.spanish)
          and each.english.recorded.contains(meaning.name.english)
      })

      if has_member or has_name { expect not gaps.has(at) }
    }
  }
}

test "a region that has a meaning's word in just one language has no gap" (
  rows: List<fixtures.Row>,
  lacks_english: Bool,
) {
  book = fixtures.of_drawn(rows)
  halves = book.senses.map(whole => {
    (spanish, english) = (whole.spanish.recorded[..], whole.english.recorded[..])
    kept = if lacks_english { (spanish, "") } else { ("", english) }
    Frozen.of(Sense.new(whole.line, whole.form, "Puno", kept.0, kept.1))
  })

  with_puno = Thesaurus(book.senses.value + halves)
  for id, whole in book.senses {
    if whole.spanish.terms.is_empty() or whole.english.terms.is_empty() { continue }
    expect with_puno.gaps(with_puno.meaning_of[id]).all(region => region.name != "Puno")
  }
}
