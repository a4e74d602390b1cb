// Dictionaries for the other tests.
import ./decision { Citation, Decision, Verdict }
import ./dictionary
import ./sense { Sense }
import ./thesaurus { Thesaurus }

const sample_file: [u8] = embed "../sample/senses.csv"

pub fn sample_text() -> Text { sample_file.utf8_lossy() }

pub fn sample() -> Thesaurus { Thesaurus(dictionary.parse(sample_text())) }

pub fn of_rows(rows: [Str]) -> Thesaurus {
  Thesaurus(dictionary.parse("quechua,region,spanish,english\n" + rows.join("\n")))
}

// A row for tests to draw. With so few tokens, rows often share a word or a translation.
pub data Row { form: Token, regions: Tokens, spanish: Tokens, english: Tokens }

pub type Token = a | b | c
type Tokens = List<Token> where it.size <= 3

pub fn of_drawn(rows: [Row]) -> Thesaurus {
  lines = rows.map(row => {
    "{row.form.name},{cell(row.regions)},{cell(row.spanish)},{cell(row.english)}"
  })

  of_rows(lines.map(line => line[..]))
}

fn cell(tokens: [Token]) -> Text { tokens.map(token => token.name).join("; ") }

// Reports whether two senses differ in nothing but, perhaps, their region.
pub fn read_alike(a: Sense, b: Sense) -> Bool {
  a.word.spelling == b.word.spelling
    and a.spanish.translations == b.spanish.translations
    and a.english.translations == b.english.translations
}

// A sense is named by its form and region, and then its Spanish if the word has several.
pub fn id_of(book: Thesaurus, name: Str) -> Size {
  book.senses.find_where(
    each => "{each.form} {each.region} {each.spanish.recorded} ".starts_with("{name} ")
  ) else panic("there's no {name}")
}

pub fn decision_of(book: Thesaurus, verdict: Verdict, opened: Str, selected: Str) -> Decision {
  Decision {
    verdict,
    opened: Citation.of(book.senses[id_of(book, opened)]),
    selected: Citation.of(book.senses[id_of(book, selected)]),
  }
}

// Returns the thesaurus with these decisions after any that it has.
pub fn decided(book: Thesaurus, steps: [(Verdict, Str, Str)]) -> Thesaurus {
  book.with_decisions(
    book.decisions
      + steps.map(((verdict, opened, selected)) => decision_of(book, verdict, opened, selected))
  )
}

pub fn waters() -> Thesaurus {
  of_rows(["yaku,Puno,agua,water", "unu,Cusco,agua,", "yacu,Junín,,water"])
}

pub fn plants() -> Thesaurus {
  of_rows([
    "qiwa,Cusco; Puno,especie de planta,kind of plant",
    "ichu,Áncash,especie de planta,kind of plant",
    "uqsha,Junín,especie de planta,kind of plant",
  ])
}
