// Dictionaries, decisions and lists for the other tests.
import io
import ./decision { Citation, Decision, Verdict }
import ./dictionary
import ./regions { Region }
import ./sense { Sense }
import ./thesaurus { Thesaurus }

// Each file's first line. They're written out, so that a slip in the program can't change them too.
pub const dictionary_top = "quechua,region,spanish,english\n"
pub const list_top = "spanish,english,recorded_as\n"

pub const decisions_top =
  "decision,form_1,region_1,spanish_1,english_1,form_2,region_2,spanish_2,english_2\n"

// Two decisions about the sample, as they're saved.
pub const pukyu_row =
  "same,pukyu,Cusco,manantial; ojo de agua,spring (of water),pukyu,Áncash,manantial,spring"

pub const laqhi_row = "same,laqhi,Cochabamba,hoja,,raphi,Cusco,hoja,leaf"

// Returns the text of a file of decisions.
pub fn decisions_text(rows: [Str]) -> Text { decisions_top + rows.map(row => "{row}\n").join("") }

pub fn saved_decisions() -> List<Text> { rows_below(decisions_top, "decisions.csv") }

pub fn saved_list(file_name: Str) -> List<Text> { rows_below(list_top, "./{file_name}") }

fn rows_below(top: Str, path: Path) -> List<Text> {
  text = io.read_text(path)
  expect text.starts_with(top)
  text.lines()[1..].map(line => Text(line))
}

const sample_file: [u8] = embed "../sample/senses.csv"

pub fn sample_text() -> Text { sample_file.utf8_lossy() }

pub fn sample() -> Thesaurus { Thesaurus(dictionary.parse(sample_text())) }

pub fn of_rows(rows: [Str]) -> Thesaurus { Thesaurus(senses_of(rows)) }

pub fn senses_of(rows: [Str]) -> List<Frozen<Sense>> {
  dictionary.parse(dictionary_top + rows.join("\n"))
}

// A row for tests to draw. With so few tokens, rows often share a word or a translation.
pub data Row { form: Token, regions: Tokens, spanish: Tokens, english: Tokens }

pub type Token = a | b | c
type Tokens = List<Token> where it.size <= 3

pub fn of_drawn(rows: [Row]) -> Thesaurus {
  lines = rows.map(row => {
    "{row.form.name},{cell(row.regions)},{cell(row.spanish)},{cell(row.english)}"
  })

  of_rows(lines.map(line => line[..]))
}

pub fn cell(tokens: [Token]) -> Text { tokens.map(token => token.name).join("; ") }

// Reports whether two senses differ in nothing but, perhaps, their region.
pub fn read_alike(a: Sense, b: Sense) -> Bool {
  a.word.spelling == b.word.spelling
    and a.spanish.translations == b.spanish.translations
    and a.english.translations == b.english.translations
}

pub fn names_or_dash(regions: [Region]) -> Text {
  if regions.is_empty() { "—" } else { regions.map(region => region.name).join(", ") }
}

// A sense is named by its form and region, and then its Spanish if the word has several.
pub fn id_of(book: Thesaurus, name: Str) -> Size {
  book.senses.find_where(
    each => "{each.form} {each.region} {each.spanish.recorded} ".starts_with("{name} ")
  ) else panic("there's no {name}")
}

pub fn decision_of(book: Thesaurus, verdict: Verdict, opened: Str, selected: Str) -> Decision {
  Decision {
    verdict,
    opened: Citation.of(book.senses[id_of(book, opened)]),
    selected: Citation.of(book.senses[id_of(book, selected)]),
  }
}

// Returns the thesaurus with these decisions after any that it has.
pub fn decided(book: Thesaurus, steps: [(Verdict, Str, Str)]) -> Thesaurus {
  book.with_decisions(
    book.decisions
      + steps.map(((verdict, opened, selected)) => decision_of(book, verdict, opened, selected))
  )
}

pub fn waters() -> Thesaurus {
  of_rows(["yaku,Puno,agua,water", "unu,Cusco,agua,", "yacu,Junín,,water"])
}

pub fn plants() -> Thesaurus {
  of_rows([
    "qiwa,Cusco; Puno,especie de planta,kind of plant",
    "ichu,Áncash,especie de planta,kind of plant",
    "uqsha,Junín,especie de planta,kind of plant",
  ])
}
