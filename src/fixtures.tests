// Dictionaries for the other tests.
import ./dictionary
import ./thesaurus { Thesaurus }

const sample_file: [u8] = embed "../sample/senses.csv"

pub fn sample() -> Thesaurus { Thesaurus(dictionary.parse(sample_file.utf8_lossy())) }

pub fn of_rows(rows: [Str]) -> Thesaurus {
  Thesaurus(dictionary.parse("quechua,region,spanish,english\n" + rows.join("\n")))
}
