// The table of a region's gaps, to print for a field trip.
import csv
import ./meaning { Meaning }
import ./sense
import ./thesaurus { Hit, Thesaurus }

const headings: List<Text> = ["spanish", "english", "recorded_as"]

pub fn format(book: Thesaurus, hits: [Hit]) -> Text {
  // `for_people` would put an apostrophe before a suffix such as -kuna, and so respell it.
  var writer = csv.Writer.for_programs(',', line_ending: :lf)
  writer.write_row(headings)
  for hit in hits { writer.write_row(cells_of(book, book.meanings[hit.meaning])) }
  writer.take_text()
}

fn cells_of(book: Thesaurus, meaning: Meaning) -> List<Text> {
  recorded_as = meaning.ids.map(id => sense.name_of(book.senses[id])).join("; ")
  [meaning.name.spanish, meaning.name.english, recorded_as]
}
