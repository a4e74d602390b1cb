// Saves a region's gaps as a table, to print for a field trip.
import csv
import io
import ./meaning { Meaning }
import ./regions { Region }
import ./saving
import ./sense { Pair, Sense, with_region }
import ./symlinks
import ./thesaurus { Hit, Thesaurus }

const headings: List<Text> = ["spanish", "english", "recorded_as"]
const heading_line: Text = headings.join(",")

data Row { name: Pair, recorded_as: List<Text> }

// The files that the program was started with, which a list must never replace.
pub data Inputs { dictionary: Path, decisions: Path? }

pub table Obstacle | in_words: Str {
  dictionary       | "is the dictionary"
  decisions        | "is the file of decisions"
  link             | "is a link"
  other_file       | "isn't a list"
}

pub data InTheWay { file_name: Text, obstacle: Obstacle }

// Replaces the region's list in the current folder all at once, and returns the file's name.
pub fn save(book: Thesaurus, hits: [Hit], region: Region, inputs: Inputs) -> Text {
  claim if succeeds { io.update returned _ }
  claim io.update.calls.size <= 1
  claim before io.update(path, _, _, _) { last obstacle_at(path, inputs) returned none }
  claim never uses files except [files.read, io.update]

  name = region.name.replace("/", "-")
  file_name = "{name}.csv"
  path: Path = "./{name}.csv"
  if obstacle_at(path, inputs) is some(obstacle) { fail InTheWay { file_name, obstacle } }

  // An update takes turns with other programs' saves, so it can't miss a decision that's being
  // saved.
  io.update(path, wait: saving.time_to_wait, found => {
    claim if succeeds { result == table_of(rows_of(book, hits)).bytes }
    claim if succeeds and found is some(earlier) { starts_with_headings(earlier) }

    if found is some(earlier) and not is_list(earlier) {
      fail InTheWay { file_name, obstacle: :other_file }
    }

    table_of(rows_of(book, hits)).into_bytes()
  })

  file_name
}

fn is_list(contents: [u8]) -> Bool { contents.cut('\n').0 == heading_line.bytes }

spec fn starts_with_headings(contents: [u8]) -> Bool {
  contents == "spanish,english,recorded_as".bytes
    or contents.starts_with("spanish,english,recorded_as\n")
}

// A save would refuse a link too, but would only say that access is denied.
fn obstacle_at(path: Path, inputs: Inputs) -> Obstacle? {
  if io.stat_no_follow(path)?.kind == :link { return :link }
  if is_input(path, inputs.dictionary) { return :dictionary }
  if inputs.decisions is some(decisions) and is_input(path, decisions) { return :decisions }
  none
}

// A file that hasn't been made yet can only be compared by its full path. One that exists may have
// no such path, if it's a pipe, or several, if the disk ignores capitals.
fn is_input(path: Path, input: Path) -> Bool {
  if io.stat(input) is not none {
    io.is_same_file(path, input)
  } else {
    symlinks.end_alike(path, input)
  }
}

// There's a row for each hit, in order, with its meaning's name and each of its senses as recorded.
fn rows_of(book: Thesaurus, hits: [Hit]) -> List<Row> {
  claim result.size == hits.size
  claim every at, row in result { row.is_for(book.meanings[hits[at].meaning], book.senses) }

  hits.map(hit => {
    meaning = book.meanings[hit.meaning]
    recorded_as = meaning.ids.map(id => with_region(book.senses[id].form, book.senses[id].region))
    Row { name: meaning.name, recorded_as }
  })
}

spec fn Row.is_for(self, meaning: Meaning, senses: [Frozen<Sense>]) -> Bool {
  @name == meaning.name and @recorded_as.size == meaning.ids.size and every at, id in meaning.ids {
    (form, region) = (senses[id].form.bytes, senses[id].region.bytes)
    @recorded_as[at].bytes
      == form
        + " (".bytes
        + (if region.is_empty() { "no region".bytes } else { region })
        + ")".bytes
  }
}

fn table_of(rows: [Row]) -> Text {
  // `for_people` would put an apostrophe before a suffix such as -kuna, and so respell it.
  var writer = csv.Writer.for_programs(',', line_ending: :lf)
  writer.write_row(headings)
  for row in rows {
    writer.write_row([row.name.spanish, row.name.english, row.recorded_as.join("; ")])
  }

  writer.take_text()
}
