// Reads the team's dictionary: a table with a header, and one sense on each row.
import csv
import text_search
import unicode
import ./gloss
import ./sense { Sense }

pub table Column | other_heading: Str {
  quechua        | "runasimi"
  region         | "variedad"
  spanish        | "espanol"
  english        | "ingles"
}

pub type Problem =
  | missing_column(Column)
  | repeated_column(Column)
  | missing_form(line: Size)
  | ditto_mark(line: Size)
  | ditto_cell(line: Size)
  | open_quote(line: Size)

Problem is Shown {
  fn text(self) -> Text {
    match self {
      :missing_column(column) => "the first row has no column named {column.name}"
      :repeated_column(column) => "the first row has more than one {column.name} column"
      :missing_form(line) => "line {line}: there's no Quechua form"
      :ditto_mark(line) => "line {line}: a ditto mark would hide the rows below, so write it out"
      :ditto_cell(line) => "line {line}: a ditto mark isn't read as the cell above, so write it out"
      :open_quote(line) => "line {line}: a quote may have been left open, and would hide rows"
    }
  }
}

// Older spellings mark aspiration with a double quote, as in p"aqcha, and a cell may begin with a
// quotation.
const leniency = csv.Leniency {
  quotes: :allow_stray,
  trim_around_quotes: true,
  allow_lone_cr: true,
}

// A row of the table, without the spaces around its cells. With no region, it has one that's empty.
data Row { line: Size, form: Text, regions: List<Text>, spanish: Text, english: Text }
  where not regions.is_empty()

// All that the team recorded about a sense.
data Record { form: Str, region: Str, spanish: Str, english: Str }

spec fn has_record(sense: Sense, record: Record) -> Bool {
  sense.form == record.form
    and sense.region == record.region
    and sense.spanish.recorded == record.spanish
    and sense.english.recorded == record.english
}

spec fn says(sense: Sense, row: Row, region: Text) -> Bool {
  sense.form == row.form
    and sense.region == region
    and sense.spanish.recorded == row.spanish
    and sense.english.recorded == row.english
}

spec fn keeps(senses: [Frozen<Sense>], row: Row) -> Bool {
  every region in row.regions {
    any sense in senses { says(sense, row, region) }
  }
}

spec fn comes_from(sense: Sense, rows: [Row]) -> Bool {
  any row in rows {
    sense.line == row.line and any region in row.regions { says(sense, row, region) }
  }
}

// Returns the senses in the order of their rows. A row gives one for each of its regions, and a
// sense that is repeated exactly counts once.
pub fn parse(text: Str) -> List<Frozen<Sense>> {
  claim if succeeds { rows_of(text) returns rows and are_senses_of(result, rows) }

  senses_of(rows_of(text))
}

// No sense is lost or made up, and each has its row's own spelling, region and translations.
spec fn are_senses_of(senses: [Frozen<Sense>], rows: [Row]) -> Bool {
  (every row in rows { keeps(senses, row) }) and every sense in senses { comes_from(sense, rows) }
}

fn senses_of(rows: [Row]) -> List<Frozen<Sense>> {
  claim are_senses_of(result, rows)

  var senses = List<Frozen<Sense>>(), seen = Set<Record>()
  for at, row in rows {
    invariant every record in seen {
      any sense in senses { has_record(sense, record) }
    }

    for i, region in row.regions {
      invariant every done in rows[..at] { keeps(senses, done) }
      invariant every done in row.regions[..i] {
        any sense in senses { says(sense, row, done) }
      }

      invariant every sense in senses { comes_from(sense, rows) }
      invariant every record in seen {
        any sense in senses { has_record(sense, record) }
      }

      if seen.add(Record { form: row.form, region, spanish: row.spanish, english: row.english }) {
        senses.push(Frozen.of(Sense.new(row.line, row.form, region, row.spanish, row.english)))
      }
    }
  }

  senses
}

// Returns the rows that aren't blank.
fn rows_of(text: Str) -> List<Row> {
  separator = separator_of(text)
  repaired = csv.repair(text, separator, leniency)
  var reader = csv.reader(repaired, separator)
  headings = read_headings(edit reader, separator)
  heading_line = reader.line
  if headings.any(cell => may_hide_a_row(cell, separator, headings.size)) {
    fail Problem.open_quote(heading_line)
  }

  columns = Column.all.map(column => position_of(column, headings))

  var rows = List<Row>()
  loop {
    has_row = next_whole_row(edit reader, separator, headings.size) catch e {
      if e is Problem(:ditto_mark(_)) { fail e }
      meant = row_with_bare_dittos(text, reader.line, separator)
      if meant.size == headings.size and has_ditto_cell(meant, columns) {
        fail Problem.ditto_cell(reader.line)
      }

      fail e
    }

    if not has_row { break }
    if has_ditto_cell(reader.row, columns) { fail Problem.ditto_cell(reader.line) }
    [form, regions, spanish, english] =
      columns.map(at => unicode.trim(reader.row[at])) else panic("there are four columns")
    if [form, regions, spanish, english].all(cell => cell.is_empty()) { continue }
    if form.is_empty() { fail Problem.missing_form(reader.line) }
    rows.push(Row { line: reader.line, form, regions: split_regions(regions), spanish, english })
  }

  // A quote in the headings that closes in the last row makes the rest of that row more headings,
  // and leaves no row to have the wrong number of cells.
  if rows.is_empty()
      and headings.find_where(cell => has_line_break(cell)) is some(at)
      and may_hide_a_row(headings[at..].join("{Char(separator)}"), separator, Column.all.size) {
    fail Problem.open_quote(heading_line)
  }

  rows
}

// A `csv.named_reader` would refuse a repeated heading that we don't read, or a line of spaces.
fn read_headings(edit reader: csv.Reader, separator: csv.Separator) -> List<Text> {
  if next_row(edit reader, separator) { reader.row } else { [] }
}

// Moves to the next row that isn't blank, and returns false if there's none.
fn next_row(edit reader: csv.Reader, separator: csv.Separator) -> Bool {
  while reader.next() {
    if has_ditto_mark(reader.row, separator) { fail Problem.ditto_mark(reader.line) }
    if reader.row.any(cell => not unicode.trim(cell).is_empty()) { return true }
  }

  false
}

// Like `next_row`, but the row has to have `width` cells, and hide no other.
fn next_whole_row(edit reader: csv.Reader, separator: csv.Separator, width: Size) -> Bool {
  if not next_row(edit reader, separator) { return false }
  if reader.row.any(cell => may_hide_a_row(cell, separator, width)) {
    fail Problem.open_quote(reader.line)
  }

  if reader.row.size != width {
    fail csv.ParseError { line: reader.line, kind: :wrong_cell_count }
  }

  true
}

fn has_ditto_cell(cells: [Text], columns: [Size]) -> Bool {
  columns.any(at => unicode.trim(cells[at]) is "\"" | "“" | "”" | "\u{3003}")
}

// A bare ditto mark opens a quoted cell, which can spoil its row in several ways. So this reads a
// refused row again, taking such marks for cells. It returns no cells if that fails too.
fn row_with_bare_dittos(text: Str, line: Size, separator: csv.Separator) -> List<Text> {
  lines = text.replace("\r\n", "\n").split_in(line_breaks).list()[line - 1..].map(each => {
    each.split(separator)
      .map(cell => if unicode.trim(cell) is `"` | `"""` { "“" } else { cell })
      .join("{Char(separator)}")
  })

  repaired = csv.repair(lines.join("\n"), separator, leniency)
  var reader = csv.reader(repaired, separator)
  if (reader.next() catch _ { false }) { reader.row } else { [] }
}

// A quote that's alone in its cell opens a quoted cell, which runs on to the next quote and takes
// in the rows between. Such a cell starts with a separator. In the last column, it starts with a
// line break instead, and ends with a separator.
fn has_ditto_mark(cells: [Text], separator: csv.Separator) -> Bool {
  cells.any(cell => has_line_break(cell)) and cells.any(cell => {
    text = cell.trim_chars(" ").bytes
    first = text.first() else return false
    first == separator or (line_breaks.has(first) and text.last() == separator)
  })
}

// A quote that's left open takes in the rest of its row and the start of a later one. If that
// leaves the right number of cells, it has taken in as many separators as a row has.
pub fn may_hide_a_row(cell: Str, separator: csv.Separator, column_count: Size) -> Bool {
  has_line_break(cell) and cell.bytes.count(byte => byte == separator) >= column_count - 1
}

fn has_line_break(cell: Str) -> Bool { cell.find_in(line_breaks) is not none }

const line_breaks = ascii_set("\r\n")

// The guess can be misled by a cell of several lines, so the headings have the last word.
fn separator_of(text: Str) -> csv.Separator {
  guess = csv.guess_separator(text)
  candidates: List<csv.Separator> = [guess, ',', '\t', ';']
  candidates.first_where(separator => has_quechua_column(text, separator)) else guess
}

fn has_quechua_column(text: Str, separator: csv.Separator) -> Bool {
  repaired = csv.repair(text, separator, leniency)
  var reader = csv.reader(repaired, separator)
  _ = position_of(:quechua, read_headings(edit reader, separator)) catch _ { return false }
  true
}

fn position_of(column: Column, headings: [Text]) -> Size {
  folded = headings.map(heading => text_search.fold(unicode.trim(heading)))
  is_match = folded.map(heading => heading == column.name or heading == column.other_heading)
  if is_match.count(matches => matches) > 1 { fail Problem.repeated_column(column) }
  is_match.find(true) else fail Problem.missing_column(column)
}

// A cell with no region still gives one sense, whose region is empty.
fn split_regions(cell: Str) -> List<Text> {
  regions =
    gloss.split_cell(cell).map(part => Text(unicode.trim(part))).filter(part => not part.is_empty())
  if regions.is_empty() { [""] } else { regions }
}
