// Reads the team's dictionary: a table with a header, and one sense on each row.
import csv
import text_search
import unicode
import ./gloss
import ./quote_marks { has_ditto_hiding_rows, has_line_break, is_ditto_mark, may_hide_a_row }
import ./sense { Sense }

pub table Column | other_heading: Str {
  quechua        | "runasimi"
  region         | "variedad"
  spanish        | "espanol"
  english        | "ingles"
}

pub type Problem =
  | missing_column(Column)
  | repeated_column(Column)
  | missing_form(line: Size)
  | ditto_hides_rows(line: Size)  // in any column
  | ditto_for_value(line: Size)   // in one of the four that are read
  | open_quote(line: Size)

Problem is Shown {
  fn text(self) -> Text {
    match self {
      :missing_column(column) => "the first row has no column named {column.name}"
      :repeated_column(column) => "the first row has more than one {column.name} column"
      :missing_form(line) => "line {line}: there's no Quechua form"
      :ditto_hides_rows(line) =>
        "line {line}: a ditto mark would hide the rows below, so write it out"
      :ditto_for_value(line) =>
        "line {line}: a ditto mark isn't read as the cell above, so write it out"
      :open_quote(line) => "line {line}: a quote may have been left open, and would hide rows"
    }
  }
}

// Older spellings mark aspiration with a double quote, as in p"aqcha, and a cell may begin with a
// quotation.
const leniency = csv.Leniency {
  quotes: :allow_stray,
  trim_around_quotes: true,
  allow_lone_cr: true,
}

// A row of the table, without the spaces around its cells. With no region, it has one that's empty.
data Row { line: Size, form: Text, regions: List<Text>, spanish: Text, english: Text }
  where not regions.is_empty()

// All that the team recorded about a sense.
data Record { form: Str, region: Str, spanish: Str, english: Str }

spec fn has_record(sense: Sense, record: Record) -> Bool {
  sense.form == record.form
    and sense.region == record.region
    and sense.spanish.recorded == record.spanish
    and sense.english.recorded == record.english
}

spec fn says(sense: Sense, row: Row, region: Text) -> Bool {
  sense.form == row.form
    and sense.region == region
    and sense.spanish.recorded == row.spanish
    and sense.english.recorded == row.english
}

spec fn keeps(senses: [Frozen<Sense>], row: Row) -> Bool {
  every region in row.regions {
    any sense in senses { says(sense, row, region) }
  }
}

spec fn comes_from(sense: Sense, rows: [Row]) -> Bool {
  any row in rows {
    sense.line == row.line and any region in row.regions { says(sense, row, region) }
  }
}

// Returns the senses in the order of their rows. A row gives one for each of its regions, and a
// sense that is repeated exactly counts once.
pub fn parse(text: Str) -> List<Frozen<Sense>> {
  claim if succeeds { rows_of(text) returns rows and are_senses_of(result, rows) }

  senses_of(rows_of(text))
}

// No sense is lost or made up, and each has its row's own spelling, region and translations.
spec fn are_senses_of(senses: [Frozen<Sense>], rows: [Row]) -> Bool {
  (every row in rows { keeps(senses, row) }) and every sense in senses { comes_from(sense, rows) }
}

fn senses_of(rows: [Row]) -> List<Frozen<Sense>> {
  claim are_senses_of(result, rows)

  var senses = List<Frozen<Sense>>(), seen = Set<Record>()
  for at, row in rows {
    invariant every record in seen {
      any sense in senses { has_record(sense, record) }
    }

    for i, region in row.regions {
      invariant every done in rows[..at] { keeps(senses, done) }
      invariant every done in row.regions[..i] {
        any sense in senses { says(sense, row, done) }
      }

      invariant every sense in senses { comes_from(sense, rows) }
      invariant every record in seen {
        any sense in senses { has_record(sense, record) }
      }

      if seen.add(Record { form: row.form, region, spanish: row.spanish, english: row.english }) {
        senses.push(Frozen.of(Sense.new(row.line, row.form, region, row.spanish, row.english)))
      }
    }
  }

  senses
}

// What the first row says about the table. `positions` has the place of each Column among `cells`.
data Headings { line: Size, cells: List<Text>, positions: List<Size>, separator: csv.Separator }

// Returns the rows that aren't blank.
fn rows_of(text: Str) -> List<Row> {
  separator = separator_of(text)
  repaired = csv.repair(text, separator, leniency)
  var reader = csv.reader(repaired, separator), rows = List<Row>()
  headings = read_headings(edit reader, separator)
  while next_row(edit reader, headings, text) {
    if row_of(reader.row, reader.line, headings) is some(row) { rows.push(row) }
  }

  if rows.is_empty() { refuse_rows_taken_for_headings(headings) }
  rows
}

fn read_headings(edit reader: csv.Reader, separator: csv.Separator) -> Headings {
  cells = first_cells(edit reader, separator)
  refuse_open_quote(cells, reader.line, separator, cells.size)
  positions = Column.all.map(column => position_of(column, cells))
  Headings { line: reader.line, cells, positions, separator }
}

// Returns none if the four columns are empty.
fn row_of(cells: [Text], line: Size, headings: Headings) -> Row? {
  refuse_ditto_for_value(cells, line, headings)
  [form, regions, spanish, english] =
    headings.positions.map(at => unicode.trim(cells[at])) else panic("there are four columns")
  if [form, regions, spanish, english].all(cell => cell.is_empty()) { return none }
  if form.is_empty() { fail Problem.missing_form(line) }
  Row { line, form, regions: split_regions(regions), spanish, english }
}

// Moves to the next row that isn't blank, and returns false if there's none. It has a cell for each
// heading, and hides no other row. `text` is the whole table, before any repair.
fn next_row(edit reader: csv.Reader, headings: Headings, text: Str) -> Bool {
  {
    if not next_cells(edit reader, headings.separator) { return false }
    refuse_open_quote(reader.row, reader.line, headings.separator, headings.cells.size)
    refuse_wrong_width(reader.row, reader.line, headings)
  } catch e {
    if e is not Problem(:ditto_hides_rows(_)) { blame_bare_ditto(text, reader.line, headings) }
    fail e
  }

  true
}

// A `csv.named_reader` would refuse a repeated heading that we don't read, or a line of spaces.
fn first_cells(edit reader: csv.Reader, separator: csv.Separator) -> List<Text> {
  if next_cells(edit reader, separator) { reader.row } else { [] }
}

// Moves to the next cells that aren't all blank, and returns false if there are none.
fn next_cells(edit reader: csv.Reader, separator: csv.Separator) -> Bool {
  while reader.next() {
    if has_ditto_hiding_rows(reader.row, separator) { fail Problem.ditto_hides_rows(reader.line) }
    if reader.row.any(cell => not unicode.trim(cell).is_empty()) { return true }
  }

  false
}

fn refuse_wrong_width(cells: [Text], line: Size, headings: Headings) {
  if cells.size != headings.cells.size { fail csv.ParseError { line, kind: :wrong_cell_count } }
}

fn refuse_open_quote(cells: [Text], line: Size, separator: csv.Separator, width: Size) {
  if cells.any(cell => may_hide_a_row(cell, separator, width)) { fail Problem.open_quote(line) }
}

// A quote in the headings that closes in the last row makes the rest of that row more headings, and
// leaves no row to have the wrong number of cells.
fn refuse_rows_taken_for_headings(headings: Headings) {
  at = headings.cells.find_where(cell => has_line_break(cell)) else return
  rest = headings.cells[at..].join("{Char(headings.separator)}")
  refuse_open_quote([rest], headings.line, headings.separator, Column.all.size)
}

fn refuse_ditto_for_value(cells: [Text], line: Size, headings: Headings) {
  if headings.positions.any(at => is_ditto_mark(cells[at])) { fail Problem.ditto_for_value(line) }
}

// A bare ditto mark can spoil its row in several ways, whose messages wouldn't mention it. So this
// reads a refused row again as it was meant, and fails with the ditto's message if it has one.
fn blame_bare_ditto(text: Str, line: Size, headings: Headings) {
  meant = quote_marks.with_curly_dittos(text, line, headings.separator)
  repaired = csv.repair(meant, headings.separator, leniency)
  var reader = csv.reader(repaired, headings.separator)
  is_read = reader.next() catch _ { false }
  if is_read and reader.row.size == headings.cells.size {
    refuse_ditto_for_value(reader.row, line, headings)
  }
}

// The guess can be misled by a cell of several lines, so the headings have the last word.
fn separator_of(text: Str) -> csv.Separator {
  guess = csv.guess_separator(text)
  candidates: List<csv.Separator> = [guess, ',', '\t', ';']
  candidates.first_where(separator => has_quechua_column(text, separator)) else guess
}

fn has_quechua_column(text: Str, separator: csv.Separator) -> Bool {
  repaired = csv.repair(text, separator, leniency)
  var reader = csv.reader(repaired, separator)
  _ = position_of(:quechua, first_cells(edit reader, separator)) catch _ { return false }
  true
}

fn position_of(column: Column, headings: [Text]) -> Size {
  folded = headings.map(heading => text_search.fold(unicode.trim(heading)))
  is_match = folded.map(heading => heading == column.name or heading == column.other_heading)
  if is_match.count(matches => matches) > 1 { fail Problem.repeated_column(column) }
  is_match.find(true) else fail Problem.missing_column(column)
}

// A cell with no region still gives one sense, whose region is empty.
fn split_regions(cell: Str) -> List<Text> {
  regions =
    gloss.split_cell(cell).map(part => Text(unicode.trim(part))).filter(part => not part.is_empty())
  if regions.is_empty() { [""] } else { regions }
}
