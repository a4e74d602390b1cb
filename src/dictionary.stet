// Reads the team's dictionary: a table with a header, and one sense on each row.
import csv
import text_search
import unicode
import ./sense { Sense }

pub table Column | other_heading: Str {
  quechua        | "runasimi"
  region         | "variedad"
  spanish        | "espanol"
  english        | "ingles"
}

pub type Problem = missing_column(Column) | repeated_column(Column) | missing_form(line: Size)

Problem is Shown {
  fn text(self) -> Text {
    match self {
      :missing_column(column) => "the first row has no column named {column.name}"
      :repeated_column(column) => "the first row has more than one {column.name} column"
      :missing_form(line) => "line {line}: there's no Quechua form"
    }
  }
}

// Older spellings mark aspiration with a double quote, as in p"aqcha.
const leniency = csv.Leniency { quotes: :allow_bare, allow_lone_cr: true }

// Returns the senses in the order of their rows. A row gives one for each of its regions, and a
// sense that is repeated exactly counts once.
pub fn parse(text: Str) -> List<Frozen<Sense>> {
  separator = separator_of(text)
  repaired = csv.repair(text, separator, leniency)
  var reader = csv.named_reader(repaired, separator)
  columns = Column.all.map(column => position_of(column, reader.names))

  var senses = List<Frozen<Sense>>(), seen = Set<(Text, Text, Text, Text)>()
  while reader.next() {
    [form, regions, spanish, english] =
      columns.map(at => unicode.trim(reader.row[at])) else panic("there are four columns")
    if [form, regions, spanish, english].all(cell => cell.is_empty()) { continue }
    if form.is_empty() { fail Problem.missing_form(reader.line) }

    for region in split_regions(regions) {
      if seen.add((form, region, spanish, english)) {
        senses.push(Frozen.of(Sense.new(reader.line, form, region, spanish, english)))
      }
    }
  }

  senses
}

// The guess can be misled by a cell of several lines, so the headings have the last word.
fn separator_of(text: Str) -> csv.Separator {
  guess = csv.guess_separator(text)
  candidates: List<csv.Separator> = [guess, ',', '\t', ';']
  candidates.first_where(separator => has_quechua_column(text, separator)) else guess
}

fn has_quechua_column(text: Str, separator: csv.Separator) -> Bool {
  repaired = csv.repair(text, separator, leniency)
  _ = position_of(:quechua, csv.named_reader(repaired, separator).names) catch _ { return false }
  true
}

fn position_of(column: Column, headings: [Text]) -> Size {
  folded = headings.map(heading => text_search.fold(unicode.trim(heading)))
  is_match = folded.map(heading => heading == column.name or heading == column.other_heading)
  if is_match.count(matches => matches) > 1 { fail Problem.repeated_column(column) }
  is_match.find(true) else fail Problem.missing_column(column)
}

// A cell with no region still gives one sense, whose region is empty.
fn split_regions(cell: Str) -> List<Str> {
  regions = cell.split(';').map(part => unicode.trim(part)).filter(part => not part.is_empty())
  if regions.is_empty() { [""] } else { regions }
}
