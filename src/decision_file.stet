// Reads and saves the table of decisions, which has one on each row, the oldest first.
import csv
import io
import ./decision { Citation, Decision, Verdict }
import ./quote_marks
import ./saving
import ./symlinks

const headings: List<Text> = [
  "decision", "form_1", "region_1", "spanish_1", "english_1", "form_2", "region_2", "spanish_2",
  "english_2",
]

pub type Problem =
  | not_utf8(line: Size)
  | wrong_headings(line: Size)
  | unknown_verdict(line: Size)
  | open_quote(line: Size)

Problem is Shown {
  fn text(self) -> Text {
    match self {
      :not_utf8(line) => "line {line}: the text isn't UTF-8"
      :wrong_headings(line) => "line {line}: the headings have to be {headings.join(",")}"
      :unknown_verdict(line) => "line {line}: a row has to start with same or different"
      :open_quote(line) => "line {line}: a quote may have been left open, and would hide rows"
    }
  }
}

pub data Changed {}

Changed is Shown {
  fn text(self) -> Text {
    "the file has changed since it was last read or saved, so restart to load it"
  }
}

// The path is a link that no decision could be saved through.
pub data Linked { name: Text }

Linked is Shown {
  fn text(self) -> Text { "{@name} is a link, so give the real path" }
}

// The file as we last read or saved it. `contents` are none if it was missing.
pub type DecisionFile {
  pub readonly path: Path,
  contents: Frozen<List<u8>?>,
  pub readonly decisions: Frozen<List<Decision>>,
}

pub fn load(take path: Path) -> DecisionFile {
  if symlinks.leaves_csv_files(path) { fail Linked { name: path.display() } }
  contents: List<u8>? = io.read(path) catch io.Error { reason: :missing, .. } { none }
  decisions = parse(contents else [])
  DecisionFile { path, contents: Frozen.of(contents), decisions: Frozen.of(decisions) }
}

// Replaces all the file's decisions at once, and only returns when they're safely on the disk.
pub fn DecisionFile.save(edit self, decisions: [Decision]) {
  claim if succeeds {
    @decisions.value == decisions and io.update returned _
  } else {
    identical(self, old self)
  }

  contents = format(decisions).into_bytes()
  io.update(@path, wait: saving.time_to_wait, found => {
    if found != @contents.value { fail Changed {} }
    copy contents
  })

  @contents = Frozen.of(some(contents))
  @decisions = Frozen.of(copy decisions)
}

fn format(decisions: [Decision]) -> Text {
  var text = line_of(headings)
  for each in decisions {
    cells = [Text(each.verdict.name)] + cells_of(each.opened) + cells_of(each.selected)
    text.add(if may_hide_a_decision(cells) { "{all_in_quotes(cells)}\n" } else { line_of(cells) })
  }

  text
}

fn line_of(cells: [Text]) -> Text {
  var writer = csv.Writer.for_programs(',', line_ending: :lf)
  writer.write_row(cells)
  writer.take_text()
}

// A quote that's left open can't give a row like this, so it shows that a cell is what it seems.
fn all_in_quotes(cells: [Text]) -> Text {
  cells.map(cell => "\"{cell.replace("\"", "\"\"")}\"").join(",")
}

fn cells_of(citation: Citation) -> List<Text> {
  [citation.form, citation.region, citation.spanish, citation.english]
}

fn parse(contents: [u8]) -> List<Decision> {
  text = contents.utf8() else fail Problem.not_utf8(first_line_not_utf8(contents))
  var reader = csv.reader(text, ','), decisions = List<Decision>()
  if reader.next() and reader.row != headings { fail Problem.wrong_headings(reader.line) }
  while reader.next() {
    cells = reader.row
    verdict = Verdict.from_name(cells[0]) else fail Problem.unknown_verdict(reader.line)
    if may_hide_a_decision(cells) and not text.contains(all_in_quotes(cells)) {
      fail Problem.open_quote(reader.line)
    }

    if cells.size != headings.size {
      fail csv.ParseError { line: reader.line, kind: :wrong_cell_count }
    }

    decisions.push(Decision {
      verdict,
      opened: citation_in(cells[1..5]),
      selected: citation_in(cells[5..]),
    })
  }

  decisions
}

fn citation_in(cells: [Text]) -> Citation {
  Citation { form: cells[0], region: cells[1], spanish: cells[2], english: cells[3] }
}

// The dictionary's rule alone is too strict here, since one that's separated by tabs can have any
// number of commas in a cell.
fn may_hide_a_decision(cells: [Text]) -> Bool {
  cells.any(cell => {
    quote_marks.may_hide_a_row(cell, ',', headings.size)
      and Verdict.all.any(verdict => cell.contains("\n{verdict.name},"))
  })
}

fn first_line_not_utf8(contents: [u8]) -> Size {
  at = contents.split('\n').list().find_where(line => line.utf8() is none)
    else panic("a line feed is never part of another character")
  at + 1
}
