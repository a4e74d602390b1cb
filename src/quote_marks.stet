// Recognizes two slips that would damage a table: a quote that's left open, and a ditto mark.
// Either can open a quoted cell, which runs on to the next quote and takes in the rows between.
import csv
import unicode

const line_breaks = ascii_set("\r\n")

pub fn has_line_break(cell: Str) -> Bool { cell.find_in(line_breaks) is not none }

// A quote that's left open takes in the rest of its row and the start of a later one. If that
// leaves the right number of cells, it has taken in as many separators as a row has.
pub fn may_hide_a_row(cell: Str, separator: csv.Separator, column_count: Size) -> Bool {
  has_line_break(cell) and cell.bytes.count(byte => byte == separator) >= column_count - 1
}

pub fn is_ditto_mark(cell: Str) -> Bool { unicode.trim(cell) is "\"" | "“" | "”" | "\u{3003}" }

// A bare ditto mark is a quote that's alone in its cell, so the cell that it opens starts with a
// separator. In the last column, it starts with a line break instead, and ends with a separator.
pub fn has_ditto_hiding_rows(cells: [Text], separator: csv.Separator) -> Bool {
  cells.any(cell => has_line_break(cell)) and cells.any(cell => {
    text = cell.trim_chars(" ").bytes
    first = text.first() else return false
    first == separator or (line_breaks.has(first) and text.last() == separator)
  })
}

// Returns the text from this line on, with a curly quote for each bare ditto mark. That's a ditto
// mark too, but opens no quoted cell, so its row can be read as it was meant.
pub fn with_curly_dittos(text: Str, from_line: Size, separator: csv.Separator) -> Text {
  lines = text.replace("\r\n", "\n").split_in(line_breaks).list()[from_line - 1..].map(line => {
    line.split(separator)
      .map(cell => if unicode.trim(cell) is `"` | `"""` { "“" } else { cell })
      .join("{Char(separator)}")
  })

  lines.join("\n")
}
