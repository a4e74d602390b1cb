import ./fixtures

const header = fixtures.dictionary_top

fn summary(text: Str) -> List<Text> {
  parse(text).map(
    sense => "{sense.line} {sense.form}|{sense.region}|{sense.spanish.recorded}|{sense.english.recorded}"
  )
}

test "forms and regions are kept as they were recorded" {
  expect summary(header + "Ch’aska,Áncash,lucero,star\n p\"aqcha ,CUSCO,\"salto, cascada\",\n")
    == ["2 Ch’aska|Áncash|lucero|star", "3 p\"aqcha|CUSCO|salto, cascada|"]
}

test "a quotation at the start of a cell is kept" {
  expect summary(header + "pukyu,Cusco,{each("", " ")}\"ojo\" de agua,spring")
    == ["2 pukyu|Cusco|\"ojo\" de agua|spring"]
}

test "any form and region survive a trip through the file" (form: Text, region: Text) {
  recorded_form = "<{form}>"
  recorded_region = "<{region.split_in(ascii_set(";,\r\n")).list().join("")}>"
  var writer = csv.Writer.for_programs(',')
  writer.write_row([recorded_form, recorded_region, "agua", "water"])
  text = header + writer.take_text()
  if form.count(",") >= 3 and (form.has('\n') or form.has('\r')) {
    expect parse(text) fails Problem.open_quote(2)
    return
  }

  [sense] = parse(text) else panic("expected one sense")
  expect sense.form == recorded_form and sense.region == recorded_region
}

test "a row gives a sense for each of its regions, or one with no region" {
  expect summary(header + "unu,Cusco; Puno;,agua,water\nyaku,,agua,water\n")
    == ["2 unu|Cusco|agua|water", "2 unu|Puno|agua|water", "3 yaku||agua|water"]
}

// A region or a translation, with its words as they're compared.
table Item    | text: Str                   | words: Str {
  plain       | "Puno"                      | "puno"
  number      | "1,000"                     | "1 000"
  other_digit | "٢,٥"                       | "٢ ٥"
  last_digit  | "zona 2"                    | "zona 2"
  first_digit | "2 de Mayo"                 | "2 de mayo"
  with_comma  | "Áncash (Huaraz, norte)"    | "áncash huaraz norte"
  with_both   | "Junín (sur; (alto)\nbajo)" | "junín sur alto bajo"
}

test "regions and translations are separated alike, whatever is in them" {
  (first, second) = (each(Item.all), each(Item.all))
  between = each(";", ",", ", ", " ,", "\n", "\r\n", "\r", ";\n\n")
  cell = "\"{first.text}{between}{second.text}\""
  senses = parse("quechua\tregion\tspanish\tenglish\nunu\t{cell}\t{cell}\t{cell}")

  is_one_number = between == ","
    and first is :number | :other_digit | :last_digit
    and second is :number | :other_digit | :first_digit
  (regions, translations): (List<Text>, List<Text>) = if is_one_number {
    (["{first.text},{second.text}"], ["{first.words} {second.words}"])
  } else if first == second {
    ([first.text], [first.words])
  } else {
    ([first.text, second.text], [first.words, second.words])
  }

  expect senses.map(sense => sense.region) == regions
  expect senses[0].spanish.translations == translations
  expect senses[0].english.translations == translations
}

test "blank rows and exact repeats are skipped" {
  expect summary(header + "\n,,,\nunu,Cusco,agua,water\nunu,Cusco,agua,water\nUnu,Cusco,agua,water")
    == ["4 unu|Cusco|agua|water", "6 Unu|Cusco|agua|water"]
}

test "columns are found by their headings, in any order and among others" {
  expect summary(
    "\u{feff}id\tInglés\tESPAÑOL\t Región \tQuechua\r\n7\tsun\tsol; astro\tPuno\tinti\r\n"
  ) == ["2 inti|Puno|sol; astro|sun"]
  expect summary("runasimi;variedad;spanish;english\ninti;Puno;sol, astro;sun, star\n")
    == ["2 inti|Puno|sol, astro|sun, star"]
}

test "semicolons between translations aren't taken for the separator" {
  expect summary(header + "unu,Cusco,a;b;c;d;e,f;g\n" + "yaku,Puno,a;b;c;d;e,f;g\n")
    == ["2 unu|Cusco|a;b;c;d;e|f;g", "3 yaku|Puno|a;b;c;d;e|f;g"]
}

test "nor are the tabs or semicolons in a cell of several lines" {
  expect summary(header + "<>,\"<\t\n\t\n\t>\",agua,water\n")
    == ["2 <>|<|agua|water", "2 <>|>|agua|water"]
  expect summary(header + "unu,Cusco,\"a; b\nc; d\ne; f\",water\n")
    == ["2 unu|Cusco|a; b\nc; d\ne; f|water"]
}

table Piece | text: Str {
  letter    | "a"
  comma     | ","
  semicolon | ";"
  tab       | "\t"
  bar       | "|"
  quote     | "\""
}

test "nothing in a cell hides the file's separator" (lines: List<List<Piece>>) {
  cell = "<{lines.map(line => line.map(piece => piece.text).join("")).join("\n")}>"
  separator: csv.Separator = each(',', ';', '\t')
  var writer = csv.Writer.for_programs(separator)
  writer.write_row(["quechua", "region", "spanish", "english"])
  writer.write_row(["unu", "Cusco", cell, "water"])
  if lines.size > 1 and cell.bytes.count(byte => byte == separator) >= 3 {
    expect parse(writer.take_text()) fails Problem.open_quote(2)
  } else {
    expect summary(writer.take_text()) == ["2 unu|Cusco|{cell}|water"]
  }
}

test "a damaged file is refused" {
  expect parse("") fails Problem.missing_column(:quechua)
  expect parse("quechua,spanish,english\n") fails Problem.missing_column(:region)
  expect parse("quechua,region,spanish,español,english\n") fails Problem.repeated_column(:spanish)
  expect parse(header + "unu,Cusco,agua,water\n ,Cusco,sol,sun\n") fails Problem.missing_form(3)
  expect parse("quechua,region,spanish,spanish,english\n") fails Problem.repeated_column(:spanish)
  expect parse(header + "unu,Cusco,agua\n") fails csv.ParseError { line: 2, .. }
  expect parse(header + "unu,Cusco,agua, líquido,water\n") fails csv.ParseError { line: 2, .. }
}

test "ditto marks are refused, and don't swallow the rows between them" {
  rows = each(
    "yaku,\",agua,water\ninti,Puno,sol,sun\npara,\",lluvia,rain\n",
    "yaku,Puno,agua,\"\ninti,Puno,sol,sun\nrupay,Puno,sol,\"\n",
  )
  expect parse(header + "unu,Cusco,agua,water\n" + rows) fails Problem.ditto_hides_rows(3)
}

fn is_refused_for_a_ditto(text: Str, line: Int) -> Bool {
  _ = parse(text) catch e {
    return "{e}".starts_with("line {line}: a ditto mark") and "{e}".ends_with("so write it out")
  }

  false
}

test "a ditto mark that a spreadsheet saved is refused too" {
  row = each(`nina,"""",fuego,fire`, `"""",Cusco,mes,month`, "quilla,Puno,luna,”")
  expect is_refused_for_a_ditto(header + "unu,Cusco,agua,water\n{row}\n", 3)
}

test "a quote that isn't alone, or is in a column that isn't read, is no ditto mark" {
  expect summary(header + `tuqu,Cusco,"tubo de 2""",pipe`) == [`2 tuqu|Cusco|tubo de 2"|pipe`]
  expect summary("quechua,region,spanish,english,source\n" + `unu,Cusco,agua,water,""""`)
    == ["2 unu|Cusco|agua|water"]
}

// Ways to write a cell with only a ditto mark. The first three aren't valid in a table.
table Ditto      | text: Str {
  bare           | `"`
  bare_in_spaces | ` " `
  not_doubled    | `"""`
  doubled        | `""""`
  spaces_inside  | `" "" "`
  spaces_outside | ` """" `
  opening        | "“"
  closing        | "\u{a0}” "
  ditto_sign     | "\u{3003}"
  quoted_sign    | "\"\u{3003}\""
}

table Filling | text: Str {
  word        | "unu"
  empty       | ""
  aspirated   | `p"aqcha`
  inches      | `tubo de 2"`
  quoted      | `"lago, laguna"`
  two_lines   | "\"lago\nlaguna\""
}

test "however a ditto mark is written, and whatever is around it, its row is named" (
  row: [Filling; 5],
  dittos: (Ditto, Ditto),
  below: List<[Filling; 5]>,
) {
  (separator, line_end) = (each(",", ";", "\t"), each("\n", "\r\n", "\r"))
  var cells = row.map(cell => cell.text)
  cells[each(1..5)] = dittos.0.text
  cells[each(1..5)] = dittos.1.text
  lines: List<Text> = [
    ["source", "english", "quechua", "region", "spanish"].join(separator),
    [`""""`, "\"\nlake\"", "qucha", "", "lago"].join(separator),
    "",
    cells.join(separator),
  ]
  rest = below.map(others => others.map(cell => cell.text).join(separator))
  expect is_refused_for_a_ditto((lines + rest).join(line_end), 5)
}

test "a stray separator or line break at the edge of a cell isn't taken for a ditto mark" {
  cell = each(", lago", "\nlago", "lago,\nlaguna,", "lago, laguna, charco\n")
  expect summary(header + "qucha,Cusco,\"{cell}\",lake") == ["2 qucha|Cusco|{cell.trim()}|lake"]
  expect parse(
    header + "qucha,Cusco,\"lago, laguna, charco, poza\n\",lake"
  ) fails Problem.open_quote(2)
}

// What someone might type in a cell that stays on its line.
type Typed = word | ditto | ditto_and_space | space_and_ditto | aspirated | quotation | quoted

fn Typed.text(self, line: Int, separator: Str) -> Text {
  match self {
    :word => "unu{line}"
    :ditto => "\""
    :ditto_and_space => "\" "
    :space_and_ditto => " \""
    :aspirated => "p\"aqcha{line}"
    :quotation => "\"ñawi\" pukyu{line}"
    :quoted => "\"lago{separator} qucha{line}\""
  }
}

// The fifth column isn't read, but its quotes count like any others.
type Position = Int where 0 <= it < 5

// Most cells are plain words, or nearly every file would be refused for its first stray quote.
type OddCells = List<(Position, Typed)> where it.size <= 2

test "each line gives its own sense, unless the file is refused for a ditto mark" (
  rows: List<OddCells>,
) {
  separator = each(",", ";", "\t")
  lines = List.filled_by(rows.size, at => at + 2)
  var text = ["quechua", "region", "spanish", "english", "source"].join(separator)
  for at, odd_cells in rows {
    var cells = List.filled(5, Typed.word)
    for (position, cell) in odd_cells { cells[position] = cell }
    text += "\n" + cells.map(cell => cell.text(lines[at], separator)).join(separator)
  }

  senses = parse(text) catch _ {
    expect rows.any(
      row => row.any(((_, cell)) => cell is :ditto | :ditto_and_space | :space_and_ditto)
    )
    return
  }

  expect Set.of(senses.map(sense => Int(sense.line))).keys() == lines
}

fn is_refused_for_an_open_quote(text: Str, line: Int) -> Bool {
  _ = parse(text) catch e {
    return "{e}".starts_with("line {line}: ") and "{e}".contains("a quote may have been left open")
  }

  false
}

test "a quote that's left open is refused, and doesn't swallow the rows down to the next one" {
  between = each("yaku,Puno,agua,water\nnina,Puno,fuego,fire\n", "")
  text = header + "pukyu,Cusco,\"ojo de agua,spring\n{between}tuqu,Cusco,tubo de 2\",pipe\n"
  expect is_refused_for_an_open_quote(text.replace(",", each(",", "\t")), 2)
}

test "a note of several lines loads, unless it has as many separators as a row" {
  start = "quechua,region,spanish,english,notes\nyaku,Puno,agua,water,"
  expect summary(start + "\"heard in Juli, Ilave, Acora\ncheck, again\"")
    == ["2 yaku|Puno|agua|water"]
  note = each(
    "\"heard in Juli, Ilave, Acora\ncheck, again, soon\"",
    "\"old\ntuqu,Cusco,tubo,pipe,about 2\"",
  )
  expect is_refused_for_an_open_quote(start + note, 2)
}

const six_headings: [Str] = ["quechua", "region", "spanish", "english", "source", "notes"]

// A quote that opens a cell, or one that follows its text, as in 2".
data Quote { line: Size, column: Size, opens: Bool }

// Returns a table of headings and then `row_count` rows, with these quotes typed into it.
fn with_quotes(quotes: [Quote], row_count: Int, width: Int) -> Text {
  var lines = List.filled_by(row_count + 1, at => {
    six_headings[..width].map(heading => if at == 0 { Text(heading) } else { "unu{at}" })
  })

  for quote in quotes {
    edit cell = lines[quote.line][quote.column]
    cell = if quote.opens { "\"{cell}" } else { "{cell}\"" }
  }

  separator = each(",", ";", "\t")
  lines.map(cells => cells.join(separator)).join(each("\n", "\r\n", "\r"))
}

fn loads_every_row_or_none(text: Str, row_count: Int) -> Bool {
  senses = parse(text) catch _ { return true }
  senses.map(sense => Int(sense.line)) == List.filled_by(row_count, at => at + 2)
}

test "wherever a quote is opened and closed, even in the headings, no row is hidden" {
  (row_count, width) = (each(1..=3), each(4..=6))
  opening = Quote { line: each(0..row_count), column: each(0..width), opens: true }
  closing = Quote { line: each(opening.line..=row_count), column: each(0..width), opens: false }
  expect loads_every_row_or_none(with_quotes([opening, closing], row_count, width), row_count)
}

test "nor by two open quotes, where one takes the cells that the other leaves over" {
  quotes = [
    Quote { line: 1, column: each(0..4), opens: true },
    Quote { line: 2, column: each(0..4), opens: false },
    Quote { line: 2, column: each(0..4), opens: true },
    Quote { line: 3, column: each(0..4), opens: false },
  ]
  expect loads_every_row_or_none(with_quotes(quotes, 3, 4), 3)
}

test "in any column, a cell is refused just if it has several lines and a row's separators" {
  (separator, width) = (each(",", ";", "\t"), each(4..=6))
  (count, line_break) = (each(width - 2..=width), each("", "\n", "\r\n"))
  var cells = List.filled(width, Text("unu"))
  cells[each(0..width)] = "\"(a{separator}{line_break}b{separator.repeat(count - 1)}c)\""
  text = "{six_headings[..width].join(separator)}\n\n{cells.join(separator)}\n"
  if not line_break.is_empty() and count >= width - 1 {
    expect is_refused_for_an_open_quote(text, 3)
  } else {
    expect parse(text).map(sense => sense.line) == [3]
  }
}

test "a heading may have several lines, but not a row's separators" {
  start = "quechua,region,spanish,english,\"notes\n"
  expect summary(start + "(a, b)\",by,on,at\nunu,Cusco,agua,water,,,,")
    == ["3 unu|Cusco|agua|water"]
  expect summary(start + "(a, b)\"\n").is_empty()
  expect parse(start + "unu,Cusco,agua,water,2\"\nyaku,Puno,agua,water,") fails Problem.open_quote(
    1
  )
  expect parse(start + "unu,Cusco,agua,water\",old") fails Problem.open_quote(1)

  // The quote is the reason, and not the columns that it hides.
  text = "\"quechua,region,spanish,english\ntuqu 2\",Cusco,tubo,pipe"
  expect parse(text.replace(",", each(",", ";", "\t"))) fails Problem.open_quote(1)
}

test "a line of spaces, spaces around a quoted cell and two columns of notes make no difference" {
  text = each(
    header + "qucha,Cusco,\"lago, laguna\",lake\n \n",
    header + "qucha, Cusco, \"lago, laguna\" , lake\n",
    "quechua,region,spanish,notes,english,notes\nqucha,Cusco,\"lago, laguna\",,lake,\n",
  )
  expect summary(text) == ["2 qucha|Cusco|lago, laguna|lake"]
}

// Ways to write the same table. `blank_row` has the spaces in each of its cells.
data Layout {
  before: Spaces,
  after: Spaces,
  is_quoted: Bool,
  other_columns: Few,
  blank_row: List<Spaces>,
}

type Spaces = Int where 0 <= it <= 2
type Few = Int where 0 <= it <= 3

fn Layout.line(self, cells: [Str], separator: Str) -> Text {
  (List.filled(@other_columns, "notes"[..]) + cells)
    .map(cell => if @is_quoted { "\"{cell}\"" } else { Text(cell) })
    .map(cell => " ".repeat(@before) + cell + " ".repeat(@after))
    .join(separator)
}

test "the layout of a table never changes its senses" (layout: Layout) {
  separator = each(",", ";", "\t")
  text = [
    layout.line(["quechua", "region", "spanish", "english"], separator),
    layout.line(["unu", "", "agua", "water"], separator),
    layout.blank_row.map(spaces => " ".repeat(spaces)).join(separator),
    layout.line(["mama qucha", "Puno", "mar", ""], separator),
  ].join("\n")
  expect summary(text) == ["2 unu||agua|water", "4 mama qucha|Puno|mar|"]
}
