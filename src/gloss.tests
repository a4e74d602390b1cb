fn translations(language: Language, cell: Str) -> List<Text> {
  Gloss.new(language, cell).translations
}

test "a cell is split at semicolons and commas, but not inside a note" {
  expect translations(:spanish, "lago; laguna, charco") == ["lago", "laguna", "charco"]
  expect translations(:spanish, "cría (de llama, alpaca); bebé") == ["cría de llama alpaca", "bebé"]
  expect translations(:spanish, "cría (de llama; bebé") == ["cría de llama", "bebé"]
}

test "a note may hold another, and one that's never closed doesn't borrow a later one's end" {
  expect translations(:spanish, "cría (de llama (o alpaca), oveja); bebé")
    == ["cría de llama o alpaca oveja", "bebé"]
  expect translations(:spanish, "cría (de llama; bebé (humano)") == ["cría de llama", "bebé humano"]
}

test "case, punctuation and the way an accent was typed make no difference" {
  expect translations(:spanish, "¿QUÉ?; que\u{301}; 'qué'") == ["qué"]
  expect translations(:english, "Woman’s  brother.") == ["woman's brother"]
}

test "accents tell terms apart" {
  expect translations(:spanish, "papa; papá; año; ano").size == 4
}

test "an article or a leading to is dropped, unless it's the whole translation" {
  expect translations(:english, "to eat; the sun; to") == ["eat", "sun", "to"]
  expect translations(:spanish, "el sol; a pie; la") == ["sol", "a pie", "la"]
}

test "it's also kept if only notes follow it" {
  expect translations(:english, "to (direction); to (be) born; (to) eat; (the sun)")
    == ["to direction", "be born", "eat", "sun"]
  expect translations(:spanish, "un (artículo)") == ["un artículo"]
}

test "the terms are the translations and their meaningful words" {
  expect Gloss.new(:spanish, "ojo de agua; agua; de").terms == ["ojo de agua", "agua", "de", "ojo"]
  expect Gloss.new(:english, "a kind of potato").terms == ["kind of potato", "potato"]
}

test "a placeholder for a missing translation gives no terms" {
  expect Gloss.new(:english, each("", "?", " — ", "...", ";,", "'")).terms.is_empty()
}

test "every symbol and numeric sign is a word of its own, and only evidence when it's alone" {
  for code in 0..=0x10ffff {
    char = Char.of(u32(code)) else continue
    class = unicode.category(char).label
    if not (class.starts_with("S") or class is "Nl" | "No") or char is '´' | '`' { continue }

    // As with letters, capitals and the way that it was composed make no difference.
    sign = unicode.nfc(unicode.lower("{char}"))
    expect Gloss.new(:spanish, "uno{char}2").terms == ["uno {sign} 2", "uno", "2"]
    expect Gloss.new(:spanish, "{char}; ({char}{char})").terms == [sign, "{sign} {sign}"]
  }
}

test "punctuation isn't a word, and nor is an apostrophe that Unicode calls a symbol" {
  for code in 0..=0x10ffff {
    char = Char.of(u32(code)) else continue
    if unicode.category(char).label.starts_with("P") or char is '´' | '`' {
      expect translations(:spanish, "uno ({char}) dos") == ["uno dos"]
    }
  }
}

test "no term is empty or repeated" (language: Language, cell: Text) {
  terms = Gloss.new(language, cell).terms
  expect Set.of(terms).size == terms.size and not terms.has("")
}

table Piece | text: Str {
  word      | "llama"
  comma     | ", "
  semicolon | "; "
  note      | "(o alpaca, vicuña)"
}

// A translation, which may have a note made of pieces, and a parenthesis that's left open.
data Written { is_left_open: Bool, note: List<Piece>? }

fn Written.text(self) -> Text {
  var text = if @is_left_open { "cría (tierna" } else { "cría" }
  if @note is some(pieces) { text += " ({pieces.map(piece => piece.text).join("")})" }
  text
}

test "a cell is split into the translations that it was written from" (
  first: Written,
  others: List<Written>,
) {
  parts = [first.text()] + others.map(other => other.text())
  expect split_cell(parts.join(each(";", ","))).map(part => Text(part)) == parts
}

// What may follow a leading word. A parenthesis that's never closed opens no note.
table Tail    | text: Str           | words: Str     | is_outside_notes: Bool {
  word        | " born"             | " born"        | true
  number      | " 2"                | " 2"           | true
  left_open   | " (be"              | " be"          | true
  note        | " (direction)"      | " direction"   | false
  close_note  | "(be)"              | " be"          | false
  nested_note | " (in (or at), on)" | " in or at on" | false
  symbol      | "♂"                 | " ♂"           | true
  symbol_note | " (½)"              | " ½"           | false
  punctuation | " ¡'!"              | ""             | false
}

test "a leading article or to is kept just if nothing but notes follows it" (tails: List<Tail>) {
  language = each(Language.all)
  lead_in = language.lead_ins[each(0..language.lead_ins.size)]
  start = each(Text(lead_in), "({lead_in})", " ¿{lead_in.upper_ascii()}\u{200b}")
  words = tails.map(tail => tail.words).join("")
  expected = if tails.any(tail => tail.is_outside_notes) {
    Text(words.trim())
  } else {
    "{lead_in}{words}"
  }

  expect translations(language, start + tails.map(tail => tail.text).join("")) == [expected]
}
