// Turns a cell of Spanish or English translations into the terms that senses are compared by.
import unicode

// `lead_ins` are dropped from the start of a translation, so that "to eat" equals "eat".
// `fillers` are too empty to be evidence when they're just one word of a longer translation.
pub table Language | title: Str | lead_ins: [Str]  | fillers: [Str] {
  spanish          | "Spanish"  | spanish_lead_ins | spanish_fillers
  english          | "English"  | english_lead_ins | english_fillers
}

const spanish_lead_ins: [Str] = ["el", "la", "los", "las", "un", "una"]
const english_lead_ins: [Str] = ["to", "a", "an", "the"]

const spanish_fillers: [Str] = [
  "a", "al", "algo", "alguien", "clase", "como", "con", "de", "del", "e", "el", "en", "es",
  "especie", "etc", "la", "las", "lo", "los", "muy", "no", "o", "para", "por", "que", "se", "sin",
  "su", "sus", "tipo", "u", "un", "una", "y",
]

const english_fillers: [Str] = [
  "a", "an", "and", "as", "at", "be", "by", "etc", "for", "from", "in", "is", "it", "its", "kind",
  "not", "of", "on", "one's", "or", "someone", "something", "species", "that", "the", "to", "type",
  "very", "with",
]

// The translations of one sense into one language.
// - `recorded` is the cell as the team wrote it.
// - `translations` are its parts in normal form, the main one first.
// - `terms` are those, and the meaningful words in them.
pub type Gloss {
  pub readonly recorded: Text,
  pub readonly translations: List<Text>,
  pub readonly terms: List<Text>,
}
  claim every translation in @translations { @terms.has(translation) }
  claim not @translations.has("")
  claim @terms.is_empty() == @translations.is_empty()
  // So no term is counted or scored twice.
  claim every i in 0..@terms.size {
    every j in 0..i { @terms[i] != @terms[j] }
  }

pub fn Gloss.new(language: Language, recorded: Str) -> Gloss {
  claim result.recorded == recorded

  var translations = List<Text>()
  for part in split_cell(recorded) {
    translation = normal_form(language, part)
    if not translation.is_empty() { translations.push_unique(translation) }
  }

  var inner_words = List<Text>()
  for translation in translations {
    for word in translation.split(' ') {
      is_meaningful = not (language.fillers.has(word) or is_symbol_word(word))
      if is_meaningful and not translations.has(word) { inner_words.push_unique(word) }
    }
  }

  Gloss { recorded, terms: translations + inner_words, translations }
}

// Splits regions or translations at semicolons, commas and line breaks, except for those inside a
// note in parentheses, and a comma inside a number.
pub fn split_cell(cell: Str) -> List<Str> {
  cuts = find_outside_notes(cell, (at, char) => {
    char is ';' | '\n' | '\r' or (char == ',' and not is_between_digits(cell, at))
  })

  var parts = List<Str>(), start = 0
  for cut in cuts {
    parts.push(cell[start..cut])
    start = cut + 1
  }

  parts.push(cell[start..])
  parts
}

// Returns the offsets of the characters that are wanted, and aren't in parentheses.
fn find_outside_notes(text: Str, is_wanted: fn(Size, Char) -> Bool) -> List<Size> {
  // A note's finds are taken back when it closes, so a parenthesis that never does opens no note.
  var found = List<Size>(), found_before_note = List<Size>()
  for (at, char) in unicode.char_indices(text) {
    match char {
      '(' => found_before_note.push(found.size)
      ')' => if found_before_note.pop() is some(count) { found.truncate(count) }
      else => if is_wanted(at, char) { found.push(at) }
    }
  }

  found
}

fn is_between_digits(cell: Str, comma: Size) -> Bool {
  var before = cell[..comma], after = cell[comma + 1..]
  [before.next_back(), after.next_char()].all(side => side is some(char) and unicode.is_digit(char))
}

// Accents, symbols and notes are kept, since they tell meanings apart: "papa" isn't "papá", and
// "hermano (de mujer)" isn't "hermano (de varón)".
pub fn normal_form(language: Language, translation: Str) -> Text {
  words = words_in(translation)
  has_lead_in = words.size > 1
    and language.lead_ins.has(words[0])
    and not has_only_notes_after(words[0], translation)
  words[if has_lead_in { 1 } else { 0 }..].join(" ")
}

// In "to (direction)", the little word is the translation, and the note only explains it.
fn has_only_notes_after(first_word: Str, translation: Str) -> Bool {
  if not translation.has('(') { return false }
  text = comparable(translation)
  rest = text.cut_text(first_word).1 else panic("a translation has its own first word")
  find_outside_notes(rest, (_, char) => is_symbol(char) or (char != '\'' and is_in_word(char)))
    .is_empty()
}

// Returns the words in lower case, without the punctuation around them. Each symbol is a word of
// its own, with any marks that are put on it.
pub fn words_in(text: Str) -> List<Text> {
  var spaced = "", is_in_symbol = false
  for char in comparable(text).chars {
    if not (is_in_symbol and is_mark(char)) {
      was_in_symbol = replace(edit is_in_symbol, is_symbol(char))
      if was_in_symbol or is_in_symbol { spaced.push(' ') }
    }

    spaced.push_char(if is_in_symbol or is_in_word(char) { char } else { ' ' })
  }

  spaced.split(' ').map(word => Text(word.trim_chars("'"))).filter(word => not word.is_empty())
}

pub fn is_symbol_word(word: Str) -> Bool { word.chars.any(is_symbol) }

// Removes differences of case, of spacing, and of how an accent or an apostrophe was typed. Marks
// that can't be seen, such as soft hyphens, are dropped.
pub fn comparable(text: Str) -> Text {
  var visible = ""
  for char in unicode.lower(text).chars {
    if unicode.is_default_ignorable(char) { continue }
    visible.push_char(if is_apostrophe(char) { '\'' } else { char })
  }

  unicode.nfc(unicode.words(visible).join(" "))
}

fn is_apostrophe(char: Char) -> Bool { char is '’' | '‘' | 'ʼ' | 'ʻ' | 'ʽ' | 'ꞌ' | '′' | '´' | '`' }

fn is_in_word(char: Char) -> Bool {
  char == '\''
    or unicode.is_letter(char)
    or unicode.is_digit(char)
    or unicode.category(char) is :nonspacing_mark
}

// Numeric signs such as ½ count too, but digits don't.
fn is_symbol(char: Char) -> Bool {
  unicode.category(char) is :math_symbol | :currency_symbol | :modifier_symbol | :other_symbol
    | :letter_number | :other_number
}

fn is_mark(char: Char) -> Bool {
  unicode.category(char) is :nonspacing_mark | :spacing_mark | :enclosing_mark
}
