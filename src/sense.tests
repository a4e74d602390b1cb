table Unseen    | text: Str {
  nothing       | ""
  soft_hyphen   | "\u{ad}"
  zero_width    | "\u{200b}"
  left_to_right | "\u{200e}"
  word_joiner   | "\u{2060}"
  byte_order    | "\u{feff}"
}

table Space | text: Str {
  single    | " "
  double    | "  "
  no_break  | "\u{a0}"
  thin      | "\u{2009}"
  tab       | "\t"
}

// The ways to type one phrase, with something unseen before each of its pieces.
data Typing { unseen: [Unseen; 8], space: Space, apostrophe: Apostrophe, is_composed: Bool }

table Apostrophe | text: Str {
  straight       | "'"
  closing        | "’"
  opening        | "‘"
  modifier       | "ʼ"
  turned         | "ʻ"
  reversed       | "ʽ"
  saltillo       | "ꞌ"
  prime          | "′"
  acute          | "´"
  grave          | "`"
}

fn Typing.text(self) -> Text {
  (letter, tilde) = if @is_composed { ("ñ", "") } else { ("n", "\u{303}") }
  pieces: [Str; 8] = ["Ch", @apostrophe.text, "u", letter, tilde, "u", @space.text, "pampa"]
  List.filled_by(8, at => "{@unseen[at].text}{pieces[at]}").join("")
}

test "how a phrase was typed changes no word, region or term, and is still what's shown" (
  typing: Typing,
) {
  text = typing.text()
  sense = Sense.new(2, text, text, text, text)
  expect sense.word == Word { spelling: "ch'uñu pampa", region: "ch'unu pampa" }
  expect sense.gloss(each(Language.all)).terms == ["ch'uñu pampa", "ch'uñu", "pampa"]
  expect sense.form == text and sense.region == text
}
