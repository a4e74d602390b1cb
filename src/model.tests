// What README.md and NOTES.md say about a dictionary, worked out slowly and plainly. Keep this
// apart from the program's code. Even the terms and the region keys are written out by hand.

// `key` is the same for the spellings of one word, or of one region.
pub table Form | text: Str | key: Str {
  killa        | "killa"   | "killa"
  capital      | "Killa"   | "killa"
  qucha        | "q'ucha"  | "q'ucha"
  curly        | "q’ucha"  | "q'ucha"
  unu          | "unu"     | "unu"
}

pub table Place | text: Str | key: Str {
  cusco         | "Cusco"   | "cusco"
  ancash        | "Áncash"  | "ancash"
  capitals      | "ANCASH"  | "ancash"
  puno          | "Puno"    | "puno"
}

// A translation as it's recorded, its normal form, and the meaningful words in that.
pub data Phrase { text: Str, whole: Str, words: [Str] }

// The two languages' phrases line up, so that senses often agree in both. "pie" is in both too.
table Idea | spanish: Phrase | english: Phrase {
  water    | agua            | water_alone
  article  | el_agua         | the_water
  rain     | agua_de_lluvia  | rain_water
  foot     | pie             | foot_alone
  cake     | torta           | pie
  half     | medio_pie       | half_foot
  sign     | half_alone      | half_alone
}

const agua = Phrase { text: "agua", whole: "agua", words: [] }
const el_agua = Phrase { text: "El Agua", whole: "agua", words: [] }

const agua_de_lluvia = Phrase {
  text: "agua de lluvia",
  whole: "agua de lluvia",
  words: ["agua", "lluvia"],
}

const pie = Phrase { text: "pie", whole: "pie", words: [] }
const torta = Phrase { text: "torta", whole: "torta", words: [] }
const medio_pie = Phrase { text: "½pie", whole: "½ pie", words: ["pie"] }
const half_foot = Phrase { text: "foot (½)", whole: "foot ½", words: ["foot"] }
const half_alone = Phrase { text: "½", whole: "½", words: [] }
const water_alone = Phrase { text: "water", whole: "water", words: [] }
const the_water = Phrase { text: "the water", whole: "water", words: [] }
const rain_water = Phrase { text: "rain water", whole: "rain water", words: ["rain", "water"] }
const foot_alone = Phrase { text: "foot", whole: "foot", words: [] }

// What's typed between a row's regions and between its translations, and how the screens show that.
table Between | typed: Str | shown: Str {
  semicolon   | "; "       | "; "
  comma       | ","        | ","
  line_feed   | "\n"       | "; "
  windows     | "\r\n"     | "; "
}

pub data Row { form: Form, places: Places, spanish: Ideas, english: Ideas, between: Between }

type Places = List<Place> where it.size <= 2
type Ideas = List<Idea> where it.size <= 3

// Each sense is opened and each of its links is selected, so the work grows quickly with this.
pub type Rows = List<Row> where it.size <= 6

// Nearly all of these have "agua" or "water".
pub fn crowded_rows() -> List<Row> {
  [
    row_of(:unu, [:cusco, :puno], [:water], [:water]),
    row_of(:killa, [:ancash], [:rain, :water], [:water]),
    row_of(:qucha, [:puno], [:article], [:water]),
    row_of(:killa, [:cusco], [:water], []),
    row_of(:qucha, [:cusco], [], [:water]),
    row_of(:unu, [:cusco], [:rain], [:rain]),
  ]
}

fn row_of(form: Form, take places: Places, take spanish: Ideas, take english: Ideas) -> Row {
  Row { form, places, spanish, english, between: :semicolon }
}

pub data Cell { recorded: Text, shown: Text, wholes: List<Text>, terms: List<Text> }

pub data Entry { line: Int, form: Form, place: Place?, spanish: Cell, english: Cell }

fn cell_of(phrases: [Phrase], between: Between) -> Cell {
  wholes = phrases.map(phrase => Text(phrase.whole))
  words = phrases.flat_map(phrase => phrase.words.map(word => Text(word)))
  Cell {
    recorded: phrases.map(phrase => phrase.text).join(between.typed),
    shown: phrases.map(phrase => phrase.text).join(between.shown),
    terms: Set.of(wholes + words).keys(),
    wholes: Set.of(wholes).keys(),
  }
}

// Returns the row as it's written in the file.
pub fn Row.line(self) -> Text {
  [
    Text(@form.text),
    @places.map(place => place.text).join(@between.typed),
    @spanish.map(idea => idea.spanish.text).join(@between.typed),
    @english.map(idea => idea.english.text).join(@between.typed),
  ]
    .map(cell => "\"{cell}\"")
    .join(",")
}

// Returns the dictionary's senses, in order.
pub fn entries_of(rows: [Row]) -> List<Entry> {
  var entries = List<Entry>(), line = 2
  for row in rows {
    spanish = cell_of(row.spanish.map(idea => idea.spanish), row.between)
    english = cell_of(row.english.map(idea => idea.english), row.between)
    places: List<Place?> = if row.places.is_empty() { [none] } else { row.places.map(each => each) }
    for place in places {
      entry = Entry { line, form: row.form, place, spanish, english }
      if not entries.any(earlier => Entry { ..earlier, line: entry.line } == entry) {
        entries.push(entry)
      }
    }

    line += row.line().lines().size
  }

  entries
}

// Reports whether this is the sense's spelling, or a term of it in either language.
pub fn Entry.has(self, word: Str) -> Bool {
  @form.key == word or @spanish.terms.has(word) or @english.terms.has(word)
}

// Returns the regions in alphabetical order, each as it's first spelled.
pub fn places_of(entries: [Entry]) -> List<Place> {
  var places = entries.filter_map(entry => entry.place).sorted_by(place => place.key)
  places.dedup_by(place => place.key)
  places
}

// Returns the regions to name with a meaning that has these members, when `entry` also means it.
pub fn regions_to_name(entries: [Entry], members: [Entry], entry: Entry) -> List<Str> {
  keys = members.filter(each => each.form.key == entry.form.key).map(each => each.place?.key)
  if keys.has(entry.place?.key) { return [] }
  var names = places_of(entries).filter(place => keys.has(place.key)).map(place => place.text)
  if keys.has(none) { names.push("no region") }
  names
}

pub data Shared { language: Text, term: Text, is_whole: Bool, uses: Int, points: Int }

pub fn shared(entries: [Entry], a: Entry, b: Entry) -> List<Shared> {
  shared_in("Spanish", entries.map(entry => entry.spanish), a.spanish, b.spanish)
    + shared_in("English", entries.map(entry => entry.english), a.english, b.english)
}

fn shared_in(language: Str, cells: [Cell], a: Cell, b: Cell) -> List<Shared> {
  a.terms.filter(term => b.terms.has(term)).map(term => {
    uses = cells.count(cell => cell.terms.has(term))
    is_whole = a.wholes.has(term) and b.wholes.has(term)
    rarity = (100.0 / F64(uses).sqrt()).floor().to_int_clamped(1, 100)
    Shared { language, term, is_whole, uses, points: if is_whole { 2 * rarity } else { rarity } }
  })
}

// Returns the language that supports a link, if only one does.
pub fn only_language(evidence: [Shared]) -> Text? {
  [language] = Set.of(evidence.map(item => item.language)).keys() else return none
  language
}

pub fn score(evidence: [Shared]) -> Int {
  evidence.sum(item => item.points) * if only_language(evidence) is none { 2 } else { 1 }
}

// Reports whether the meaning that has these members and this name is recorded for a region.
pub fn is_recorded(entries: [Entry], members: [Entry], name: (Str, Str), place: Place) -> Bool {
  entries.any(entry => entry.place?.key == place.key and fills(entry, members, name))
}

fn fills(entry: Entry, members: [Entry], name: (Str, Str)) -> Bool {
  records(entry, members) or records_in_one_language(entry, members, name)
}

fn records_in_one_language(entry: Entry, members: [Entry], name: (Str, Str)) -> Bool {
  (spanish, english) = name
  entry.spanish.wholes.is_empty() != entry.english.wholes.is_empty()
    and not (spanish.is_empty() or english.is_empty())
    and members.any(member => member.form.key == entry.form.key)
    and (entry.spanish.wholes.has(spanish) or entry.english.wholes.has(english))
}

fn records(entry: Entry, members: [Entry]) -> Bool {
  match (members[0].spanish.wholes.first(), members[0].english.wholes.first()) {
    (none, none) => entry.form.key == members[0].form.key
      and entry.spanish.wholes.is_empty()
      and entry.english.wholes.is_empty()
    (some(spanish), none) => entry.spanish.wholes.has(spanish)
    (none, some(english)) => entry.english.wholes.has(english)
    (some(_), some(_)) => entry.spanish.wholes.any(spanish => {
      entry.english.wholes.any(english => members.all(member => {
        in_spanish = member.spanish.wholes.find(spanish) else return false
        in_english = member.english.wholes.find(english) else return false
        in_spanish == 0 or in_english == 0
      }))
    })
  }
}

// A meaning, with every sense that fills its gaps. Senses are named by their places in `entries`.
pub data Group { name: (Text, Text), members: List<Size>, fillers: List<Size> }

pub data Choice { is_same: Bool, opened: Size, selected: Size }

// Returns the meaning that has these members and this name, before any decision.
pub fn group_of(entries: [Entry], members: [Size], name: (Str, Str)) -> Group {
  fillers = List
    .filled_by(entries.size, id => Size(id))
    .filter(id => fills(entries[id], members.map(member => entries[member]), name))
  Group { name: (name.0, name.1), members, fillers }
}

fn home_of(groups: [Group], id: Size) -> Size {
  groups.find_where(group => group.members.has(id)) else panic("a sense has no meaning")
}

fn twins_of(entries: [Entry], groups: [Group], id: Size) -> List<Size> {
  groups[home_of(groups, id)].members.filter(other => {
    entries[other].form.key == entries[id].form.key
      and entries[other].spanish.wholes == entries[id].spanish.wholes
      and entries[other].english.wholes == entries[id].english.wholes
  })
}

fn repeats_a_word(entries: [Entry], group: Group) -> Bool {
  words = group.members.map(id => (entries[id].form.key, entries[id].place?.key else ""))
  words.any(word => words.count(other => other == word) > 1)
}

fn languages_in(name: (Text, Text)) -> Int { [name.0, name.1].count(half => not half.is_empty()) }

// Returns the meanings after one more choice, or none if it's refused. It's simply carried out, and
// then every choice has to hold.
pub fn after(entries: [Entry], before: [Group], earlier: [Choice], choice: Choice) -> List<Group>? {
  var groups = copy before
  (ours, theirs) = (home_of(before, choice.opened), home_of(before, choice.selected))
  if choice.is_same and ours != theirs {
    (a, b) = (before[ours], before[theirs])
    groups[ours] = Group {
      name: if languages_in(b.name) > languages_in(a.name) { b.name } else { a.name },
      members: (a.members + b.members).sorted(),
      fillers: a.fillers + b.fillers,
    }

    _ = groups.remove(theirs)
  } else if not choice.is_same and ours == theirs {
    twins = twins_of(entries, before, choice.selected)
    entry = entries[choice.selected]
    name = (Text(entry.spanish.wholes.first() else ""), Text(entry.english.wholes.first() else ""))
    groups[ours].members.retain(id => not twins.has(id))
    groups.push(Group { name, members: twins, fillers: twins })
  }

  if groups.any(group => repeats_a_word(entries, group)) { return none }
  for each in earlier + [choice] {
    if each.is_same != (home_of(groups, each.opened) == home_of(groups, each.selected)) {
      return none
    }

    if each.is_same { continue }
    for (one, other) in [(each.opened, each.selected), (each.selected, each.opened)] {
      twins = twins_of(entries, groups, one)
      home = home_of(groups, other)
      groups[home].fillers.retain(id => not twins.has(id))
    }
  }

  groups
}

// Returns the regions that no filler is from.
pub fn Group.gaps(self, entries: [Entry]) -> List<Place> {
  places_of(entries).filter(place => not @fillers.any(id => entries[id].place?.key == place.key))
}
