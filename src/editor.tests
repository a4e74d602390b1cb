// An editor at the keys. Tests use this to run the screens with no terminal, and to read them.
import extra/term_ui as ui
import ./app { App }
import ./decision_file
import ./filter_view
import ./keys { down, escape, home, save }
import ./thesaurus { Thesaurus }
import ./view

// `screen` is the text that was drawn last.
pub type Editor { pub state: App, session: ui.Session, pub readonly screen: Text = "" }

// Starts with no file of decisions. The size is in columns and rows.
pub fn Editor.new(book: Thesaurus, size: (Int, Int) = (80, 24)) -> Editor {
  Editor.of(App.new(book, "senses.csv"), size)
}

// Starts with a file of decisions, so the test needs a fake disk.
pub fn Editor.with_file(
  book: Thesaurus,
  size: (Int, Int) = (80, 24),
  take path: Path = "decisions.csv",
) -> Editor {
  Editor.of(App.with_file(book, "senses.csv", decision_file.load(path)), size)
}

fn Editor.of(take state: App, size: (Int, Int)) -> Editor {
  var editor = Editor { state, session: ui.Session.new(size) }
  editor.press("")
  editor
}

// Returns the text on the screen after each group of keys is typed.
pub fn screen_after(book: Thesaurus, groups: [Str], size: (Int, Int) = (80, 24)) -> Text {
  var editor = Editor(book, size)
  for typed in groups { editor.press(typed) }
  editor.screen
}

// Reports whether one line has all of these, in this order.
pub fn has_line(screen: Str, parts: [Str]) -> Bool {
  screen.lines().any(line => {
    var rest: Str? = line
    for part in parts { rest = (rest else return false).cut_text(part).1 }
    rest is not none
  })
}

pub fn Editor.press(edit self, typed: Str) {
  @session.send_keys(typed)
  frame =
    @session.render((edit provider) => with ui.View = edit provider { view.show(edit @state) })
  @screen = frame.text()
}

// Returns the screen's lines, without borders and with single spaces.
pub fn Editor.lines(self) -> List<Text> {
  @screen.lines().map(line => line.replace("│", " ").words().list().join(" "))
}

pub fn Editor.shows(self, line: Str) -> Bool { @lines().has(line) }

// Returns the line with a bar between its cells, which are at least two spaces apart.
pub fn cells_of(line: Str) -> Text {
  line.split_text("  ").map(cell => cell.trim()).filter(cell => not cell.is_empty()).join(" | ")
}

// Returns the lines in the panel or the dialog that has this title, without the blank ones.
pub fn Editor.panel(self, title: Str) -> List<Text> {
  lines = @screen.lines()
  top = lines.find_where(line => line.contains("╭ {title} ─"))
    else panic("there's no {title} in\n{@screen}")
  column = lines[top].cut_text("╭ {title} ─").0.char_count()
  var inside = List<Text>()
  for line in lines[top + 1..] {
    offset = line.chars.list()[..column].sum(char => char.utf8_size())
    rest = line[offset..].strip_prefix("│") else break
    cells = cells_of(rest.cut_text("│").0)
    if not cells.is_empty() { inside.push(cells) }
  }

  inside
}

// Returns to the search, and clears it.
pub fn Editor.start_over(edit self) {
  for _ in 0..3 { @press(escape) }
}

pub fn Editor.count_meanings(edit self) -> Int {
  @start_over()
  title = @screen.cut_text("All regions: ").1 else panic("there's no list in\n{@screen}")
  title.cut(' ').0.to_int() else panic("there's no count in\n{@screen}")
}

// Moves down the opened word's list to the row that starts like this.
pub fn Editor.select(edit self, start: Str) {
  above = @lines().find_where(line => line.ends_with("this word")) else panic("no word is open")
  at = @lines()[above..].find_where(line => line.starts_with(start))
    else panic("there's no {start} in\n{@screen}")
  @press(home + down.repeat(at))
}

// Opens a word, given as its form and region.
pub fn Editor.open(edit self, word: Str) {
  @start_over()
  @press("{word.cut(' ').0}\r")
  @select(word)
  @press("\r")
}

pub fn Editor.decide(edit self, opened: Str, key: Str, selected: Str) {
  @open(opened)
  @select(selected)
  @press(key)
}

pub fn Editor.choose_filter(edit self, title: Str) {
  at = @state.book.filters().find_where(filter => filter_view.title_of(filter) == title)
    else panic("there's no {title}")
  @press("\t{home}{down.repeat(at)}\r")
}

pub fn Editor.save_gaps(edit self, region: Str) {
  @choose_filter("Not yet recorded for {region}")
  @press(save)
}
