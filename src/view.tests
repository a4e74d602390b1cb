// Examples of what the screens show, and of where the keys lead.
import ./decision
import ./editor { Editor, has_line, screen_after }
import ./fixtures
import ./keys { backspace, down, end, escape, left, up }
import ./screen_text

test "the list has each meaning's forms, and the preview has their regions" {
  screen = screen_after(fixtures.sample(), [down, down])
  expect has_line(screen, ["agua", "water", "unu, yaku"])
  expect has_line(screen, ["unu", "Cusco", "agua", "water"])
  expect has_line(screen, ["yaku", "Áncash", "agua", "water"])
}

test "the preview counts the senses that don't fit" {
  book = fixtures.of_rows(["unu,,agua,water", "yaku,A;B;C;D;E,agua,water"])
  screen = screen_after(book, [])
  expect has_line(screen, ["unu", "(no region)"]) and screen.contains("and 2 more")
}

test "typing narrows the list, and says which language matched" {
  screen = screen_after(fixtures.sample(), ["papa"])
  expect has_line(screen, ["papa", "potato", "papa", "Quechua"])
  expect has_line(screen, ["padre", "father", "tayta, tata", "Spanish"])
  expect not screen.contains("water")
  expect has_line(screen_after(fixtures.sample(), ["huasi"]), ["casa", "wasi", "≈ Quechua"])
}

test "a new search starts at its best match" {
  expect screen_after(fixtures.sample(), [down, down, "lluvia"]).contains("lluvia · rain")
}

test "a search forgives a missing accent or an added article, but not both" {
  found = screen_after(fixtures.sample(), [each("rio", "el río")])
  expect found.contains("All regions: 1 meaning") and found.contains("río · river")
  expect screen_after(fixtures.sample(), ["el rio"]).contains("Nothing was found.")
}

test "Escape clears a search that found nothing" {
  expect screen_after(fixtures.sample(), ["zzz"]).contains("Nothing was found.")
  expect screen_after(fixtures.sample(), ["zzz", escape]) == screen_after(fixtures.sample(), [])
}

fn leaves() -> Thesaurus {
  fixtures.of_rows([
    "raphi,Cusco,hoja,leaf",
    "p'anqa,Imbabura,hoja,page",
    "rapra,Áncash,hoja,leaf",
    "ch'aki raphi,Cusco,hoja seca,dry leaf",
    "unu,Cusco,agua,water",
  ])
}

test "an opened meaning lists its own words, and then their neighbors" {
  screen = screen_after(leaves(), ["raphi\r"])
  rows = screen.lines()[4..8]
  expect has_line(rows[0], ["raphi", "Cusco", "hoja", "leaf", "this word"])
  expect has_line(rows[1], ["rapra", "Áncash", "same meaning", "428"])
  expect has_line(rows[2], ["ch'aki", "Cusco", "hoja seca", "related", "214"])
  expect has_line(rows[3], ["p'anqa", "Imbabura", "page", "tentative", "100"])
}

test "the selected link shows its evidence" {
  agreed = screen_after(leaves(), ["raphi\r"])
  expect agreed.contains("Both languages agree") and not agreed.contains("Tentative")
  expect has_line(agreed, ["+100", "Spanish", "hoja", "whole translation, in 4 senses"])
  expect has_line(agreed, ["+114", "English", "leaf", "whole translation, in 3 senses"])
  expect has_line(screen_after(leaves(), ["raphi\r", down]), ["+50", "hoja", "part of a"])

  tentative = screen_after(leaves(), ["raphi\r", end])
  expect tentative.contains("Tentative: only Spanish supports it.")
  expect has_line(tentative, ["p'anqa (Imbabura)", "hoja · page", "line 3"])
}

test "a form or a region that the list cuts short is shown whole below it" {
  form = "much'ananayakapushasqakupuniñataq"
  region = "Santiago del Estero y Tucumán"
  screen = screen_after(fixtures.of_rows(["{form},{region},agua,water"]), ["\r"])
  expect not screen.lines()[4].contains(form) and not screen.lines()[4].contains(region)
  expect has_line(screen, ["│{form} ({region})"])
}

test "evidence that doesn't fit can be scrolled to" {
  book = fixtures.of_rows(["a,,b;c;d;f;g;h;i;j;k,last", "z,,b;c;d;f;g;h;i;j;k,last"])
  expect not screen_after(book, ["\r"]).contains("English last")
  expect screen_after(book, ["\r", "\t", end]).contains("English last")
}

test "Enter moves to a neighbor, and Left retraces each step" {
  moved = screen_after(leaves(), ["raphi\r", end, "\r"])
  expect moved.contains("hoja · page") and moved.contains("Linked to p'anqa (Imbabura)")
  expect screen_after(leaves(), ["raphi\r", end, "\r", left])
    == screen_after(leaves(), ["raphi\r", end])
  expect screen_after(leaves(), ["raphi\r", end, "\r", left, left])
    == screen_after(leaves(), ["raphi"])
}

test "Backspace goes back too, as far as the search" {
  var editor = Editor(fixtures.sample())
  editor.press("laqhi")
  searching = copy editor.screen
  editor.press("\r")
  opened = copy editor.screen
  expect opened.contains("Linked to laqhi") and has_line(opened, ["raphi (Cusco)", "line 93"])

  editor.press("\r")
  expect editor.screen.contains("Linked to raphi (Cusco)")
  editor.press(backspace)
  expect editor.screen == opened
  editor.press(backspace)
  expect editor.screen == searching and editor.state.query == "laqhi"
}

test "Escape returns to the search, where typing goes on" {
  expect screen_after(leaves(), ["rap\r", "\r", escape, "ra"]) == screen_after(leaves(), ["rapra"])
}

test "a word with no links says so, and a search with no hits opens nothing" {
  expect screen_after(leaves(), ["unu\r", "\r", up]).contains("No other sense shares a term")
  expect screen_after(leaves(), ["zzz\r"]).contains("Nothing was found.")
}

test "a word's other meaning isn't linked to it, but o leads there" {
  book = fixtures.of_rows(["killa,Cusco,luna,moon", "killa,Cusco,mes,month"])
  moon = screen_after(book, ["moon\r"])
  expect moon.contains("killa also means: mes · month") and moon.contains("No other sense shares")
  expect screen_after(book, ["moon\r", "o"]).contains("killa also means: luna · moon")
  expect screen_after(book, ["moon\r", "o", "o"]) == moon
}

fn also_means(screen: Str) -> Text { screen.lines()[2].trim() }

test "another region's meaning comes with the regions that have it" {
  book = fixtures.of_rows([
    "killa,Cusco; Áncash,luna,moon",
    "killa,Puno; Cusco,mes,month",
    "killa,,mes,month",
    "quilla,Junín,mes,month",
  ])
  expect also_means(screen_after(book, ["moon\r"])) == "killa also means: mes · month"
  expect also_means(screen_after(book, ["moon\r", "\r"]))
    == "killa also means: mes · month (Cusco, Puno, no region)"

  (keys, word) = each(("", "killa (Puno)"), ("{down}\r"[..], "killa (no region)"))
  month = screen_after(book, ["month\r", keys])
  expect month.contains("Linked to {word}")
  expect also_means(month) == "killa also means: luna · moon (Áncash, Cusco)"
}

test "rupay only means to burn in Ayacucho" {
  screen = screen_after(fixtures.sample(), ["calor del sol\r"])
  expect screen.contains("Linked to rupay (Áncash)")
  expect also_means(screen) == "rupay also means: quemar · burn (Ayacucho)"
}

test "a long list of other regions' meanings wraps, and then ends after a whole one" {
  book = fixtures.of_rows([
    "pacha,Puno,lugar,place",
    "pacha,Ayacucho; Cochabamba; Cusco,mundo,world",
    "pacha,Ayacucho; Cusco; Imbabura,tiempo,time",
  ])
  start = "pacha also means: mundo · world (Ayacucho, Cochabamba, Cusco);"
  expect screen_after(book, ["lugar\r"]).lines()[2..4].map(line => line.trim())
    == ["{start} tiempo · time"[..], "(Ayacucho, Cusco, Imbabura)"]
  expect also_means(screen_after(book, ["lugar\r"], (80, 11))) == "{start} …"
}

// The number of regions for each of a spelling's other meanings. With 0, it's the word's own.
type RegionCounts = List<RegionCount> where it.size <= 8
type RegionCount = Int where 0 <= it <= 6
type Height = Int where 1 <= it <= 40

test "a screen of any size never names another region's meaning without all its regions" (
  counts: RegionCounts,
  width: Width,
  height: Height,
) {
  regions = List.filled_by(counts.size, at => List.filled_by(counts[at], i => "suyu{at}x{i}"))
  rows = List.filled_by(counts.size, at => {
    "killa,{if counts[at] == 0 { "Cusco" } else { regions[at].join("; ") }},mes{at},month{at}"
  })

  book = fixtures.of_rows(["killa,Cusco,luna,moon"[..]] + rows.map(row => row[..]))
  below_gaps = screen_after(book, ["moon\r"], (width, height)).cut_text("also means:").1 else ""
  for at, names in regions {
    if below_gaps.contains("mes{at}") { expect names.all(name => below_gaps.contains(name)) }
  }
}

test "a link inside a meaning with one language is tentative" {
  book = fixtures.of_rows(["laqhi,Cochabamba; Puno,hoja,"])
  opened = screen_after(book, ["\r"])
  expect has_line(opened, ["hoja · —", "2 senses"]) and not opened.contains("also means")
  expect has_line(opened, ["laqhi", "Puno", "tentative", "140"])

  dialog = screen_after(book, ["\t"])
  expect has_line(dialog, ["Not yet recorded for Cochabamba", " 0 meanings"])
  expect has_line(dialog, ["Not yet recorded for Puno", " 0 meanings"])
}

test "a word with one language that fills a gap is still a tentative link" {
  book = fixtures.of_rows([
    "yaku,Puno,agua,water",
    "Yaku,Áncash,el agua,",
    "yaku,Junín,,water",
    "unu,Cusco,agua,",
    "yaku,Pasco,agua de lluvia,",
  ])
  opened = screen_after(book, [down, down, "\r"])
  expect has_line(opened, ["agua · water", "1 sense"]) and opened.count("tentative") == 4
  expect opened.lines()[1].trim() == "Not yet recorded for Cusco, Pasco"
}

test "a little word's note is only part of its translation" {
  book = fixtures.of_rows(["man,Cusco,,to (direction)", "ñiqi,Puno,,direction"])
  opened = screen_after(book, ["man\r"])
  expect has_line(opened, ["ñiqi", "Puno", "tentative", " 70"])
  expect has_line(opened, ["+70 English direction", "part of a translation, in 2 senses"])
}

test "senses that only share a pair that nobody lists first are related" {
  book = fixtures.of_rows(["qucha,Cusco,laguna; lago,lake", "kucha,Imbabura,lago,pond; lake"])
  expect has_line(screen_after(book, ["qucha\r"]), ["kucha", "Imbabura", "related"])
}

test "a meaning with no translation lists its senses, with no score or evidence" {
  book = fixtures.of_rows(["chaski,Cusco; Puno,,", "inti,Junín,sol,sun"])
  opened = screen_after(book, ["chaski\r"])
  expect has_line(opened, ["— · —", "2 senses"]) and not opened.contains("also means")
  rows = opened.lines()[4..6].map(line => line.replace("│", "").words().list().join(" "))
  expect rows == ["chaski Cusco — — this word", "chaski Puno — — same meaning"]
  expect has_line(opened, ["chaski (Puno)", "line 2"]) and not opened.contains("This word")
  expect not opened.contains("Evidence") and not opened.contains("Tentative")
  expect has_line(screen_after(book, ["chaski\r", "\r"]), ["chaski", "Puno", "this word"])
}

test "a meaning names the regions that lack it" {
  expect screen_after(leaves(), [each("raphi", "raphi\r")])
    .contains("Not yet recorded for Imbabura")
  expect screen_after(fixtures.sample(), ["water"]).contains("Recorded for every region")
}

test "the filter dialog counts each region's gaps, and Escape leaves it" {
  dialog = screen_after(leaves(), ["\t"])
  expect has_line(dialog, ["Not yet recorded for Imbabura", "3 meanings"])
  expect has_line(dialog, ["Recorded for Imbabura", "1 meaning"])
  expect screen_after(leaves(), ["\t", down, escape]) == screen_after(leaves(), [])
}

test "the filter dialog tells apart two regions whose names start alike" {
  book = fixtures.of_rows(["unu,Áncash (Conchucos Norte); Áncash (Conchucos Sur),agua,water"])
  dialog = screen_after(book, ["zzz\t"], (140, 24))
  expect dialog.count("Norte)") == 2 and dialog.count("Sur)") == 2
}

type WordCount = Int where 1 <= it <= 12
type Width = Int where 40 <= it <= 160

test "every word of a region's name is in both of its filters" (count: WordCount, width: Width) {
  words = List.filled_by(count, at => "<suyu{at}>")
  book = fixtures.of_rows(["unu,{words.join(" ")},agua,water"])

  // The search finds nothing, so the name is nowhere but in the dialog.
  dialog = screen_after(book, ["zzz\t"], (width, 24))
  expect words.all(word => dialog.count(word) == 2)
}

test "a filter shows a region's gaps, and stays on during a search" {
  gaps = screen_after(leaves(), ["\t", down, "\r"])
  expect gaps.contains("Not yet recorded for Áncash: 3 meanings") and not gaps.contains("rapra")
  expect screen_after(leaves(), ["\t", down, "\r", "hoja"]).contains("for Áncash: 2 meanings")
  expect screen_after(leaves(), ["\t", down, "\r", "\t", up, "\r"]) == screen_after(leaves(), [])
}

test "a gap opens on the region's closest word" {
  screen = screen_after(leaves(), ["raphi\t", down, down, down, "\r", "\r"])
  expect screen.contains("Not yet recorded for Imbabura")
  expect has_line(screen, ["p'anqa (Imbabura)", "line 3"]) and screen.contains("Tentative")
}

test "the help says how to open a meaning" {
  expect has_line(screen_after(leaves(), []), ["enter open", "tab filter by region", "ctrl+q quit"])
}

test "a short terminal gives up the preview, to keep the list" {
  screen = screen_after(leaves(), [], (60, 12))
  expect has_line(screen, ["hoja", "leaf", "raphi, rapra"]) and not screen.contains("agua · water")
}

table Press | typed: Str {
  letter_a  | "a"
  letter_o  | "o"
  erase     | backspace
  enter     | "\r"
  tab       | "\t"
  cancel    | escape
  previous  | up
  next      | down
  last      | end
  back      | left
}

test "no keys break the screen, and Escape always leads back to a working search" (
  presses: List<Press>,
  columns: u8,
  rows: u8,
  is_empty: Bool,
) {
  book = fixtures.of_rows(
    if is_empty {
      []
    } else {
      ["pacha,Cusco; Puno,tiempo,time", "pacha,Cusco,tierra,earth", "allpa,,tierra,"]
    }
  )
  var editor = Editor(book, (columns % 100, rows % 30))
  for typed in presses.map(press => press.typed) + [escape, escape, "x"] { editor.press(typed) }

  state = editor.state
  expect state.visit is none and state.selected_filter is none and state.query == "x"
}

test "a decided link is marked from both sides, and keeps its score and its evidence" {
  book = fixtures.decided(fixtures.sample(), [(:same, "pukyu Cusco", "pukyu Áncash")])
  from_cusco = screen_after(book, ["pukyu\r", down])
  expect has_line(from_cusco, ["pukyu", "Áncash", "same meaning", "342", "✓"])
  from_ancash = screen_after(book, ["pukyu\r", down, "\r"])
  expect has_line(from_ancash, ["pukyu", "Cusco", "same meaning", "342", "✓"])
  for screen in [from_cusco, from_ancash] {
    expect screen.count("✓") == 1 and screen.contains("decided that these two are the same.")
    expect screen.contains("Both languages agree") and not screen.contains("also means")
  }

  expect not screen_after(book, ["pukyu\r"]).contains("decided")
}

test "a tentative link stays tentative, whatever is decided" {
  verdict = each(decision.Verdict.all)
  book = fixtures.decided(fixtures.of_rows(["raphi,Cusco,hoja,leaf", "p'anqa,Puno,hoja,"]), [
    (verdict, "p'anqa Puno", "raphi Cusco"),
  ])
  screen = screen_after(book, ["p'anqa\r"])
  expect has_line(screen, ["tentative", "140", if verdict is :same { "✓" } else { "✗" }])
  expect screen.contains("Tentative: only Spanish supports it.")
}

test "senses of one meaning that share no term are listed with no score" {
  book = fixtures.decided(fixtures.waters(), [
    (:same, "yaku Puno", "unu Cusco"),
    (:same, "yaku Puno", "yacu Junín"),
  ])
  screen = screen_after(book, ["unu\r", end])
  expect screen.lines()[6].replace("│", "").words().list().join(" ")
    == "yacu Junín — water same meaning"
  expect screen.contains("No term is shared with unu") and not screen.contains("no translation")
}

test "a sense that was decided to be different is listed even if it shares no term" {
  book = fixtures.decided(fixtures.waters(), [(:different, "unu Cusco", "yacu Junín")])
  screen = screen_after(book, [each("unu\r", "yacu\r"), end])
  expect screen.lines()[6].replace("│", "").words().list()[4..] == ["different", "✗"]
  expect screen.contains("decided that these two are different.")
}

fn brothers(others: [Str] = []) -> Thesaurus {
  rows: [Str] = ["wawqi,Cusco; Puno,hermano (♂),brother (♂)", "turi,Cusco,hermano (♀),brother (♀)"]
  fixtures.of_rows(rows + others)
}

test "translations that differ by a symbol are related meanings, and the symbol is no evidence" {
  found = screen_after(brothers(), ["hermano"])
  expect found.contains("All regions: 2 meanings")
  expect has_line(found, ["hermano ♂", "brother ♂", "wawqi"])
  expect has_line(found, ["hermano ♀", "brother ♀", "turi"])

  opened = screen_after(brothers(), ["turi\r"])
  expect has_line(opened, ["wawqi", each("Cusco", "Puno"), "related", "228"])
  expect has_line(opened, ["+57 Spanish hermano  part of"])
  expect has_line(opened, ["+57 English brother  part of"])

  sister = screen_after(brothers(["pana,Cusco,hermana (♂),sister (♂)"]), ["pana\r"])
  expect sister.contains("No other sense shares a term with it.")
}

test "a symbol is a word of its own, even with no space before it" {
  screen = screen_after(brothers(["wayqe,Junín,hermano♂,brother♂"]), ["wayqe\r"])
  expect screen.contains("hermano ♂ · brother ♂  3 senses")
  expect has_line(screen, ["wawqi", "Cusco", "same meaning"])
}

test "so is a numeric sign, which may be a whole translation" {
  book = fixtures.of_rows([
    "kuskan pacha,Cusco,½ hora,½ hour",
    "uras,Puno,hora,hour",
    "kuskan,Cusco,½,½",
  ])
  expect book.meanings.map(screen_text.title_of).sorted()
    == ["hora · hour", "½ hora · ½ hour", "½ · ½"]
  expect has_line(screen_after(book, ["uras\r"]), ["kuskan pacha", "related"])
  expect screen_after(book, ["kuskan\r"]).contains("No other sense shares a term with it.")

  gaps = screen_after(book, ["\t{down}\r"])
  expect gaps.contains("Not yet recorded for Cusco: 1 meaning") and gaps.contains("╭ hora · hour")
}

test "a symbol that's only decoration keeps translations apart, but punctuation doesn't" {
  book = fixtures.of_rows([
    "unu,Cusco,agua,water",
    "yaku,Puno,agua*,water†",
    "yacu,Junín,agua ★,water ★",
  ])
  expect book.meanings.map(screen_text.title_of) == ["agua · water", "agua ★ · water ★"]

  var editor = Editor(book)
  editor.press("unu\r")
  expect editor.lines()[..2] == ["agua · water 2 senses", "Not yet recorded for Junín"]
  expect editor.shows("yaku Puno agua* water† same meaning 456")
  expect editor.shows("yacu Junín agua ★ water ★ related 228")
}

test "a sense's number counts as evidence" {
  book = fixtures.of_rows(["nina,Cusco,1. fuego,1. fire", "killa,Cusco,1. luna,1. moon"])
  expect book.meanings.map(screen_text.title_of) == ["1 fuego · 1 fire", "1 luna · 1 moon"]

  var editor = Editor(book)
  editor.press("nina\r")
  expect editor.shows("killa Cusco 1. luna 1. moon related 280")
  expect editor.shows("+70 {each("Spanish", "English")} 1 part of a translation, in 2 senses")
}
