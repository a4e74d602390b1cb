// An editor saves a region's gaps with Ctrl-S, on a fake disk.
import file_details
import io
import system { FakeDisk }
import ./editor { Editor }
import ./fixtures { saved_list }
import ./keys { backspace, down, escape, review, save, up }

with Fs, Disk, FileInfo, FileControl = FakeDisk.new()

const cusco_rows: List<Text> = [
  "amar,love,kuyay (Ayacucho); kuyay (Áncash)",
  "comida,food,mikuna (Ayacucho); mikuna (Imbabura)",
  "manantial,spring,pukyu (Áncash)",
  "nevado,snowy mountain,rahu (Áncash)",
  "página,page,panka (Imbabura)",
]

test "Ctrl-S saves a region's gaps, with or without a file of decisions" {
  run_as_written()
  var editor = each(Editor(fixtures.sample()), Editor.with_file(fixtures.sample()))
  editor.choose_filter("Not yet recorded for Cusco")
  expect editor.screen.contains("ctrl+s save") and io.list_names(".").is_empty()
  editor.press(save)
  expect editor.screen.contains("5 meanings were saved to Cusco.csv")
  expect io.list_names(".") == ["Cusco.csv"] and saved_list("Cusco.csv") == cusco_rows
}

const readme: [u8] = embed "../README.md"

// Reports whether README.md has these lines, one after another, as an example.
fn is_in_readme(lines: [Str]) -> Bool {
  readme.contains(lines.map(line => "    {line.trim_end()}\n").join(""))
}

test "the example in README.md runs as it's shown" {
  run_as_written()
  var editor = Editor(fixtures.sample())
  editor.press("leaf\r")
  above_help = editor.screen.lines()[..23]
  expect is_in_readme(above_help.filter(line => not line.replace("│", "").is_blank()))

  for typed in [escape, escape, "\t{down}{down}{down}{down}\r", save] { editor.press(typed) }
  expect editor.screen.contains("5 meanings were saved to Cusco.csv")
  expect is_in_readme(io.read_text("Cusco.csv").lines())
}

test "the list has what's scrolled out of view, and a search narrows it" {
  run_as_written()
  var editor = Editor(fixtures.sample())
  editor.save_gaps("Áncash")
  rows = saved_list("Áncash.csv")
  expect rows.size == 21 and not editor.screen.contains("página")
  expect rows[0]
    == "padre,father,tayta (Cusco); tayta (Ayacucho); tayta (Imbabura); tata (Cochabamba)"
  expect rows[20] == "página,page,panka (Imbabura)"

  editor.press("luna{save}")
  expect saved_list("Áncash.csv") == ["luna llena,full moon,hunt'a killa (Cusco)"]
  expect editor.screen.contains("1 meaning was saved to Áncash.csv")

  editor.press(escape)
  editor.press("zzz{save}")
  expect saved_list("Áncash.csv").is_empty() and editor.screen.contains("0 meanings were saved")
}

test "a file that isn't a list stays as it is, and the screen says why" {
  run_as_written()
  contents = each(fixtures.sample_text(), "", "spanish,english,recorded_as,collected\n")
  var editor = Editor(fixtures.sample())
  io.save("Cusco.csv", contents)
  editor.save_gaps("Cusco")
  expect io.read_text("Cusco.csv") == contents
  expect editor.screen.contains("Not saved: Cusco.csv isn't a list, so it can't be replaced.")
  expect editor.screen.contains("Not yet recorded for Cusco: 5 meanings")
}

test "a list from an earlier session is replaced, even if it has no rows" {
  run_as_written()
  var earlier = Editor(fixtures.sample())
  earlier.save_gaps("Cusco")

  var editor = Editor(fixtures.sample())
  editor.press("zzz")
  editor.save_gaps("Cusco")
  expect saved_list("Cusco.csv").is_empty()
  editor.press(escape)
  editor.press(save)
  expect saved_list("Cusco.csv") == cusco_rows
}

test "a list doesn't take the name that a link gives to the file of decisions" {
  run_as_written()
  file_details.make_symlink("Cusco.csv", "decisions.csv")
  var editor = Editor.with_file(fixtures.sample())
  editor.save_gaps("Cusco")
  expect not io.exists("Cusco.csv")
  expect editor.screen.contains("Not saved: Cusco.csv is the file of decisions")
}

test "the list follows a decision" {
  run_as_written()
  var editor = Editor.with_file(fixtures.sample())
  editor.press("pukyu\r{down}j/")
  editor.press(escape)
  editor.save_gaps("Cusco")
  expect saved_list("Cusco.csv") == cusco_rows.filter(row => not row.starts_with("manantial"))

  editor.save_gaps("Cochabamba")
  rows = saved_list("Cochabamba.csv")
  expect rows.size == 35
  expect rows.filter(row => row.contains("manantial"))
    == ["manantial,spring of water,pukyu (Cusco); pukyu (Ayacucho); pukyu (Áncash)"]
}

test "a gap is in the list only while every sense that filled it is decided to be different" {
  run_as_written()
  var editor = Editor.with_file(fixtures.of_rows([
    "raphi,Cusco,hoja,leaf", "panka,Cusco,hoja,page", "p'anqa,Puno,hoja,",
  ]))
  editor.decide("p'anqa Puno", "x", "raphi Cusco")
  expect editor.lines()[..2] == ["hoja · — 1 sense", "Recorded for every region"]
  editor.decide("p'anqa Puno", "x", "panka Cusco")
  expect editor.lines()[..2] == ["hoja · — 1 sense", "Not yet recorded for Cusco"]
  editor.start_over()
  editor.save_gaps("Cusco")
  expect saved_list("Cusco.csv") == ["hoja,,p'anqa (Puno)"]

  editor.press("{review}{down}u")
  editor.press(escape)
  editor.press(save)
  expect saved_list("Cusco.csv").is_empty()
}

test "a slash in the region's name, a suffix, a missing language and a missing region" {
  run_as_written()
  var editor = Editor(fixtures.of_rows([
    "-kuna,Cusco; Puno,plural,plural",
    "p'anqa,Puno,hoja,",
    "unu,,agua,water",
    "killa,Junín/Pasco,luna,moon",
  ]))
  editor.save_gaps("Junín/Pasco")
  expect editor.screen.contains("3 meanings were saved to Junín-Pasco.csv")
  expect saved_list("Junín-Pasco.csv") == [
    "plural,plural,-kuna (Cusco); -kuna (Puno)",
    "hoja,,p'anqa (Puno)",
    "agua,water,unu (no region)",
  ]
}

test "regions whose names give one file name replace each other's lists" {
  run_as_written()
  var editor =
    Editor(fixtures.of_rows(["unu,Junín/Pasco,agua,water", "nina,Junín-Pasco,fuego,fire"]))
  editor.save_gaps("Junín-Pasco")
  expect saved_list("Junín-Pasco.csv") == ["agua,water,unu (Junín/Pasco)"]
  editor.save_gaps("Junín/Pasco")
  expect saved_list("Junín-Pasco.csv") == ["fuego,fire,nina (Junín-Pasco)"]
}

test "a meaning that only a symbol tells from another is in the list" {
  run_as_written()
  var editor = Editor(fixtures.of_rows([
    "wawqi,Cusco; Puno,hermano (♂),brother (♂)",
    "turi,Cusco,hermano (♀),brother (♀)",
  ]))
  editor.save_gaps("Puno")
  expect saved_list("Puno.csv") == ["hermano ♀,brother ♀,turi (Cusco)"]
}

test "a form with a line break is saved as it was recorded" {
  run_as_written()
  var editor = Editor(fixtures.of_rows(["\"unu\nyaku\",Cusco,agua,water", "nina,Puno,fuego,fire"]))
  editor.save_gaps("Puno")
  expect io.read_text("Puno.csv").contains("agua,water,\"unu\nyaku (Cusco)\"\n")
}

test "anywhere else, Ctrl-S isn't offered and does nothing" {
  run_as_written()
  (title, keys) = each(
    ("All regions", ""),
    ("Recorded for Cusco", ""),
    ("Not yet recorded for Cusco", "\r"),
    ("Not yet recorded for Cusco", "\t"),
    ("Not yet recorded for Cusco", review),
  )
  var editor = Editor.with_file(fixtures.sample())
  editor.choose_filter(title)
  editor.press(keys)
  before = copy editor.screen
  editor.press(save)
  expect editor.screen == before and not before.contains("ctrl+s")
  expect io.list_names(".").is_empty()
}

test "a save leaves the search, filter and selection as they were, even if it fails" {
  run_as_written()
  is_blocked = each(false, true)
  if is_blocked { io.make_folders("Cusco.csv") }
  var editor = Editor(fixtures.sample())
  editor.choose_filter("Not yet recorded for Cusco")
  editor.press("{each("", "a")}{down}{down}")
  before = copy editor.state
  editor.press(save)
  expect editor.screen.contains("Not saved: \"./Cusco.csv\": it's a folder.") == is_blocked
  expect editor.screen.contains("were saved") == not is_blocked
  expect editor.screen.contains("Not yet recorded for Cusco: 5 meanings")
  expect editor.state.query == before.query and editor.state.hits == before.hits
  expect editor.state.selected_hit == 2
}

test "what came of a save is shown until the search, filter or selection changes" {
  run_as_written()
  if each(false, true) { io.make_folders("Cusco.csv") }
  var editor = Editor.with_file(fixtures.sample())
  editor.choose_filter("Not yet recorded for Cusco")
  before = copy editor.screen
  editor.press(save)
  after = copy editor.screen
  expect after != before

  // Each of these ends with none of the three having changed.
  for keys in [up, "\t", escape, "\t\r", "\r/", review, escape] { editor.press(keys) }
  expect editor.screen == after

  // The message doesn't come back when the change is undone.
  (change, undo) = each(("a", backspace), (down, up), ("\t{down}\r", "\t{up}\r"))
  editor.press(change)
  expect not editor.screen.contains("saved")
  editor.press(undo)
  expect editor.screen == before
}

test "the screen doesn't say that a list was saved once a decision or a withdrawal has changed it" {
  run_as_written()
  var editor = Editor.with_file(fixtures.sample())
  editor.choose_filter("Not yet recorded for Cusco")
  editor.press("{down}{down}{save}\rj/")
  expect editor.screen.contains("Cusco: 4 meanings") and not editor.screen.contains("saved")
  editor.press("{save}{review}u")
  editor.press(escape)
  expect editor.screen.contains("Cusco: 5 meanings") and not editor.screen.contains("saved")
}

test "the help has every key, even in 80 columns" {
  run_as_written()
  var editor = Editor.with_file(fixtures.sample())
  editor.choose_filter("Not yet recorded for Cusco")
  editor.press("a")
  for key in [
    "enter open",
    "tab filter by region",
    "escape clear",
    "ctrl+s save",
    "ctrl+r decisions",
    "ctrl+q quit",
  ] {
    expect editor.screen.contains(key)
  }
}
