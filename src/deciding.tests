// An editor at the keys, with a file of decisions on a fake disk.
import io
import system { FakeDisk }
import ./app
import ./dictionary
import ./editor { Editor }
import ./fixtures { decisions_text, laqhi_row, pukyu_row, saved_decisions }
import ./keys { clear_line, down, end, escape, home, left, review }
import ./thesaurus { Thesaurus }

with Fs, Disk, FileInfo, FileControl = FakeDisk.new()

// This is wide enough that no cell is cut short.
const wide = (130, 40)

fn check_pukyu_is_joined(edit editor: Editor) {
  expect editor.lines()[..2]
    == ["manantial · spring of water 3 senses", "Not yet recorded for Cochabamba, Imbabura"]
  expect editor.shows("pukyu Áncash manantial spring same meaning 342 ✓")
  expect editor.screen.contains("Linked to pukyu (Cusco)")
    and not editor.screen.contains("also means")
  expect editor.shows("pukyu (Áncash) manantial · spring line 11")
  expect editor.shows("An editor decided that these two are the same.")

  expect editor.count_meanings() == 58
  editor.press("\t")
  gaps = [("Áncash", 20), ("Ayacucho", 14), ("Cochabamba", 35), ("Cusco", 4), ("Imbabura", 28)]
  for (region, count) in gaps {
    expect editor.lines()
      .any(line => line.contains("Not yet recorded for {region} {count} meanings"))
  }
}

test "j joins two meanings at once, and they're still joined after a restart" {
  run_as_written()
  var editor = Editor.with_file(fixtures.sample(), wide)
  editor.decide("pukyu Cusco", "j", "pukyu Áncash")
  check_pukyu_is_joined(edit editor)
  expect saved_decisions() == [pukyu_row]

  editor = Editor.with_file(fixtures.sample(), wide)
  editor.decide("pukyu Áncash", "j", "pukyu Cusco")
  editor.decide("pukyu Cusco", "j", "pukyu Áncash")
  check_pukyu_is_joined(edit editor)
  expect saved_decisions() == [pukyu_row]
}

test "a tentative link can be joined, but not a word's second sense" {
  run_as_written()
  var editor = Editor.with_file(fixtures.sample(), wide)
  editor.decide("laqhi Cochabamba", "j", "raphi Cusco")
  expect editor.lines()[..2] == ["hoja · leaf 4 senses", "Not yet recorded for Ayacucho"]
  expect editor.shows("raphi Cusco hoja leaf tentative 80 ✓")

  editor.select("panka Imbabura página; hoja")
  editor.press("j")
  expect editor.shows("Refused: the meaning would have two senses of panka (Imbabura).")
  editor.press(home)
  expect not editor.screen.contains("Refused")
  expect editor.count_meanings() == 58 and saved_decisions() == [laqhi_row]
}

test "x takes a word out with its twins, which no later decision can undo or part" {
  run_as_written()
  var editor = Editor.with_file(fixtures.plants(), wide)
  editor.decide("ichu Áncash", "x", "qiwa Cusco")
  heading = "especie de planta · kind of plant 2 senses"
  expect editor.lines()[..2] == [heading, "Not yet recorded for Cusco, Puno"]
  expect editor.shows("qiwa Cusco especie de planta kind of plant related 600 ✗")
  editor.press("\r")
  expect editor.screen.contains("Linked to qiwa (Cusco)")
  expect editor.lines()[..2] == [heading, "Not yet recorded for Áncash, Junín"]

  editor.decide("uqsha Junín", "j", "qiwa Puno")
  expect editor.shows(
    "Refused: it would break the earlier decision that ichu (Áncash) and qiwa (Cusco) are different."
  )
  editor.decide("qiwa Cusco", "x", "qiwa Puno")
  expect editor.screen.contains("Refused: it would part twins")
  expect editor.count_meanings() == 2 and saved_decisions().size == 1
}

test "x opens a gap that a tentative link had filled" {
  run_as_written()
  var editor =
    Editor.with_file(fixtures.of_rows(["raphi,Cusco,hoja,leaf", "p'anqa,Puno,hoja,"]), wide)
  editor.open("p'anqa Puno")
  expect editor.lines()[..2] == ["hoja · — 1 sense", "Recorded for every region"]
  editor.select("raphi Cusco")
  editor.press("x")
  expect editor.lines()[..2] == ["hoja · — 1 sense", "Not yet recorded for Cusco"]
  expect editor.shows("raphi Cusco hoja leaf tentative 140 ✗")
  editor.press("\r")
  expect editor.lines()[..2] == ["hoja · leaf 1 sense", "Not yet recorded for Puno"]
}

test "browsing, a refusal and deciding on the opened word itself write nothing" {
  run_as_written()
  var editor = Editor.with_file(fixtures.plants(), wide)
  editor.decide("ichu Áncash", each("j", "x"), "ichu Áncash")
  expect not editor.screen.contains("Refused")
  editor.decide("qiwa Cusco", "x", "qiwa Puno")
  expect Fs.files.is_empty()
}

test "going back and the search stay with their senses when a decision moves them" {
  run_as_written()
  var editor = Editor.with_file(fixtures.waters(), wide)
  editor.press("{down}\r")
  editor.select("yacu Junín")
  editor.press("\rj{left}")
  expect editor.screen.contains("Linked to yaku (Puno)")
  expect editor.shows("yacu (Junín) — · water line 4")

  editor.select("unu Cusco")
  editor.press("j/")
  expect editor.screen.contains("All regions: 1 meaning")
    and editor.shows("agua water yaku, unu, yacu")
}

test "the search keeps its meaning selected when the list above it gets shorter" {
  run_as_written()
  var editor = Editor.with_file(
    fixtures.of_rows(["unu,Cusco,agua,", "yaku,Puno,agua,water", "inti,Puno,sol,sun"]),
    wide,
  )
  editor.press("{down}\rj/")
  expect editor.screen.contains("All regions: 2 meanings")
    and editor.screen.contains("╭ agua · water")
}

test "a gap that a decision closes leaves its region's list at once" {
  run_as_written()
  var editor = Editor.with_file(fixtures.sample(), wide)
  editor.press("manantial\t{down}\r")
  expect editor.screen.contains("Not yet recorded for Áncash: 1 meaning")
  editor.press("\rj/")
  expect editor.screen.contains("Not yet recorded for Áncash: 0 meanings")
  expect saved_decisions() == [pukyu_row]
}

test "a second program doesn't save over the first one's decision" {
  run_as_written()
  var first = Editor.with_file(fixtures.sample(), wide)
  var second = Editor.with_file(fixtures.sample(), wide)
  first.decide("pukyu Cusco", "j", "pukyu Áncash")
  second.decide("laqhi Cochabamba", "j", "raphi Cusco")
  expect second.screen.contains("Not saved: the file has changed")
    and not second.screen.contains("✓")
  expect second.count_meanings() == 59 and saved_decisions() == [pukyu_row]
}

test "a decision that can't be saved changes nothing, and can be tried again" {
  run_as_written()
  var editor = Editor.with_file(fixtures.sample(), wide, "new/decisions.csv")
  editor.decide("pukyu Cusco", "j", "pukyu Áncash")
  expect editor.screen.contains("Not saved: ") and editor.screen.contains("no such file")
  expect editor.lines()[0].ends_with("2 senses") and not editor.screen.contains("✓")

  io.make_folders("new")
  editor.press("j")
  expect not editor.screen.contains("Not saved")
  check_pukyu_is_joined(edit editor)
}

test "without a file, the new keys aren't offered and do nothing" {
  var editor = Editor(fixtures.sample(), wide)
  editor.open("pukyu Cusco")
  before = copy editor.screen
  editor.press("jx{review}u")
  expect editor.screen == before and not before.contains("j same") and not before.contains("ctrl+r")
}

test "the help has every key, even in 80 columns" {
  run_as_written()
  var editor = Editor.with_file(fixtures.sample())
  editor.press("pukyu\rj")
  expect ["o other meaning", "j same", "x different", "q quit", "ctrl+r decisions"].all(
    key => editor.screen.contains(key)
  )
}

test "withdrawing a decision brings back the meanings, and leaves no row" {
  run_as_written()
  io.save("decisions.csv", decisions_text([pukyu_row]))
  var editor = Editor.with_file(fixtures.sample(), wide)
  editor.press(review)
  expect editor.lines()[1..3] == [
    "✓ same pukyu (Cusco) manantial; ojo de agua · spring (of water)",
    "pukyu (Áncash) manantial · spring",
  ]

  editor.press(each("u", "uu"))
  expect editor.shows("Nothing has been decided.")
  expect editor.count_meanings() == 59 and saved_decisions().is_empty()
}

test "Escape goes back from the review to the same screen, with the same selection" {
  run_as_written()
  var editor = Editor.with_file(fixtures.sample(), wide)
  editor.press(each("pa{down}", "pukyu\r{down}j"))
  before = copy editor.screen
  editor.press(review)
  expect editor.screen.contains("the newest first")
  editor.press(escape)
  expect editor.screen == before
}

test "the older of two decisions can be withdrawn" {
  run_as_written()
  var editor = Editor.with_file(fixtures.waters(), wide)
  editor.press("{down}\r")
  for word in ["unu Cusco", "yacu Junín"] {
    editor.select(word)
    editor.press("j")
  }

  expect editor.lines()[..2] == ["agua · water 3 senses", "Recorded for every region"]
  editor.decide("unu Cusco", "x", "yacu Junín")
  expect editor.shows("yacu Junín — water same meaning")
  expect editor.screen.contains(
    "Refused: it would break the earlier decision that yaku (Puno) and yacu"
  )

  editor.press(review)
  expect editor.lines()[1..5].map(line => line.cut('(').0.trim())
    == ["✓ same yaku", "yacu", "✓ same yaku", "unu"]
  editor.press("{down}u")
  editor.press(escape)

  // The word that was selected is no longer listed.
  expect editor.lines()[..2] == ["agua · — 1 sense", "Not yet recorded for Junín"]
  expect editor.shows("yaku (Puno) agua · water line 2")
  editor.press("\r")
  expect editor.lines()[..2] == ["agua · water 2 senses", "Not yet recorded for Cusco"]
  expect saved_decisions() == ["same,yaku,Puno,agua,water,yacu,Junín,,water"]
}

test "a decision whose sense has changed stays in the file, and applies again when it's back" {
  run_as_written()
  io.save("decisions.csv", decisions_text([pukyu_row]))
  text = fixtures.sample_text().replace("manantial,spring\n", "manantial,spring; well\n")
  var editor = Editor.with_file(Thesaurus(dictionary.parse(text)), wide)
  expect editor.count_meanings() == 59 and editor.screen.contains("1 decision is set aside")
  editor.press(review)
  expect editor.shows("Set aside: the dictionary no longer has this sense of pukyu (Áncash).")

  editor.decide("laqhi Cochabamba", "j", "raphi Cusco")
  expect editor.count_meanings() == 58 and saved_decisions() == [pukyu_row, laqhi_row]

  editor = Editor.with_file(fixtures.sample(), wide)
  expect editor.count_meanings() == 57 and not editor.screen.contains("set aside")
}

test "a decision that was set aside applies once the one in its way is withdrawn" {
  run_as_written()
  plant = "especie de planta,kind of plant"
  rows = [
    "different,ichu,Áncash,{plant},qiwa,Cusco,{plant}",
    "same,uqsha,Junín,{plant},qiwa,Puno,{plant}",
  ]
  io.save("decisions.csv", decisions_text([rows[0], rows[1]]))
  var editor = Editor.with_file(fixtures.plants(), wide)
  expect editor.count_meanings() == 2 and editor.screen.contains("1 decision is set aside")
  editor.open("uqsha Junín")
  expect not editor.screen.contains("✓")

  editor.press(review)
  expect editor.lines()[1].starts_with("✓ same uqsha")
  expect editor.lines()[3].starts_with("Set aside: it would break the earlier decision that ichu")
  editor.press("{down}u")
  expect not editor.screen.contains("Set aside")
  editor.press(escape)
  expect editor.lines()[0] == "especie de planta · kind of plant 4 senses"
  expect editor.count_meanings() == 1 and not editor.screen.contains("set aside")
  expect saved_decisions() == rows[1..]
}

test "withdrawing the oldest selects the next, without waiting for the list to be drawn" {
  run_as_written()
  io.save("decisions.csv", decisions_text([pukyu_row, laqhi_row]))
  var editor = Editor.with_file(fixtures.sample(), wide)
  editor.state.review = app.Review { selected: 1 }
  editor.state.withdraw()
  expect saved_decisions() == [laqhi_row]
  editor.state.withdraw()
  expect saved_decisions().is_empty()
}

test "a decision that's in the file twice has to be withdrawn twice" {
  run_as_written()
  io.save("decisions.csv", decisions_text([laqhi_row, laqhi_row]))
  var editor = Editor.with_file(fixtures.sample())
  expect editor.count_meanings() == 58 and not editor.screen.contains("set aside")
  editor.press(review)
  expect editor.screen.contains("2 decisions, the newest first")

  editor.press("u")
  expect editor.count_meanings() == 58 and saved_decisions() == [laqhi_row]
  editor.press("{review}u")
  expect editor.count_meanings() == 59 and saved_decisions().is_empty()
}

test "nothing is withdrawn if the file has changed" {
  run_as_written()
  io.save("decisions.csv", decisions_text([pukyu_row]))
  var editor = Editor.with_file(fixtures.sample(), wide)
  io.save("decisions.csv", decisions_text([pukyu_row, laqhi_row]))
  editor.press("{review}u")
  expect editor.screen.contains("Not saved: the file has changed")
    and editor.screen.contains("pukyu")
  expect editor.count_meanings() == 58 and saved_decisions() == [pukyu_row, laqhi_row]
}

table Press       | typed: Text {
  same            | "j"
  different       | "x"
  withdraw_newest | "{review}u"
  withdraw_oldest | "{review}{end}uu"
  open_first      | "/{clear_line}\r"
  filter          | "\t{down}\r"
  enter           | "\r"
  cancel          | escape
  next            | down
  last            | end
  back            | left
}

type Presses = List<Press> where it.size <= 40

test "after any keys, a restart has the same decisions and meanings" (presses: Presses) {
  run_as_written()
  book = each(fixtures.plants(), fixtures.waters())
  var editor = Editor.with_file(book)
  editor.press("\r")
  for press in presses { editor.press(press.typed) }
  restarted = Editor.with_file(book, wide).state.book
  expect restarted.decisions == editor.state.book.decisions
  expect restarted.meanings == editor.state.book.meanings
}
