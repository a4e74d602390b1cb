// On every screen, a dictionary with line breaks in its cells looks like one with semicolons there.
import io
import system { FakeDisk }
import ./editor { Editor, has_line, screen_after }
import ./fixtures
import ./keys

with Fs, Disk, FileInfo, FileControl = FakeDisk.new()

test "a line break between translations is shown as a semicolon" {
  line_break = each("\n", "\r\n", "\r")
  book = fixtures.of_rows(["qucha,Cusco,\"laguna{line_break}lago\",lake", "qucha,Puno,lago,lake"])
  expect has_line(screen_after(book, [each("", "\r")]), ["qucha", "Cusco", "laguna; lago", "lake"])
}

test "a line break in a form or a region is shown as a semicolon" {
  var editor = Editor(fixtures.of_rows([
    "\"unu\nyaku\",Cusco,agua,water",
    "nina,Puno,fuego,fire",
    "killa,\"Junín (norte\nsur)\",luna,moon",
  ]))
  expect editor.screen.count("unu; yaku") == 2  // in the list and the preview
  expect editor.screen.contains("Not yet recorded for Junín (norte; sur), Puno")

  editor.press("\r")
  expect editor.screen.contains("agua · water  1 sense")
  expect editor.screen.contains("Linked to unu; yaku (Cusco)")
  expect editor.screen.count("unu; yaku") == 3 and not editor.screen.has('?')

  editor.press("/\t")
  expect editor.screen.contains("Recorded for Junín (norte; sur)") and not editor.screen.has('?')
}

// Each ⏎ stands for the break, or for the semicolon.
const rows: List<Text> = [
  `"unu⏎yaku","Cusco (alto⏎bajo); Junín (norte⏎sur)",agua,water`,
  `"para⏎tamya","Puno (este⏎oeste)",agua,water`,
  `"para⏎tamya","Puno (este⏎oeste)",agua de lluvia,rain water`,
  `"unu⏎yaku","Puno (este⏎oeste)",jugo,juice`,
  `"sut'u⏎sutuy","Cusco (alto⏎bajo)",lluvia,`,
  `"phuyu⏎puyu","Junín (norte⏎sur)",,rain`,
]

const stale_decision = `same,"killa⏎quilla","Cusco (alto⏎bajo)",luna,moon,inti,,sol,sun`

table Key   | typed: Str {
  down      | keys.down
  end       | keys.end
  enter     | "\r"
  escape    | keys.escape
  tab       | "\t"
  other     | "o"
  same      | "j"
  different | "x"
  review    | keys.review
  save      | keys.save
}

// Returns the screen at the start and after each key. Only the last region's list can be saved.
fn screens(pressed: [Key], mark: Str) -> List<Text> {
  run_as_written()
  io.make_folders("./Cusco (alto{mark}bajo).csv")
  io.save("./Junín (norte{mark}sur).csv", "ours")
  io.save("decisions.csv", fixtures.decisions_top + stale_decision.replace("⏎", mark))

  // Blank lines keep each row's line number the same, whatever the mark is.
  padding = if mark.has('\n') { "" } else { "\n" }
  lines = rows.map(row => row.replace("⏎", mark) + padding.repeat(row.count("⏎")))
  book = fixtures.of_rows(lines.map(line => line[..]))
  var editor = Editor.with_file(book, (130, 30))
  var shown: List<Text> = [editor.screen]
  for key in pressed {
    editor.press(key.typed)
    shown.push(editor.screen)
  }

  shown
}

fn check_alike(pressed: [Key]) -> List<Text> {
  expected = screens(pressed, "; ")
  for at, screen in screens(pressed, each("\n", "\r\n", "\r")) { expect screen == expected[at] }
  expected
}

test "whatever is pressed, each line break is shown as a semicolon" (pressed: List<Key>) {
  set_time_limit(120s)
  _ = check_alike(pressed)
}

test "that's so in the messages that drawn keys seldom reach" {
  (pressed, message): (List<Key>, Str) = each(
    ([:review], "no longer has this sense of killa; quilla (Cusco (alto; bajo))"),
    ([:enter], "unu; yaku also means: jugo · juice (Puno (este; oeste))"),
    ([:enter, :end, :same], "would have two senses of para; tamya (Puno (este; oeste))"),
    ([:enter, :down, :same, :different], "earlier decision that unu; yaku (Cusco (alto; bajo))"),
    (
      [:down, :enter, :end, :same, :end, :same, :enter, :end],
      "No term is shared with sut'u; sutuy",
    ),
    ([:tab, :down, :enter, :save], "Not saved: \"./Cusco (alto; bajo).csv\": it's a folder"),
    ([:tab, :down, :down, :enter, :save], "Not saved: Junín (norte; sur).csv isn't a list"),
    ([:tab, :down, :down, :down, :enter, :save], "saved to Puno (este; oeste).csv"),
  )
  expect check_alike(pressed)[pressed.size].contains(message)
}
