// A dictionary with line breaks in its forms and regions looks just like one with semicolons there.
import io
import system { FakeDisk }
import ./editor { Editor }
import ./fixtures
import ./keys

with Fs, Disk, FileInfo, FileControl = FakeDisk.new()

// Each ⏎ stands for the break, or for the semicolon.
const rows: List<Text> = [
  `"unu⏎yaku","Cusco (alto⏎bajo); Junín (norte⏎sur)",agua,water`,
  `"para⏎tamya","Puno (este⏎oeste)",agua,water`,
  `"para⏎tamya","Puno (este⏎oeste)",agua de lluvia,rain water`,
  `"unu⏎yaku","Puno (este⏎oeste)",jugo,juice`,
  `"sut'u⏎sutuy","Cusco (alto⏎bajo)",lluvia,`,
  `"phuyu⏎puyu","Junín (norte⏎sur)",,rain`,
]

const stale_decision = `same,"killa⏎quilla","Cusco (alto⏎bajo)",luna,moon,inti,,sol,sun`

table Key   | typed: Str {
  down      | keys.down
  end       | keys.end
  enter     | "\r"
  escape    | keys.escape
  tab       | "\t"
  other     | "o"
  same      | "j"
  different | "x"
  review    | keys.review
  save      | keys.save
}

// Returns the screen at the start and after each key. Only the last region's list can be saved.
fn screens(pressed: [Key], mark: Str) -> List<Text> {
  run_as_written()
  io.make_folders("./Cusco (alto{mark}bajo).csv")
  io.save("./Junín (norte{mark}sur).csv", "ours")
  io.save("decisions.csv", fixtures.decisions_top + stale_decision.replace("⏎", mark))

  // Blank lines keep each row's line number the same, whatever the mark is.
  padding = if mark.has('\n') { "" } else { "\n" }
  lines = rows.map(row => row.replace("⏎", mark) + padding.repeat(row.count("⏎")))
  book = fixtures.of_rows(lines.map(line => line[..]))
  var editor = Editor.with_file(book, (130, 30))
  var shown: List<Text> = [editor.screen]
  for key in pressed {
    editor.press(key.typed)
    shown.push(editor.screen)
  }

  shown
}

fn check_alike(pressed: [Key]) -> List<Text> {
  expected = screens(pressed, "; ")
  for at, screen in screens(pressed, each("\n", "\r\n", "\r")) { expect screen == expected[at] }
  expected
}

test "whatever is pressed, each line break is shown as a semicolon" (pressed: List<Key>) {
  set_time_limit(120s)
  _ = check_alike(pressed)
}

test "that's so in the messages that drawn keys seldom reach" {
  (pressed, message): (List<Key>, Str) = each(
    ([:review], "no longer has this sense of killa; quilla (Cusco (alto; bajo))"),
    ([:enter], "unu; yaku also means: jugo · juice (Puno (este; oeste))"),
    ([:enter, :end, :same], "would have two senses of para; tamya (Puno (este; oeste))"),
    ([:enter, :down, :same, :different], "earlier decision that unu; yaku (Cusco (alto; bajo))"),
    (
      [:down, :enter, :end, :same, :end, :same, :enter, :end],
      "No term is shared with sut'u; sutuy",
    ),
    ([:tab, :down, :enter, :save], "Not saved: \"./Cusco (alto; bajo).csv\": it's a folder"),
    ([:tab, :down, :down, :enter, :save], "Not saved: Junín (norte; sur).csv isn't a list"),
    ([:tab, :down, :down, :down, :enter, :save], "saved to Puno (este; oeste).csv"),
  )
  expect check_alike(pressed)[pressed.size].contains(message)
}
