// A dictionary with line breaks in its forms and regions looks just like one with semicolons there.
import io
import system { FakeDisk }
import extra/term_ui as ui
import ./app { App }
import ./decision_file
import ./fixtures
import ./view

with Fs, Disk, FileInfo, FileControl = FakeDisk.new()

// Each ⏎ stands for the break, or for the semicolon.
const rows: List<Text> = [
  `"unu⏎yaku","Cusco (alto⏎bajo); Junín (norte⏎sur)",agua,water`,
  `"para⏎tamya","Puno (este⏎oeste)",agua,water`,
  `"para⏎tamya","Puno (este⏎oeste)",agua de lluvia,rain water`,
  `"unu⏎yaku","Puno (este⏎oeste)",jugo,juice`,
  `"sut'u⏎sutuy","Cusco (alto⏎bajo)",lluvia,`,
  `"phuyu⏎puyu","Junín (norte⏎sur)",,rain`,
]

const stale_decision = """
  decision,form_1,region_1,spanish_1,english_1,form_2,region_2,spanish_2,english_2
  same,"killa⏎quilla","Cusco (alto⏎bajo)",luna,moon,inti,,sol,sun
  """

table Key   | typed: Str {
  down      | "\x1b[B"
  end       | "\x1b[F"
  enter     | "\r"
  escape    | "\x1b"
  tab       | "\t"
  other     | "o"
  same      | "j"
  different | "x"
  review    | "\x12"
  save      | "\x13"
}

// Returns the screen at the start and after each key. Only the last region's list can be saved.
fn screens(keys: [Key], mark: Str) -> List<Text> {
  run_as_written()
  io.make_folders("./Cusco (alto{mark}bajo).csv")
  io.save("./Junín (norte{mark}sur).csv", "ours")
  io.save("decisions.csv", stale_decision.replace("⏎", mark))

  // Blank lines keep each row's line number the same, whatever the mark is.
  padding = if mark.has('\n') { "" } else { "\n" }
  lines = rows.map(row => row.replace("⏎", mark) + padding.repeat(row.count("⏎")))
  book = fixtures.of_rows(lines.map(line => line[..]))
  var state = App.with_file(book, "senses.csv", decision_file.load("decisions.csv"))
  var session = ui.Session.new((130, 30)), shown = List<Text>()
  for typed in [""[..]] + keys.map(key => key.typed) {
    session.send_keys(typed)
    frame =
      session.render((edit provider) => with ui.View = edit provider { view.show(edit state) })
    shown.push(frame.text())
  }

  shown
}

fn check_alike(keys: [Key]) -> List<Text> {
  expected = screens(keys, "; ")
  for at, screen in screens(keys, each("\n", "\r\n", "\r")) { expect screen == expected[at] }
  expected
}

test "whatever is pressed, each line break is shown as a semicolon" (keys: List<Key>) {
  set_time_limit(120s)
  _ = check_alike(keys)
}

test "that's so in the messages that drawn keys seldom reach" {
  (keys, message): (List<Key>, Str) = each(
    ([:review], "no longer has this sense of killa; quilla (Cusco (alto; bajo))"),
    ([:enter], "unu; yaku also means: jugo · juice (Puno (este; oeste))"),
    ([:enter, :end, :same], "would have two senses of para; tamya (Puno (este; oeste))"),
    ([:enter, :down, :same, :different], "earlier decision that unu; yaku (Cusco (alto; bajo))"),
    (
      [:down, :enter, :end, :same, :end, :same, :enter, :end],
      "No term is shared with sut'u; sutuy",
    ),
    ([:tab, :down, :enter, :save], "Not saved: \"./Cusco (alto; bajo).csv\": it's a folder"),
    ([:tab, :down, :down, :enter, :save], "Not saved: Junín (norte; sur).csv isn't a list"),
    ([:tab, :down, :down, :down, :enter, :save], "saved to Puno (este; oeste).csv"),
  )
  expect check_alike(keys)[keys.size].contains(message)
}
