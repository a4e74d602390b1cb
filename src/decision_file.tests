import file_details
import system { FakeDisk }
import ./fixtures

with Fs, Disk, FileInfo, FileControl = FakeDisk.new()

const top = fixtures.decisions_top.trim_end()
const row = "same,unu,Cusco,agua,,yaku,,agua,water"

fn water(verdict: Verdict = :same, english: Str = "water") -> Decision {
  Decision {
    verdict,
    opened: Citation { form: "unu", region: "Cusco", spanish: "agua", english: "" },
    selected: Citation { form: "yaku", region: "", spanish: "agua", english },
  }
}

fn saved() -> Text { io.read_text("decisions.csv") }

fn problem_in(contents: [u8]) -> Text {
  _ = parse(contents) catch e { return "{e}" }
  "it loaded"
}

test "a missing or empty file has no decisions, and loading doesn't make one" {
  run_as_written()
  expect load("decisions.csv").decisions.is_empty() and not io.exists("decisions.csv")
  io.save("decisions.csv", each("", "\n", "\u{feff}", top))
  expect load("decisions.csv").decisions.is_empty()
}

test "each decision is a row under the headings" {
  run_as_written()
  var file = load("decisions.csv")
  file.save([water(), water(:different, "water, rain")])
  expect saved() == "{top}\n{row}\ndifferent,unu,Cusco,agua,,yaku,,agua,\"water, rain\"\n"
  file.save([])
  expect saved() == "{top}\n"
}

test "a spreadsheet's mark and line ends are read" {
  expect parse("\u{feff}{top}\r\n{row}\r\n\r\n") == [water()]
}

test "whatever a cell holds, it's read back as it was" (decisions: List<Decision>) {
  odd = water(:same, each("a\r\nb", "a\rb", "\"a\" b", " =1 ", "a,b,c,d,e,f,g,h,i\nsimilar"))
  expect parse(format(decisions + [odd])) == decisions + [odd]
}

test "a file that isn't such a table is refused, with its line" {
  (contents, reason) = each(
    ("quechua,region,spanish,english\np\"aqcha,Cusco,,", "line 1: the headings"),
    ("{top},note\n"[..], "line 1: the headings"),
    ("{top.upper_ascii()}\n"[..], "line 1: the headings"),
    (row, "line 1: the headings"),
    ("{top}\n{row.replace("same", "maybe")}"[..], "line 2: a row has to start"),
    ("{top}\n{row}\n\nsame,unu\n"[..], "line 4"),
    ("{top}\n{row},\n"[..], "line 2"),
    ("{top}\n{row}\nsame,\"unu,Cusco\n{row}\n"[..], "line 3"),
  )
  expect problem_in(contents).contains(reason)
}

expect problem_in(concat(["{top}\n{row}\nsame,a", [0xf1], "o"])) == "line 3: the text isn't UTF-8"

test "an open quote never hides a row, wherever it opens and closes" {
  var first = row.split(',').map(cell => Text(cell)), second = copy first
  first[each(0..9)].insert(0, "\"")
  second[each(0..9)].add("\"")
  expect problem_in("{top}\n{first.join(",")}\n{second.join(",")}\n").contains("line 2")
}

test "a cell that looks like an open quote is saved, and loads again" {
  run_as_written()
  var file = load("decisions.csv")
  odd = water(:same, each("a,b,c,\"d\",e,f,g,h\nsame,i", ",,\ndifferent,,,,,,"))
  file.save([odd, water()])
  expect load("decisions.csv").decisions.value == [odd, water()]
}

test "someone else's change is never saved over" {
  run_as_written()
  before: Str? = each(none, "{top}\n{row}\n"[..])
  if before is some(text) { io.save("decisions.csv", text) }
  var file = load("decisions.csv")
  theirs = "{top}\n{row.replace("unu", "uno")}\n"
  io.save("decisions.csv", theirs)
  expect file.save([water(:different)]) fails Changed {}
  expect saved() == theirs
}

test "a file that has gone has changed too" {
  run_as_written()
  var file = load("decisions.csv")
  file.save([water()])
  io.remove("decisions.csv")
  expect file.save([]) fails Changed {}
}

test "a link that leads away from the current folder's tables is refused, and so is a loop" {
  run_as_written()
  file_details.make_symlink("team/decisions.csv", "away.csv")
  expect load("away.csv") fails Linked { name: "away.csv" }
  file_details.make_symlink("loop.csv", "loop.csv")
  expect load("loop.csv") fails io.Error { path: "loop.csv", reason: :invalid, .. }
}
