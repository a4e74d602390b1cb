import file_details
import system { FakeDisk }
import ./fixtures { list_top }

with Fs, Disk, FileInfo, FileControl = FakeDisk.new()

fn list_of(rows: [Str]) -> Text {
  book = fixtures.of_rows(rows)
  table_of(rows_of(book, book.find("")))
}

test "an empty list has the headings alone" { expect list_of([]) == list_top }

test "a language that a meaning lacks is an empty cell" {
  expect list_of(["p'anqa,Puno,hoja,", "yacu,Junín,,water"])
    == list_top + "hoja,,p'anqa (Puno)\n,water,yacu (Junín)\n"
  expect list_of(["unu,,,"]) == list_top + ",,unu (no region)\n"
}

test "senses are in the dictionary's order, each with its own spelling of its form and region" {
  rows = ["yaku,Puno; Áncash,agua,water", "Unu,ANCASH,el agua,water", "yaku,,agua,water"]
  expect list_of(rows)
    == list_top + "agua,water,yaku (Puno); yaku (Áncash); Unu (ANCASH); yaku (no region)\n"
}

test "a form keeps its spelling, whatever it means to a table or a spreadsheet" {
  form = each("-kuna", "=mi", "+ta", "@", "'ama", "p\"aqcha", "ari, arí", "mama\nqucha", "q’ucha")
  table = list_of(["\"{form.replace("\"", "\"\"")}\",\"Áncash (Huaraz, Yungay)\",uno,one"])
  expect csv.rows(table, ',')[1..] == [["uno", "one", "{form} (Áncash (Huaraz, Yungay))"]]
}

const unu_list = list_top + "agua,water,unu (no region)\n"
const usual = Inputs { dictionary: "senses.csv", decisions: "decisions.csv" }

fn save_for(region: Str, inputs: Inputs = usual) -> Text {
  book = fixtures.of_rows(["unu,,agua,water", "killa,{region},luna,moon"])
  save(book, book.find("", :missing_for(book.regions[0])), book.regions[0], inputs)
}

test "a list is named for its region, and stays in the current folder" {
  run_as_written()
  (region, name) = each(
    ("Áncash", "Áncash.csv"),
    ("Junín/Pasco/Lima", "Junín-Pasco-Lima.csv"),
    ("../Puno", "..-Puno.csv"),
    ("..", "...csv"),
  )
  expect save_for(region) == name and io.list_names(".") == [name]
  expect io.read_text("./{name}") == unu_list
}

// Pieces of a file that's nearly a list.
table Piece     | bytes: [u8] {
  list_headings | "spanish,english,recorded_as"
  two_headings  | "spanish,english"
  capitals      | "Spanish,English,Recorded_as"
  quoted        | "\"spanish\",english,recorded_as"
  semicolons    | "spanish;english;recorded_as"
  other_heading | ",collected"
  byte_order    | "\u{feff}"
  space         | " "
  line_feed     | "\n"
  windows       | "\r\n"
  not_utf8      | [0xf1]
}

test "a file is replaced just if its first line is a list's headings" (rest: List<Piece>) {
  run_as_written()
  pieces = [each(Piece.all)] + List.filled(each(0, 1), Piece.line_feed) + rest
  contents = pieces.flat_map(piece => copy piece.bytes)
  io.save("Cusco.csv", contents)
  is_saved = (save_for("Cusco") catch InTheWay(_) { "" }) == "Cusco.csv"

  expect is_saved == (pieces is [:list_headings] | [:list_headings, :line_feed, ..])
  expect io.read("Cusco.csv") == if is_saved { unu_list.bytes } else { contents }
  expect io.list_names(".") == ["Cusco.csv"]
}

test "a list never replaces the dictionary or the decisions, however they were named" {
  run_as_written()
  io.make_folders("data")
  io.save("Cusco.csv", "ours")
  file_details.make_symlink("Cusco.csv", "linked.csv")
  path: Path = each("Cusco.csv", "./Cusco.csv", "data/../Cusco.csv", "linked.csv")
  expect save_for("Cusco", Inputs { ..usual, dictionary: path }) fails InTheWay {
    obstacle: :dictionary,
    ..,
  }

  expect save_for("Cusco", Inputs { ..usual, decisions: path }) fails InTheWay {
    obstacle: :decisions,
    ..,
  }

  expect io.read_text("Cusco.csv") == "ours"
}

test "a list doesn't take the name of a file of decisions that hasn't been made yet" {
  run_as_written()
  expect save_for("Cusco", Inputs { ..usual, decisions: "Cusco.csv" }) fails InTheWay {
    obstacle: :decisions,
    ..,
  }

  expect not io.exists("Cusco.csv")
}

// Where a link is, and the way from there to the current folder. `up` is a link to that folder.
table Spot | folder: Str  | way_back: Str {
  here     | "."          | "."
  below    | "data"       | ".."
  full     | "/here/data" | "/here"
  through  | "data/up"    | "data/up"
}

type Spots = List<Spot> where it.size <= 3

test "through any links, a list is refused just if a decision would be saved under its name" (
  spots: Spots,
) {
  run_as_written()
  io.make_folders("data")
  file_details.make_symlink("..", "data/up")
  var name = Text(each("Cusco.csv", "data/up/Cusco.csv", "data/Cusco.csv", "Puno.csv"))
  for at, spot in spots {
    target = if name.starts_with("/") { name } else { "{spot.way_back}/{name}" }
    name = "{spot.folder}/link{at}.csv"
    file_details.make_symlink(system.any_path(target), system.any_path(name))
  }

  decisions = system.any_path(name)
  is_saved = (save_for("Cusco", Inputs { ..usual, decisions }) catch InTheWay(_) { "" }) != ""
  expect io.exists("Cusco.csv") == is_saved

  io.remove("Cusco.csv")
  io.save(decisions, "ours")
  expect io.exists("Cusco.csv") == not is_saved
}

test "a list isn't saved through a link" {
  run_as_written()
  io.save("senses.csv", "ours")
  file_details.make_symlink(each("senses.csv", "missing.csv"), "Cusco.csv")
  expect save_for("Cusco") fails InTheWay { obstacle: :link, .. }
  expect io.read_text("senses.csv") == "ours" and not io.exists("missing.csv")
}

test "a dictionary with the same name in another folder isn't in the way" {
  run_as_written()
  io.make_folders("data")
  io.save("data/Cusco.csv", "ours")
  expect save_for("Cusco", Inputs { dictionary: "data/Cusco.csv", decisions: "new/Cusco.csv" })
    == "Cusco.csv"
  expect io.read_text("data/Cusco.csv") == "ours" and io.read_text("Cusco.csv") == unu_list
}
