import ./fixtures

const top = "spanish,english,recorded_as\n"

fn table_of(rows: [Str]) -> Text {
  book = fixtures.of_rows(rows)
  format(book, book.find(""))
}

test "an empty list has the headings alone" { expect table_of([]) == top }

test "a language that a meaning lacks is an empty cell" {
  expect table_of(["p'anqa,Puno,hoja,", "yacu,Junín,,water"])
    == top + "hoja,,p'anqa (Puno)\n,water,yacu (Junín)\n"
  expect table_of(["unu,,,"]) == top + ",,unu (no region)\n"
}

test "senses are in the dictionary's order, each with its own spelling of its form and region" {
  rows = ["yaku,Puno; Áncash,agua,water", "Unu,ANCASH,el agua,water", "yaku,,agua,water"]
  expect table_of(rows)
    == top + "agua,water,yaku (Puno); yaku (Áncash); Unu (ANCASH); yaku (no region)\n"
}

test "a form keeps its spelling, whatever it means to a table or a spreadsheet" {
  form = each("-kuna", "=mi", "+ta", "@", "'ama", "p\"aqcha", "ari, arí", "mama\nqucha", "q’ucha")
  table = table_of(["\"{form.replace("\"", "\"\"")}\",\"Áncash (Huaraz, Yungay)\",uno,one"])
  expect csv.rows(table, ',')[1..] == [["uno", "one", "{form} (Áncash (Huaraz, Yungay))"]]
}
