// A Session runs the view with no terminal.
import ./fixtures

const escape = "\x1b"
const down = "\x1b[B"

// Returns the text on the screen after each group of keys is typed.
fn screen_after(book: Thesaurus, groups: [Str]) -> Text {
  var state = App.new(book), session = ui.Session.new((80, 24)), screen = ""
  for keys in [""] + groups {
    session.send_keys(keys)
    frame =
      session.render((edit provider) => with ui.View = edit provider { show(book, edit state) })
    screen = frame.text()
  }

  screen
}

// Reports whether one line has all of these, in this order.
fn has_line(screen: Str, parts: [Str]) -> Bool {
  screen.lines().any(line => {
    var rest: Str? = line
    for part in parts { rest = (rest else return false).cut_text(part).1 }
    rest is not none
  })
}

test "the list has each meaning's forms, and the preview has their regions" {
  screen = screen_after(fixtures.sample(), [down, down])
  expect has_line(screen, ["agua", "water", "unu, yaku"])
  expect has_line(screen, ["unu", "Cusco", "agua", "water"])
  expect has_line(screen, ["yaku", "Áncash", "agua", "water"])
}

test "the preview counts the senses that don't fit" {
  book = fixtures.of_rows(["unu,,agua,water", "yaku,A;B;C;D;E,agua,water"])
  screen = screen_after(book, [])
  expect has_line(screen, ["unu", "(no region)"]) and screen.contains("and 2 more")
}

test "typing narrows the list, and says which language matched" {
  screen = screen_after(fixtures.sample(), ["papa"])
  expect has_line(screen, ["papa", "potato", "papa", "Quechua"])
  expect has_line(screen, ["padre", "father", "tayta, tata", "Spanish"])
  expect not screen.contains("water")
  expect has_line(screen_after(fixtures.sample(), ["huasi"]), ["casa", "wasi", "≈ Quechua"])
}

test "a new search starts at its best match" {
  expect screen_after(fixtures.sample(), [down, down, "lluvia"]).contains("lluvia · rain")
}

test "Escape clears a search that found nothing" {
  expect screen_after(fixtures.sample(), ["zzz"]).contains("Nothing was found.")
  expect screen_after(fixtures.sample(), ["zzz", escape]) == screen_after(fixtures.sample(), [])
}
