// Reads the screens of drawn dictionaries, and compares them with what the model says. The rules
// leave some ties open, so the grouping and the names come from the program. cluster.tests and
// thesaurus.tests check those.
import csv
import io
import system { FakeDisk }
import ./editor { Editor, cells_of }
import ./fixtures
import ./keys { down, home, left, save }
import ./meaning { Meaning }
import ./model { Entry, Place, Shared }

with Fs, Disk, FileInfo, FileControl = FakeDisk.new()

// The terminal is large enough for nothing to be cut short.
fn editor_of(rows: [model.Row]) -> Editor {
  lines = rows.map(row => row.line())
  Editor(fixtures.of_rows(lines.map(line => line[..])), (230, 42))
}

fn or_dash(text: Str) -> Str {
  if text.is_empty() { "—" } else { text }
}

fn counted(count: Int, noun: Str) -> Text {
  if count == 1 { "1 {noun}" } else { "{count} {noun}s" }
}

fn title_of(meaning: Meaning) -> Text {
  "{or_dash(meaning.name.spanish)} · {or_dash(meaning.name.english)}"
}

fn sense_line(entry: Entry) -> Text {
  region = entry.place?.text else "(no region)"
  translations = "{or_dash(entry.spanish.shown)} | {or_dash(entry.english.shown)}"
  "{entry.form.text} | {region} | {translations}"
}

fn is_recorded(entries: [Entry], meaning: Meaning, place: Place) -> Bool {
  name = (meaning.name.spanish[..], meaning.name.english[..])
  model.is_recorded(entries, meaning.ids.map(id => entries[id]), name, place)
}

// There's no such line if the dictionary has no regions.
fn gap_lines(entries: [Entry], meaning: Meaning) -> List<Text> {
  places = model.places_of(entries)
  missing = places.filter(place => not is_recorded(entries, meaning, place))
  if places.is_empty() { return [] }
  if missing.is_empty() { return ["Recorded for every region"] }
  ["Not yet recorded for {missing.map(place => place.text).join(", ")}"]
}

fn meaning_line(entries: [Entry], meaning: Meaning) -> Text {
  forms = Set.of(meaning.ids.map(id => entries[id].form.text)).keys().join(", ")
  "{or_dash(meaning.name.spanish)} | {or_dash(meaning.name.english)} | {forms}"
}

// Returns each filter's title, in the dialog's order, with those of the meanings that it admits.
fn choices_of(entries: [Entry], meanings: [Meaning]) -> List<(Text, List<Meaning>)> {
  places = model.places_of(entries)
  var choices: List<(Text, List<Meaning>)> = [("All regions", meanings)]
  for place in places {
    gaps = meanings
      .filter(meaning => not is_recorded(entries, meaning, place))
      .sorted_by(meaning => -places.count(other => is_recorded(entries, meaning, other)))
    choices.push(("Not yet recorded for {place.text}", gaps))
  }

  for place in places {
    recorded = meanings.filter(meaning => is_recorded(entries, meaning, place))
    choices.push(("Recorded for {place.text}", recorded))
  }

  choices
}

// Checks that the list has just these meanings, in this order, and goes through their previews.
fn check_list(edit editor: Editor, entries: [Entry], title: Str, meanings: [Meaning]) {
  listed = editor.panel("{title}: {counted(meanings.size, "meaning")}")
  if meanings.is_empty() {
    expect listed == ["Nothing was found."]
    return
  }

  expect listed[1..] == meanings.map(meaning => meaning_line(entries, meaning))

  for meaning in meanings {
    var senses = meaning.ids.map(id => sense_line(entries[id]))
    if senses.size > 5 { senses = senses[..4] + ["and {senses.size - 4} more"] }
    expect editor.panel(title_of(meaning)) == gap_lines(entries, meaning) + senses
    editor.press(down)
  }
}

test "the lists, counts and gaps on the screen are those that the rules give" (rows: model.Rows) {
  entries = model.entries_of(rows)
  var editor = editor_of(rows)
  meanings = editor.state.book.meanings
  expect meanings.flat_map(meaning => meaning.ids).sorted()
    == List.filled_by(entries.size, id => Size(id))

  choices = choices_of(entries, meanings)
  for (title, listed) in choices {
    check_list(edit editor, entries, title, listed)
    editor.press("\t")
    expect editor.panel("Filter by region")
      == choices.map(((each, admitted)) => "{each} | {counted(admitted.size, "meaning")}")
    editor.press("{down}\r")
  }
}

test "a search lists the meanings with that word or translation, if the filter admits them" (
  rows: model.Rows,
) {
  entries = model.entries_of(rows)
  query = each("killa", "lluvia", "water", "pie")
  var editor = editor_of(rows)
  editor.press(query)
  found =
    editor.state.book.meanings.filter(meaning => meaning.ids.any(id => entries[id].has(query)))

  for (title, listed) in choices_of(entries, found) {
    shown = editor.panel("{title}: {counted(listed.size, "meaning")}")

    // The order is by fit, which search.tests checks, and the last cell says where the match was.
    expect shown[1..].map(line => Text(line.cut_last('|').0.trim())).sorted()
      == listed.map(meaning => meaning_line(entries, meaning)).sorted()
    editor.press("\t{down}\r")
  }
}

test "a saved list has the meanings on the screen, in order, with their senses as recorded" (
  rows: model.Rows,
) {
  run_as_written()
  entries = model.entries_of(rows)
  var editor = editor_of(rows)
  editor.press(each("", "killa", "agua", "pie"))
  meanings = editor.state.book.meanings
  for place in model.places_of(entries) {
    editor.press("\t{down}\r{save}")
    listed = editor.state.hits.map(hit => meanings[hit.meaning])
    shown = editor.panel("Not yet recorded for {place.text}: {counted(listed.size, "meaning")}")
    expect shown[1..].map(line => line.split_text(" | ").list()[..3].join(" | "))
      == listed.map(meaning => meaning_line(entries, meaning))

    saved = csv.rows(io.read_text("./{place.text}.csv"), ',')
    expect saved[1..] == listed.map(meaning => saved_row(entries, meaning))
  }
}

fn saved_row(entries: [Entry], meaning: Meaning) -> List<Text> {
  senses = meaning.ids.sorted().map(id => name_of(entries[id]))
  [meaning.name.spanish, meaning.name.english, senses.join("; ")]
}

// Returns the senses that are listed when this one is open: itself, the rest of its meaning and
// then its other neighbors, each by score.
fn listed_with(entries: [Entry], meaning: Meaning, id: Size) -> List<Size> {
  List
    .filled_by(entries.size, other => Size(other))
    .filter(other => {
      meaning.ids.has(other) or not model.shared(entries, entries[id], entries[other]).is_empty()
    })
    .sorted_by(other => {
      score = model.score(model.shared(entries, entries[id], entries[other]))
      (other != id, not meaning.ids.has(other), -score)
    })
}

fn link_cells(evidence: [Shared], is_in_meaning: Bool) -> Text {
  if evidence.is_empty() { return "same meaning" }
  label = if model.only_language(evidence) is not none {
    "tentative"
  } else if is_in_meaning {
    "same meaning"
  } else {
    "related"
  }

  "{label} | {model.score(evidence)}"
}

fn name_of(entry: Entry) -> Text { "{entry.form.text} ({entry.place?.text else "no region"})" }

fn source_line(entry: Entry) -> Text {
  translations = "{or_dash(entry.spanish.shown)} · {or_dash(entry.english.shown)}"
  "{name_of(entry)} | {translations} | line {entry.line}"
}

fn evidence_lines(evidence: [Shared]) -> List<Text> {
  verdict = match model.only_language(evidence) {
    some(language) => "Tentative: only {language} supports it."
    none => "Both languages agree, so the points count twice."
  }

  [verdict] + evidence.map(item => {
    extent = if item.is_whole { "whole translation" } else { "part of a translation" }
    "+{item.points} {item.language} {item.term} | {extent}, in {item.uses} senses"
  })
}

// The other meanings start after this sense's own, and wrap around.
fn also_means(entries: [Entry], meanings: [Meaning], id: Size) -> Text {
  own = meanings.find_where(meaning => meaning.ids.has(id)) else panic("it has no meaning")
  var titles = List<Text>()
  for meaning in meanings[own + 1..] + meanings[..own] {
    members = meaning.ids.map(member => entries[member])
    if not members.any(member => member.form.key == entries[id].form.key) { continue }
    regions = model.regions_to_name(entries, members, entries[id])
    titles.push(title_of(meaning) + if regions.is_empty() { "" } else { " ({regions.join(", ")})" })
  }

  if titles.is_empty() { "" } else { "{entries[id].form.text} also means: {titles.join("; ")}" }
}

// Checks the screen of a sense that has just been opened, and the evidence for each of its links.
fn check_visit(edit editor: Editor, entries: [Entry], meaning: Meaning, id: Size) {
  entry = entries[id]
  heading =
    ["{title_of(meaning)} | {counted(meaning.ids.size, "sense")}"] + gap_lines(entries, meaning)
  above_list = editor.screen.cut_text("╭").0.lines().map(cells_of)
  expect above_list[..heading.size] == heading
  expect above_list[heading.size..].join(" ") == also_means(entries, editor.state.book.meanings, id)

  others = listed_with(entries, meaning, id)[1..]
  expect editor.panel("Linked to {name_of(entry)}")[1..]
    == ["{sense_line(entry)} | this word"] + others.map(other => {
      evidence = model.shared(entries, entry, entries[other])
      "{sense_line(entries[other])} | {link_cells(evidence, meaning.ids.has(other))}"
    })

  if others.is_empty() {
    expect editor.panel("This word")
      == [source_line(entry), "No other sense shares a term with it."]
  }

  for other in others {
    source = source_line(entries[other])
    evidence = model.shared(entries, entry, entries[other])
    if evidence.is_empty() {
      expect editor.panel("The same spelling, with no translation") == [source]
    } else {
      expect editor.panel("Evidence for the link to {entry.form.text}")
        == [source] + evidence_lines(evidence)
    }

    editor.press(down)
  }
}

test "every sense can be opened, and shows the links and evidence that the rules give" (
  rows: model.Rows,
) {
  entries = model.entries_of(rows)
  var editor = editor_of(rows)
  for meaning in copy editor.state.book.meanings {
    editor.press("\r")
    first = meaning.ids[0]
    check_visit(edit editor, entries, meaning, first)

    for at, id in listed_with(entries, meaning, first)[..meaning.ids.size] {
      if id == first { continue }
      editor.press("{home}{down.repeat(at)}\r")
      check_visit(edit editor, entries, meaning, id)
      editor.press(left)
    }

    editor.press("/{down}")
  }
}
