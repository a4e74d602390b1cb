// Runs the real main and saves decisions and lists, on a simulated machine that can fail.
import sim
import extra/tui
import server/scenarios {
  HostProcess, becomes_true, read_file, run_command, start_command, write_file,
}
import ./fixtures { decisions_text, laqhi_row, list_top, pukyu_row }
import ./keys { clear_line, down, review, save }
import ./main

const join_pukyu = "pukyu\r{down}j"
const join_laqhi = "laqhi\rj"

fn screen(app: HostProcess) -> Text {
  var pane = tui.Pane.new(80, 24, 0)
  _ = pane.push(app.terminal_output().bytes)
  pane.frame(0).text()
}

// Types the keys, and waits for the screen to show the text.
fn press(app: HostProcess, typed: Str, expected: Str) {
  app.type_text(typed)
  expect becomes_true(1s, () => screen(app).contains(expected))
}

fn start(expected: Str) -> HostProcess {
  app = start_command("senses.csv decisions.csv", has_terminal: true)
  press(app, "", expected)
  app
}

fn quit(app: HostProcess) {
  app.type_text(keys.quit)
  expect app.wait_for_exit(1s) == 0
}

// Runs the scene with the sample as its dictionary, which has to stay as it is.
fn with_sample(scene: fn()) {
  scenarios.run(main.main, autostart: false, () => {
    write_file("senses.csv", fixtures.sample_text())
    scene()
    expect read_file("senses.csv") == fixtures.sample_text()
  })
}

test "a file that isn't a table of decisions stops the program, and is left as it was"
    with scenarios {
  (name, reason) = each(("senses.csv", "line 1: the headings"), ("maybe.csv", "line 2: a row"))
  with_sample(() => {
    contents = decisions_text([pukyu_row.replace("same", "maybe")])
    write_file("maybe.csv", contents)
    result = run_command("senses.csv {name}")
    expect result.exit_code == 1 and result.stderr.contains("can't load the decisions: {reason}")
    expect read_file("maybe.csv") == contents
  })
}

test "browsing alone makes no file" with scenarios {
  with_sample(() => {
    app = start("59 meanings")
    press(app, "pukyu\r{review}", "Nothing has been decided")
    quit(app)
    expect read_file("decisions.csv") is none
  })
}

test "with the filters or the decisions open, Ctrl-Q quits and q doesn't" with scenarios {
  (opening, title) = each(("\t", "Filter by region"), (review, "the newest first"))
  with_sample(() => {
    app = start("59 meanings")
    press(app, opening, title)
    app.type_text("q")
    expect app.wait_for_exit(1s) is none
    quit(app)
    expect read_file("decisions.csv") is none
  })
}

test "a decision that was shown outlasts a kill or a power cut" with scenarios {
  is_power_cut = each(false, true)
  with_sample(() => {
    app = start("59 meanings")
    press(app, join_pukyu, "✓")
    if is_power_cut { scenarios.power_loss() } else { app.signal(:kill) }
    expect read_file("decisions.csv") == decisions_text([pukyu_row])
    quit(start("58 meanings"))
  })
}

const most_operations = 40

test "a kill at any point in a save loses no decision that was shown" with scenarios {
  operation = each(1..=most_operations)
  with_sample(() => {
    write_file("decisions.csv", decisions_text([pukyu_row]))
    app = start("58 meanings")
    (was_shown, killed) = sim.pause_at_file_operation(
      operation,
      1m,
      () => {
        app.type_text(join_laqhi)
        becomes_true(1s, () => screen(app).contains("✓"))
      },
      _ => app.signal(:kill),
    )

    if operation == most_operations { expect killed is none }  // So no operation was left out.
    if killed is none { quit(app) }
    is_saved = read_file("decisions.csv") == decisions_text([pukyu_row, laqhi_row])
    expect is_saved or (not was_shown and read_file("decisions.csv") == decisions_text([pukyu_row]))

    // Nothing that the kill left behind gets in the next run's way.
    again = start(if is_saved { "57 meanings" } else { "58 meanings" })
    press(again, join_laqhi, "✓")
    expect read_file("decisions.csv") == decisions_text([pukyu_row, laqhi_row])
    quit(again)
  })
}

test "a full or failing disk changes nothing, and the screen says so" with scenarios {
  fault: scenarios.DiskFault = each(:full, :error)
  with_sample(() => {
    write_file("decisions.csv", decisions_text([pukyu_row]))
    app = start("58 meanings")
    scenarios.set_disk_fault(fault)
    press(app, join_laqhi, "Not saved")
    expect not screen(app).contains("✓")
    scenarios.set_disk_fault(:ok)
    expect read_file("decisions.csv") == decisions_text([pukyu_row])
    press(app, "j", "✓")
    quit(app)
  })
}

test "of two programs that decide at once, one is told that the file has changed" with scenarios {
  operation = each(1..=most_operations)
  with_sample(() => {
    (first, second) = (start("59 meanings"), start("59 meanings"))
    _ = sim.pause_at_file_operation(
      operation,
      1m,
      () => {
        first.type_text(join_pukyu)
        scenarios.wait(100ms)
      },
      _ => second.type_text(join_laqhi),
    )

    second.type_text("/{clear_line}{join_laqhi}")
    scenarios.wait(1s)
    (winner, loser, row) = if screen(first).contains("✓") {
      (first, second, pukyu_row)
    } else {
      (second, first, laqhi_row)
    }

    expect screen(winner).contains("✓") and read_file("decisions.csv") == decisions_text([row])
    expect screen(loser).contains("the file has changed") and not screen(loser).contains("✓")
    press(loser, "/{clear_line}", "59 meanings")
    for app in [first, second] { quit(app) }
  })
}

const love_list = list_top + "amar,love,kuyay (Ayacucho); kuyay (Áncash)\n"
const page_list = list_top + "página,page,panka (Imbabura)\n"

fn search_gaps_of_cusco(app: HostProcess, query: Str) {
  press(app, "\t{down.repeat(4)}\r{query}", "Not yet recorded for Cusco: 1 meaning")
}

test "a list doesn't replace a file that the program was started with" with scenarios {
  (arguments, contents, reason) = each(
    ("Cusco.csv", fixtures.sample_text(), "Cusco.csv is the dictionary"),
    ("Cusco.csv decisions.csv", fixtures.sample_text(), "Cusco.csv is the dictionary"),
    ("senses.csv Cusco.csv", decisions_text([pukyu_row]), "Cusco.csv is the file of decisions"),
  )
  with_sample(() => {
    write_file("Cusco.csv", contents)
    app = start_command(arguments, has_terminal: true)
    press(app, "", "All regions")
    search_gaps_of_cusco(app, "page")
    press(app, save, "Not saved: {reason}")
    quit(app)
    expect read_file("Cusco.csv") == contents
  })
}

test "a list doesn't replace the decisions of an earlier session" with scenarios {
  with_sample(() => {
    earlier = start_command("senses.csv Cusco.csv", has_terminal: true)
    press(earlier, "", "59 meanings")
    press(earlier, join_laqhi, "✓")
    quit(earlier)

    app = start_command("senses.csv", has_terminal: true)
    press(app, "", "59 meanings")
    search_gaps_of_cusco(app, "page")
    press(app, save, "Not saved: Cusco.csv isn't a list")
    quit(app)
    expect read_file("Cusco.csv") == decisions_text([laqhi_row])
  })
}

test "a kill or a power cut at any point in a save leaves a whole list" with scenarios {
  operation = each(1..=most_operations)
  is_power_cut = each(false, true)
  with_sample(() => {
    write_file("Cusco.csv", love_list)
    app = start("59 meanings")
    search_gaps_of_cusco(app, "page")
    (was_shown, killed) = sim.pause_at_file_operation(
      operation,
      1m,
      () => {
        app.type_text(save)
        becomes_true(1s, () => screen(app).contains("was saved"))
      },
      _ => app.signal(:kill),
    )

    if operation == most_operations { expect killed is none }  // So no operation was left out.
    if is_power_cut { scenarios.power_loss() } else if killed is none { quit(app) }
    expect read_file("Cusco.csv") == page_list
      or (not was_shown and read_file("Cusco.csv") == love_list)

    again = start("59 meanings")
    search_gaps_of_cusco(again, "page")
    press(again, save, "was saved")
    expect read_file("Cusco.csv") == page_list
    quit(again)
  })
}

test "a full or failing disk leaves the earlier list whole, and the screen says so" with scenarios {
  fault: scenarios.DiskFault = each(:full, :error)
  with_sample(() => {
    write_file("Cusco.csv", love_list)
    app = start("59 meanings")
    search_gaps_of_cusco(app, "page")
    scenarios.set_disk_fault(fault)
    press(app, save, "Not saved")
    scenarios.set_disk_fault(:ok)
    expect read_file("Cusco.csv") == love_list
    press(app, save, "was saved")
    expect read_file("Cusco.csv") == page_list and not screen(app).contains("Not saved")
    quit(app)
  })
}

test "two programs that save a list at once leave one of the two, whole" with scenarios {
  operation = each(1..=most_operations)
  with_sample(() => {
    (first, second) = (start("59 meanings"), start("59 meanings"))
    search_gaps_of_cusco(first, "love")
    search_gaps_of_cusco(second, "page")
    (_, overlapped) = sim.pause_at_file_operation(
      operation,
      1m,
      () => {
        first.type_text(save)
        scenarios.wait(100ms)
      },
      _ => second.type_text(save),
    )

    if overlapped is none { second.type_text(save) }
    for app in [first, second] { press(app, "", "was saved") }
    expect read_file("Cusco.csv") == love_list or read_file("Cusco.csv") == page_list
    for app in [first, second] { quit(app) }
  })
}

test "a list and a decision that are saved to one file at once never replace each other"
    with scenarios {
  operation = each(1..=most_operations)
  is_list_first = each(false, true)
  with_sample(() => {
    (lister, decider) =
      (start("59 meanings"), start_command("senses.csv Cusco.csv", has_terminal: true))
    press(decider, "", "59 meanings")
    search_gaps_of_cusco(lister, "page")
    var turns = [(lister, save), (decider, join_laqhi)]
    if not is_list_first { turns.reverse() }
    [(first, first_keys), (second, second_keys)] = turns
    (_, overlapped) = sim.pause_at_file_operation(
      operation,
      1m,
      () => {
        first.type_text(first_keys)
        scenarios.wait(100ms)
      },
      _ => second.type_text(second_keys),
    )

    if operation == most_operations { expect overlapped is none }  // So no operation was left out.
    if overlapped is none { second.type_text(second_keys) }
    scenarios.wait(1s)
    is_decided = screen(decider).contains("✓")
    expect read_file("Cusco.csv")
      == if is_decided { decisions_text([laqhi_row]) } else { page_list }
    expect screen(lister).contains(if is_decided { "Not saved" } else { "was saved" })
    for app in [lister, decider] { quit(app) }
  })
}
