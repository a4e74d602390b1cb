// These tests run the real main on a fake terminal. Time is simulated, so waiting takes no time.
import sockets { FakeSignals }
import system { FakeDisk, FakeEnv, FakeLog, FakeStdin, FakeStdout }
import unix { FakeTerminal }
import ./fixtures
import ./keys

fn disk_with_dictionary() -> FakeDisk {
  var disk = FakeDisk.new()
  disk.files["senses.csv"] = copy "quechua,region,spanish,english\nunu,Cusco,agua,water\n".bytes
  disk
}

with Env = FakeEnv { vars: Map(), arguments: ["senses.csv"] },
  Fs, Disk = disk_with_dictionary(),
  Log = FakeLog.new(),
  Signals = FakeSignals.new(),
  Stdin = FakeStdin { input: [], stays_open: true },
  Stdout, Console = FakeStdout.new(),
  Terminal = FakeTerminal.new()

test "Ctrl-Q quits, and the terminal is put back" {
  // If the key were lost, the program would rightly keep running.
  run_as_written()
  Stdin.after(2s, keys.quit)
  expect main() == 0 and Terminal.mode is :normal
  expect Stdout.out.contains("unu")
}

test "q quits from a meaning, and no file is written" {
  run_as_written()
  Fs.files["senses.csv"] = fixtures.sample_text().into_bytes()
  Stdin.after(1s, "laqhi\r\r{keys.backspace}{keys.backspace}\rq")
  expect main() == 0 and Fs.files.keys() == ["senses.csv"]
}

test "Ctrl-C isn't a success" {
  run_as_written()
  Stdin.after(1s, keys.interrupt)
  expect main() == 130
}

test "the terminal is put back after SIGTERM" {
  run_as_written()  // If the signal were lost, the program would rightly keep running.
  Signals.after(1s, :term)
  _ = main()
  expect Terminal.mode is :normal and Signals.exit_signal == :term
}

test "it says so if there's no terminal" {
  Terminal.attached = false
  expect main() == 1 and Log.lines.any(line => line.contains("can't use the terminal"))
}

test "a file that can't be loaded is reported with the reason" {
  run_as_written()
  (contents, reason) = each(
    (copy "quechua,region,spanish,english\n,Cusco,agua,water".bytes, "line 2: there's no Quechua"),
    (copy "quechua,region,spanish,english\nunu,Cusco,agua".bytes, "line 2"),
    (
      copy "quechua,region,spanish,english\npukyu,,\"ojo,spring\ntuqu,,tubo de 2\",pipe".bytes,
      "line 2: a quote may have been left open",
    ),
    (
      copy "quechua,region,spanish,english\nunu,Cusco,agua,water\nnina,\"\"\"\",fuego,fire".bytes,
      "line 3: a ditto mark",
    ),
    (copy "quechua,region,spanish\n".bytes, "no column named english"),
    (concat(["quechua,region,spanish,english\nwata,Cusco,a", [0xf1], "o,year"]), "UTF-8"),
  )
  Fs.files["senses.csv"] = contents
  Stdin.after(1s, keys.quit)  // If the file did load, the program would wait for a key.
  expect main() == 1 and Log.lines.any(line => line.contains(reason))
}

test "a stray quote is reported where the table stops making sense, and a ditto mark on its row" {
  run_as_written()
  top = fixtures.dictionary_top
  (contents, reason): (Text, Text) = each(
    (
      top + "unu,Cusco,\"agua,water\nnina,Puno,fuego,fire\np\"aqcha,Cusco,cascada,waterfall\n",
      "there's text after a cell's closing quote, on line 4"
        + " (a quote inside a quoted cell has to be doubled)",
    ),
    (
      top.replace("\n", ",source\n")
        + "unu,Cusco,agua,water,\"\nyaku,Puno,agua,water,x\nnina,Puno,fuego,fire,\"\n",
      "line 2: a ditto mark would hide the rows below, so write it out",
    ),
    (
      top + "unu,Cusco,agua,water\n,”,fuego,fire\n",
      "line 3: a ditto mark isn't read as the cell above, so write it out",
    ),
  )
  Fs.files["senses.csv"] = copy contents.bytes
  expect main() == 1 and Log.lines == ["thesaurus: can't load the dictionary: {reason}"]
}

test "a missing file is reported" {
  run_as_written()
  _ = Fs.files.swap_remove("senses.csv")
  expect main() == 1 and Log.lines.any(line => line.contains("no such file"))
}
