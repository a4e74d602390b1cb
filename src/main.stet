// thesaurus FILE [DECISIONS]
//
// Loads a Quechua dictionary, and lets an editor browse it by meaning and correct its grouping.
import cli
import io
import screen_io { ScreenIo }
import system
import terminal
import extra/term_ui as ui
import ./app { App }
import ./decision_file
import ./dictionary
import ./gap_list
import ./thesaurus { Thesaurus }
import ./view

// Browses a Quechua dictionary by meaning.
data Options {
  file: cli.File,  // a CSV or TSV table with the columns quechua, region, spanish and english
  // a CSV table that keeps what the editor decides, which is made if it's missing
  decisions: cli.File?,
}

Options is cli.Cli { file as "FILE", decisions as "DECISIONS" }

// Nothing but a save of the decisions or of a list changes a file, and browsing never saves.
claim never uses files except [files.read, decision_file.DecisionFile.save, gap_list.save]
claim never uses decision_file.DecisionFile.save except [App.decide, App.withdraw]
claim never uses gap_list.save except [App.save_list]

// How long the program has to finish after a signal such as SIGTERM.
const time_to_stop = 5s

// Takes over the terminal, runs the view until it ends, and then puts the terminal back.
fn run_on_screen(take start: App) -> ui.Ending {
  var state = start
  (ending, received) = terminal.full_screen(time_to_stop, screen => with ScreenIo = screen.io() {
    ui.run(edit state, (edit draft, edit provider) => with ui.View = edit provider {
      view.show(edit draft)
    })
  })

  // If a signal stopped the program, it exits by that signal once main has returned.
  if received is some(signal) { Signals.exit_with_signal(signal) }
  ending
}

fn main() -> u8 {
  options = cli.read<Options>("thesaurus") catch e { return cli.report(e) }
  path = options.file.path()
  senses = dictionary.parse(io.read_text(path)) catch e {
    return io.report(1, "thesaurus: can't load the dictionary: {system.unquoted_line("{e}")}")
  }

  file = options.decisions.map(named => decision_file.load(named.path())) catch e {
    message = if e is decision_file.Linked(_) { "{e}" } else { "can't load the decisions: {e}" }
    return io.report(1, "thesaurus: {system.unquoted_line(message)}")
  }

  book = Thesaurus(senses)
  start = if file is some(loaded) { App.with_file(book, path, loaded) } else { App.new(book, path) }
  ending = run_on_screen(start) catch e {
    return io.report(1, "thesaurus: can't use the terminal: {e}")
  }

  match ending {
    :quit => 0
    :interrupted => 130  // as a shell reports Ctrl-C
  }
}
