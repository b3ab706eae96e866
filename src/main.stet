// raise FOLDER
//
// Loads a volunteer radio network from the three CSV files in FOLDER, and browses it.
import cli
import io
import printf
import screen_io { ScreenIo }
import terminal
import time
import extra/term_ui as ui
import ./app { App }
import ./load
import ./sheet
import ./view

// Shows who can raise whom. FOLDER holds radios.csv, repeaters.csv and tests.csv.
data Options { folder: cli.File }

Options is cli.Cli { folder as "FOLDER" }

// How long the program has to finish after a signal such as SIGTERM.
const time_to_stop = 5s

// No key needs Alt, so Esc is always Esc, even if another key follows it at once.
const ui_options = ui.Options { uses_alt: false }

// Takes over the terminal, runs the view until it ends, and then puts the terminal back.
fn run_on_screen(edit app: App) -> ui.Ending {
  (ending, received) = terminal.full_screen(time_to_stop, screen => with ScreenIo = screen.io() {
    ui.run(edit app, ui_options, (edit draft, edit provider) => with ui.View = edit provider {
      view.show(edit draft)
    })
  })

  // If a signal stopped the program, it exits by that signal once main has returned.
  if received is some(signal) { Signals.exit_with_signal(signal) }
  ending
}

fn read_file(folder: Path, name: Str) -> Text { sheet.decode(name, io.read("{folder}/{name}")) }

fn read_folder(folder: Path) -> load.Loaded {
  files = load.Files {
    radios: read_file(folder, load.radios_file),
    repeaters: read_file(folder, load.repeaters_file),
    tests: read_file(folder, load.tests_file),
  }

  load.read(files, time.date(Clock.now()))
}

fn main() -> u8 {
  options = cli.read<Options>("raise") catch e { return cli.report(e) }
  loaded = read_folder(options.folder.path()) catch e {
    match e {
      io.Error(reason) => io.print_error("raise: {reason.unquoted()}")
      sheet.Problems(problems) => for problem in problems.all {
        io.print_error("raise: {printf.replace_control_chars(problem.text())}")
      }
    }

    return 1
  }

  var app = App.new(loaded)
  ending = run_on_screen(edit app) catch e {
    return io.report(1, "raise: can't use the terminal: {e}")
  }

  match ending {
    :quit => 0
    :interrupted => 130  // as a shell reports Ctrl-C
  }
}
