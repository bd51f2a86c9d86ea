// five SHEET...
//
// Loads a season's score sheets, and shows them on the terminal until the coach quits.
import cli
import io
import screen_io { ScreenIo }
import system
import terminal
import extra/term_ui as ui
import ./app { App }
import ./loader
import ./view

// Shows how a basketball team scored with chosen players on or off the court.
data Options {
  sheets: Sources,  // a score sheet, or a folder of .txt score sheets
}

type Sources = List<cli.File> where it.size > 0, "name at least one score sheet"

Options is cli.Cli { sheets as "SHEET" }

// How long the program has to finish after a signal such as SIGTERM.
const time_to_stop = 5s

// Takes over the terminal, runs the view until it ends, and then puts the terminal back.
fn run_on_screen(edit app: App, sources: [Path]) -> ui.Ending {
  (ending, received) = terminal.full_screen(time_to_stop, screen => with ScreenIo = screen.io() {
    ui.run(edit app, (edit draft, edit provider) => with ui.View = edit provider {
      view.show(edit draft, () => loader.load(sources, is_again: true))
    })
  })

  // If a signal stopped the program, it exits by that signal once main has returned.
  if received is some(signal) { Signals.exit_with_signal(signal) }
  ending
}

fn main() -> u8 {
  options = cli.read<Options>("five") catch e { return cli.report(e) }
  sources = options.sheets.map(file => file.path())
  loaded = loader.load(sources) catch problems {
    for line in problems.lines { Log.line("five: {system.unquoted_line(line)}") }
    return 1
  }

  var app = App.new(loaded)
  ending = run_on_screen(edit app, sources) catch e {
    return io.report(1, "five: can't use the terminal: {e}")
  }

  match ending {
    :quit => 0
    :interrupted => 130  // as a shell reports Ctrl-C
  }
}
