// partsfit FILE
//
// Opens the sheet in FILE on the terminal.
import cli
import io
import screen_io { ScreenIo }
import terminal
import extra/term_ui as ui
import ./app { App }
import ./sheet_file
import ./view

// Finds the chain of dimensions behind each gap in an assembly, and says which tolerance is worth
// tightening. The sheet is kept in FILE, which is created if it's missing.
data Options { file: cli.File }

Options is cli.Cli { file as "FILE" }

// How long the program has to finish after a signal such as SIGTERM.
const time_to_stop = 5s

// Takes over the terminal, runs the view until it ends, and then puts the terminal back.
fn run_on_screen(edit app: App) -> ui.Ending {
  // No key here uses Alt, so a key that quickly follows Esc counts by itself.
  options = ui.Options { uses_alt: false }
  (ending, received) = terminal.full_screen(time_to_stop, screen => with ScreenIo = screen.io() {
    ui.run(edit app, options, (edit draft, edit provider) => with ui.View = edit provider {
      view.show(edit draft)
    })
  })

  // If a signal stopped the program, it exits by that signal once main has returned.
  if received is some(signal) { Signals.exit_with_signal(signal) }
  ending
}

fn main() -> u8 {
  options = cli.read<Options>("partsfit") catch e { return cli.report(e) }
  (_, sheet) = sheet_file.open(options.file.path()) catch e {
    return io.report(1, "partsfit: can't read the sheet: {e}")
  }

  var app = App.new(sheet)
  ending = run_on_screen(edit app) catch e {
    return io.report(1, "partsfit: can't use the terminal: {e}")
  }

  match ending {
    :quit => 0
    :interrupted => 130  // as a shell reports Ctrl-C
  }
}
