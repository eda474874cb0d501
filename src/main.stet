// partsfit FILE
//
// Opens the sheet in FILE on the terminal, and saves it after each change.
import cli
import io
import screen_io { ScreenIo }
import system
import terminal
import extra/term_ui as ui
import ./app { App }
import ./sheet_file { SheetFile }
import ./view

// Finds the chain of dimensions behind each gap in an assembly, and says which tolerance is worth
// tightening. The sheet is kept in FILE, which is created if it's missing.
data Options { file: cli.File }

Options is cli.Cli { file as "FILE" }

// How long the program has to finish after a signal such as SIGTERM.
const time_to_stop = 5s

const save_retry_interval = 5s

// Nothing writes a file but the save that first looks at what's there.
claim never uses files except [sheet_file.open, SheetFile.save]

type State { app: App, file: SheetFile, saved_revision: Size = 0 }

fn State.save(edit self) {
  // A change counts as saved only if the present sheet was, and otherwise the problem is shown.
  claim @saved_revision == @app.revision or @app.save_problem is not none
  claim if @saved_revision != old @saved_revision { SheetFile.save returned _ }
  claim before SheetFile.save(_, sheet) { sheet == old @app.sheet() }

  if @saved_revision == @app.revision { return }
  @file.save(@app.sheet()) catch e {
    @app.save_problem = "{e}"
    return
  }

  @saved_revision = @app.revision
  @app.save_problem = none
}

fn autosave(edit state: State) {
  if ui.has_changed("revision", "{state.app.revision}") { state.save() }
  if state.app.save_problem is not none and ui.every("retry", save_retry_interval) { state.save() }
}

// Takes over the terminal, runs the view until it ends, and then puts the terminal back.
fn run_on_screen(edit state: State) -> ui.Ending {
  // Without the mouse, the terminal lets figures be selected and copied.
  options = ui.Options { uses_mouse: false }
  (ending, received) = terminal.full_screen(time_to_stop, screen => with ScreenIo = screen.io() {
    ui.run(edit state, options, (edit draft, edit provider) => with ui.View = edit provider {
      view.show(edit draft.app)
      autosave(edit draft)
    })
  })

  // If a signal stopped the program, it exits by that signal once main has returned.
  if received is some(signal) { Signals.exit_with_signal(signal) }
  ending
}

pub fn main() -> u8 {
  options = cli.read<Options>("partsfit") catch e { return cli.report(e) }
  (file, sheet) = sheet_file.open(options.file.path()) catch e {
    return io.report(1, "partsfit: can't read the sheet: {e}")
  }

  var state = State { app: App.new(sheet), file }
  ending = run_on_screen(edit state) catch e {
    return io.report(1, "partsfit: can't use the terminal: {e}")
  }

  state.save()
  if state.app.save_problem is some(problem) {
    Console.print(sheet_file.to_json(state.app.sheet()))
    reason = system.unquoted_line(problem)
    return io.report(1, "partsfit: can't save the sheet, so it's printed above: {reason}")
  }

  match ending {
    :quit => 0
    :interrupted => 130  // as a shell reports Ctrl-C
  }
}
