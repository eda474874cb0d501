// What's around every page, and the keys that work on all of them.
import extra/term_ui as ui
import ./app { App }
import ./view/gaps

// This runs again after every key, so the state may only change inside a handler.
pub fn show(edit app: App) {
  ui.with_size((_, rows) => gaps.show(edit app, rows))
  if ui.is_pressed(:char('q'), help: "quit") { ui.quit() }
  ui.key_help()
}
