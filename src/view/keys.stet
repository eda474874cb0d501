// Looks at each key before the pages do, to tell Esc from Alt and to keep Alt keys from them.
import extra/term_ui as ui
import extra/tui { Event }
import ../app { App }

// A terminal sends Alt and a key as Esc and that key. The library joins those, except for Alt-Esc,
// which it reports as two Escs at once. So an Esc only counts once nothing has come with it.
pub const escape_delay = 1ms

pub fn intercept(edit app: App) {
  ui.intercept_keys(event => {
    if app.has_pending_escape or event is :key(:escape, :plain) {
      app.has_pending_escape = not app.has_pending_escape
      return true
    }

    if event is :key(_, mods) and mods.has_alt {
      is_in_field = app.form is not none and app.question is none
      return not (is_in_field and edits_by_word(event))
    }

    app.notice.clear()
    false
  })

  if app.has_pending_escape and ui.after("escape", escape_delay) {
    app.has_pending_escape = false
    app.go_back()
  }
}

fn edits_by_word(event: Event) -> Bool {
  event is :key(:char('b' | 'f' | 'd') | :backspace | :left | :right, :alt)
}

// Names Esc among the keys at the foot. `intercept` is what handles it.
pub fn list_escape(help: Str) { _ = ui.is_pressed(:escape, help: help) }
