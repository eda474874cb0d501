// Looks at each key before the pages do, to tell Esc from Alt and to keep Alt keys from them.
import extra/term_ui as ui
import extra/tui { Event }
import ../app { App }

// A terminal sends Alt and a key as Esc and that key. The library joins those, except for Alt-Esc,
// which it reports as two Escs at once. So an Esc only counts once nothing has come with it.
pub const escape_delay = 1ms

type Meaning =
  // Esc, unless something comes with it.
  | maybe_escape
  // A second Esc, which makes the two Alt-Esc.
  | alt_escape
  // Any other key that comes with an Esc, and so was pressed with Alt.
  | rest_of_alt_key
  // An Alt key that the library has joined.
  | alt_key
  | ordinary

fn meaning_of(event: Event, follows_escape: Bool) -> Meaning {
  match (event, follows_escape) {
    (:key(:escape, :plain), false) => :maybe_escape
    (:key(:escape, :plain), true) => :alt_escape
    (_, true) => :rest_of_alt_key
    (:key(_, mods), false) if mods.has_alt => :alt_key
    else => :ordinary
  }
}

pub fn intercept(edit app: App) {
  ui.intercept_keys(event => {
    meaning = meaning_of(event, app.has_pending_escape)
    app.has_pending_escape = meaning is :maybe_escape
    if meaning is :ordinary { app.notice.clear() }

    is_in_field = app.form is not none and app.question is none
    is_passed_on = match meaning {
      :maybe_escape | :alt_escape | :rest_of_alt_key => false
      :alt_key => is_in_field and edits_by_word(event)
      :ordinary => true
    }

    not is_passed_on
  })

  if app.has_pending_escape and ui.after("escape", escape_delay) {
    app.has_pending_escape = false
    app.go_back()
  }
}

fn edits_by_word(event: Event) -> Bool {
  event is :key(:char('b' | 'f' | 'd') | :backspace | :left | :right, :alt)
}

// Names Esc among the keys at the foot. `intercept` is what handles it.
pub fn list_escape(help: Str) { _ = ui.is_pressed(:escape, help: help) }
