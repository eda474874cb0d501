// Presses keys and reads the screen, for the tests of every page. A Session runs the view with no
// terminal.
import extra/term_ui as ui
import extra/tui { Frame }
import ../app { App }
import ../keyboard { clear, down }
import ../samples { steam_valve }
import ../sheet { Sheet }
import ../view
import ./keys

// Esc by itself, since `send` pauses at a NUL. With no pause, it's part of an Alt key.
pub const escape = "\x1b\x00"

// Opens the form for the valve's size of 18.3, and goes down this many fields.
pub fn edit_knob_seat(fields: Size) -> Text { "2{down.repeat(5)}e{down.repeat(fields)}{clear}" }

fn draw(edit session: ui.Session, edit app: App) -> Frame {
  session.render((edit provider) => with ui.View = edit provider { view.show(edit app) })
}

// Handles the keys that were sent, and waits for long enough that an Esc at their end counts.
pub fn pause(edit session: ui.Session, edit app: App) -> Frame {
  frame = draw(edit session, edit app)
  if not app.has_pending_escape { return frame }
  session.advance(keys.escape_delay)
  draw(edit session, edit app)
}

// Types into a session that goes on, and so keeps its focus and its scrolling.
pub fn send(edit session: ui.Session, edit app: App, typed: Str) -> Frame {
  (burst, rest) = typed.cut('\x00')
  session.send_keys(burst)
  frame = pause(edit session, edit app)
  if rest is some(later) { send(edit session, edit app, later) } else { frame }
}

// Types into a new session, and returns the screen's rows with each run of spaces made into one.
pub fn type_into(edit app: App, typed: Str, size: (Int, Int) = (80, 24)) -> Text {
  var session = ui.Session.new(size)
  frame = send(edit session, edit app, typed)
  frame.text().lines().map(line => line.words().list().join(" ")).join("\n")
}

pub fn screen_after(sheet: Sheet, typed: Str, size: (Int, Int) = (80, 24)) -> Text {
  var app = App.new(sheet)
  type_into(edit app, typed, size)
}

pub fn valve_after(typed: Str) -> Text { screen_after(steam_valve(), typed) }

// The screen with its styles and its spacing.
pub fn frame_after(sheet: Sheet, typed: Str, size: (Int, Int) = (80, 24)) -> Frame {
  var app = App.new(sheet), session = ui.Session.new(size)
  send(edit session, edit app, typed)
}

// The screen's rows as they're spaced, without the panels' sides and scrollbars.
pub fn spaced_rows(sheet: Sheet, typed: Str, size: (Int, Int) = (80, 24)) -> List<Text> {
  frame_after(sheet, typed, size).text().lines().map(row => row.replace("│", "").replace("┃", ""))
}
