// Runs the whole program on a simulated machine, whose disk and power can fail.
import json
import extra/tui
import server/scenarios { HostProcess, becomes_true, start_command }
import ./main as program
import ./samples { steam_valve_json }
import ./sheet { Sheet }

const file_name = "valve.json"

// Plays the scene on a machine that has a sheet's file with these contents.
pub fn run_on(contents: [u8], scene: fn()) {
  scenarios.run(program.main, autostart: false, files: [(file_name, contents)], () => scene())
}

// Starts the program, and waits for its first screen, which has this text.
pub fn start(expected: Str) -> HostProcess {
  app = start_command(file_name, has_terminal: true)
  press(app, "", expected)
  app
}

// Plays the scene once the program has opened the sample valve.
pub fn run_on_valve(scene: fn(HostProcess)) {
  run_on(steam_valve_json, () => scene(start("Seat lift")))
}

pub fn screen(app: HostProcess) -> Text {
  var pane = tui.Pane.new(80, 24, 0)
  _ = pane.push(app.terminal_output().bytes)
  pane.frame(0).text()
}

// Types the keys, and waits for the screen to show the text.
pub fn press(app: HostProcess, keys: Str, expected: Str) {
  app.type_text(keys)
  expect becomes_true(1s, () => screen(app).contains(expected))
}

pub fn file_holds(contents: [u8]) -> Bool { scenarios.read_file_bytes(file_name) == contents }

pub fn is_valve_untouched() -> Bool { file_holds(steam_valve_json) }

pub fn sheet_on_disk() -> Sheet {
  contents = scenarios.read_file_bytes(file_name) else panic("the file is gone")
  json.decode<Sheet>(contents)
}

pub fn gaps_on_disk() -> Size { sheet_on_disk().gaps.size }
