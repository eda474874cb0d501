// These tests run the whole program on a simulated machine, whose disk and power can fail.
import json
import extra/tui
import server/scenarios { HostProcess, becomes_true, start_command, wait }
import ./main as program
import ./samples { lopsided_stem, steam_valve_json, stem_and_seals, valve_with_leeway }
import ./sheet { Sheet }
import ./sheet_file

fn screen(app: HostProcess) -> Text {
  var pane = tui.Pane.new(80, 24, 0)
  _ = pane.push(app.terminal_output().bytes)
  pane.frame(0).text()
}

// Types the keys, and waits for the screen to show the text.
fn press(app: HostProcess, keys: Str, expected: Str) {
  app.type_text(keys)
  expect becomes_true(1s, () => screen(app).contains(expected))
}

fn start_on_valve() -> HostProcess {
  app = start_command("valve.json", has_terminal: true)
  press(app, "", "Seat lift")
  app
}

fn sheet_on_disk() -> Sheet {
  contents = scenarios.read_file_bytes("valve.json") else panic("the file is gone")
  json.decode<Sheet>(contents)
}

fn gaps_on_disk() -> Size { sheet_on_disk().gaps.size }

test "a change that's on the screen survives a power cut" with scenarios {
  scenarios.run(program.main, autostart: false, () => {
    scenarios.write_file("valve.json", steam_valve_json)
    press(start_on_valve(), "d", "Deleted Seat lift")
    scenarios.power_loss()
    expect gaps_on_disk() == 4
  })
}

test "a save that failed is tried again" with scenarios {
  scenarios.run(program.main, autostart: false, () => {
    scenarios.write_file("valve.json", steam_valve_json)
    app = start_on_valve()
    scenarios.set_disk_fault(:full)
    press(app, "d", "NOT SAVED")
    scenarios.set_disk_fault(:ok)
    wait(6s)
    expect gaps_on_disk() == 4 and not screen(app).contains("NOT SAVED")
    app.type_text("q")
    expect app.wait_for_exit(1s) == 0
  })
}

test "a second copy doesn't overwrite the first one's work" with scenarios {
  scenarios.run(program.main, autostart: false, () => {
    scenarios.write_file("valve.json", steam_valve_json)
    (first, second) = (start_on_valve(), start_on_valve())
    first.type_text("ddq")
    expect first.wait_for_exit(1s) == 0
    press(second, "d", "NOT SAVED: something else has changed the file")
    second.type_text("q")
    expect second.wait_for_exit(1s) == 1 and gaps_on_disk() == 3
  })
}

test "a change that can't be saved is printed, however the program is stopped" with scenarios {
  scenarios.run(program.main, autostart: false, () => {
    scenarios.write_file("valve.json", steam_valve_json)
    app = start_on_valve()
    scenarios.set_disk_fault(:full)
    press(app, "m\x157.25\r", "NOT SAVED")
    match each("Ctrl-C", "SIGTERM", "SIGHUP") {
      "Ctrl-C" => app.type_text("\x03")
      "SIGTERM" => app.signal(:term)
      else => app.signal(:hup)
    }

    expect app.wait_for_exit(10s) != 0
    expect app.terminal_output().contains(`"budget": 7.25`)
    expect scenarios.read_file_bytes("valve.json") == steam_valve_json
  })
}

test "a save that failed is tried once more when a signal stops the program" with scenarios {
  scenarios.run(program.main, autostart: false, () => {
    scenarios.write_file("valve.json", steam_valve_json)
    app = start_on_valve()
    scenarios.set_disk_fault(:full)
    press(app, "d", "NOT SAVED")
    scenarios.set_disk_fault(:ok)
    app.signal(each(:term, :hup))
    _ = app.wait_for_exit(10s)
    expect gaps_on_disk() == 4
  })
}

test "a save that failed is tried once more if the terminal stops working" with scenarios {
  scenarios.run(program.main, autostart: false, () => {
    scenarios.write_file("valve.json", steam_valve_json)
    app = start_on_valve()
    scenarios.set_disk_fault(:full)
    press(app, "d", "NOT SAVED")
    scenarios.set_disk_fault(:ok)
    app.close_output()
    app.type_text("2q")
    expect app.wait_for_exit(2s) == 141 and gaps_on_disk() == 4
  })
}

test "a harmful suggestion reaches the file only after y" with scenarios {
  scenarios.run(program.main, autostart: false, () => {
    original = sheet_file.to_json(lopsided_stem())
    scenarios.write_file("valve.json", original)
    app = start_command("valve.json", has_terminal: true)
    press(app, "", "Lift")
    press(app, "s\r\r", "2 gaps are harmed")
    press(app, "n", "enter accept")
    expect scenarios.read_file("valve.json") == original
    press(app, "\ry", "Tightened 1 tolerance for 1.00")
    expect sheet_on_disk().spent() == 1
    press(app, "u", "9.90 to 10.10")
    expect scenarios.read_file("valve.json") == original
  })
}

test "a bought-in dimension is made here in the file only after y" with scenarios {
  scenarios.run(program.main, autostart: false, () => {
    original = sheet_file.to_json(stem_and_seals())
    scenarios.write_file("valve.json", original)
    app = start_command("valve.json", has_terminal: true)
    press(app, "", "no gaps yet")
    press(app, "2e\x15STEM\r", "could then alter it")
    press(app, "\x1b", "Tolerance  ±0.1")
    expect scenarios.read_file("valve.json") == original
    press(app, "\ry", "Changed a dimension")
    saved = sheet_on_disk()
    expect saved.dimensions[0].part.spelling == "STEM"
      and not saved.is_bought_in(saved.dimensions[0].part)
  })
}

test "a planned size and its leeway are there when the sheet is opened again" with scenarios {
  scenarios.run(program.main, autostart: false, () => {
    scenarios.write_file("valve.json", sheet_file.to_json(valve_with_leeway()))
    app = start_on_valve()
    press(app, "pm\x150\r", "2 afterwards, for 0.00")
    app.type_text("\rq")
    expect app.wait_for_exit(1s) == 0

    again = start_on_valve()
    press(again, "2" + "\x1b[B".repeat(5), "18.28 to 18.48    Leeway  18.20 to 18.50")
    expect sheet_on_disk().dimensions[5].nominal == 18.38
  })
}

test "a harmful plan reaches the file only after y" with scenarios {
  scenarios.run(program.main, autostart: false, () => {
    original = sheet_file.to_json(samples.one_sided_groove(["Room"]))
    scenarios.write_file("valve.json", original)
    app = start_command("valve.json", has_terminal: true)
    press(app, "", "Play")
    press(app, "p\r\r", "1 gap is harmed")
    press(app, "n", "enter accept")
    expect scenarios.read_file("valve.json") == original
    press(app, "\ry", "Accepted the plan for 0.50")
    expect sheet_on_disk().spent() == 0.50
  })
}

test "a centered dimension is saved at once, and is there on opening again" with scenarios {
  scenarios.run(program.main, autostart: false, () => {
    scenarios.write_file("valve.json", steam_valve_json)
    (app, to_groove) = (start_on_valve(), "2" + "\x1b[B".repeat(7))
    press(app, "{to_groove}c", "Centered at 2.25 ±0.05")
    expect sheet_on_disk().dimensions[7].nominal == 2.25
    press(app, "u", "Undone")
    expect sheet_on_disk() == samples.steam_valve()
    app.type_text("cq")
    expect app.wait_for_exit(1s) == 0

    again = start_on_valve()
    press(again, to_groove, "±0.025 for 0.50")
    expect screen(again).contains("2.25  ±0.05")
  })
}

// Types each of these by itself, as a person would. Esc and a key in one text are an Alt key.
fn type_slowly(app: HostProcess, keys: [Str]) {
  for key in keys {
    app.type_text(key)
    wait(100ms)
  }
}

fn is_valve_untouched() -> Bool { scenarios.read_file_bytes("valve.json") == steam_valve_json }

test "Alt-B and Alt-F leave a form open, and Alt-Y doesn't answer a question" with scenarios {
  scenarios.run(program.main, autostart: false, () => {
    scenarios.write_file("valve.json", steam_valve_json)
    app = start_on_valve()
    type_slowly(app, ["2", "\x1b[B".repeat(8), "e", "\x1bb", "\x1bf"])
    expect screen(app).contains("Part       seal") and is_valve_untouched()

    type_slowly(app, ["\x1b"])
    expect not screen(app).contains("Edit dimension") and screen(app).contains("part is bought in")

    type_slowly(app, ["e\x15stem\r", "\x1by"])
    expect screen(app).contains("Move a bought-in dimension?") and is_valve_untouched()
  })
}

test "Alt-Backspace, Alt-Enter and Alt-← keep what's been typed in a form" with scenarios {
  scenarios.run(program.main, autostart: false, () => {
    scenarios.write_file("valve.json", steam_valve_json)
    app = start_on_valve()
    type_slowly(app, ["2aspring\tbdy", "\x1b\x7f", "body f", each("", "\x1b\r", "\x1b\x1b[D")])
    expect screen(app).contains("Part       spring") and screen(app).contains("From       body f")
    expect is_valve_untouched()
  })
}

test "Alt-D closes nothing, and deletes no gap" with scenarios {
  scenarios.run(program.main, autostart: false, () => {
    (key, title) = each(
      ("1", "Gaps, in mm"),
      ("e", "Edit gap"),
      ("m", "Budget"),
      ("s", "Suggestions for Seat lift"),
      ("p", "Plan for the whole assembly"),
      ("?", "Will the Parts Fit"),
    )
    scenarios.write_file("valve.json", steam_valve_json)
    app = start_on_valve()
    type_slowly(app, [key, "\x1bd"])
    expect screen(app).contains(title) and gaps_on_disk() == 5
  })
}

// Every key of a keyboard with Alt, in the ways that terminals send them. Alt-Esc is one of them.
fn alt_keys() -> List<Text> {
  var keys = List.filled_by(128, code => "\x1b{Char(u8(code))}") + ["\x1bé", "\x1b\x1b[Z"]
  for letter in "ABCDHFPQRS".chars {
    keys.extend(["\x1b[1;3{letter}", "\x1b[1;7{letter}", "\x1b\x1bO{letter}"])
  }

  for letter in "ABCDHF".chars { keys.push("\x1b\x1b[{letter}") }
  for number in [2, 3, 5, 6, 15, 24] { keys.extend(["\x1b[{number};3~", "\x1b\x1b[{number}~"]) }
  keys
}

test "outside a form's fields, no Alt key does anything" with scenarios {
  scenarios.run(program.main, autostart: false, () => {
    (sheet, keys) = each(
      (samples.steam_valve(), "\x1b[B"),
      (samples.steam_valve(), "du\t"),
      (samples.steam_valve(), "2\x1b[B"),
      (samples.steam_valve(), "s\x1b[B"),
      (samples.steam_valve(), "p"),
      (samples.steam_valve(), "?"),
      (lopsided_stem(), "s\r"),
      (samples.one_sided_groove(["Room"]), "p\r"),
      (stem_and_seals(), "2e\x15stem\r"),
    )
    scenarios.write_file("valve.json", sheet_file.to_json(sheet))
    app = start_command("valve.json", has_terminal: true)
    type_slowly(app, ["", keys])

    // Nothing is drawn, not even a change of color.
    drawn = app.terminal_output()
    for key in alt_keys() {
      type_slowly(app, [key])
      expect (key, app.terminal_output().size) == (key, drawn.size)
    }

    expect sheet_on_disk() == sheet
    expect app.exit_code() is none
  })
}

test "in a form, no Alt key reaches beyond the field that it's pressed in" with scenarios {
  scenarios.run(program.main, autostart: false, () => {
    (keys, field) =
      each(("2a", "Part  "), ("2e\t", "From  "), ("e\t\t\t", "At least  "), ("sm", "Budget  "))
    scenarios.write_file("valve.json", steam_valve_json)
    app = start_on_valve()
    type_slowly(app, [keys, "\x15one two"])
    before = screen(app)
    expect before.lines().any(row => row.contains(field) and row.contains("one two"))

    // Typing the field afresh brings back the screen, if the cursor is still there.
    for key in alt_keys() {
      type_slowly(app, ["\x1b[D", key, "\x05\x15one two"])
      expect (key, screen(app)) == (key, before)
    }

    expect is_valve_untouched()
  })
}
