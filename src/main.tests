// These tests run the real main on a fake terminal. Time is simulated, so waiting takes no time.
import file_details
import sockets { FakeSignals }
import system { FakeDisk, FakeEnv, FakeLog, FakeStdin, FakeStdout }
import unix { FakeTerminal }
import ./samples { steam_valve_json }

with Env = FakeEnv { vars: Map(), arguments: ["valve.json"] },
  Fs, Disk, FileInfo, FileControl = FakeDisk.new(),
  Log = FakeLog.new(),
  Signals = FakeSignals.new(),
  Stdin = FakeStdin { input: [], stays_open: true },
  Stdout, Console = FakeStdout.new(),
  Terminal = FakeTerminal.new()

test "q quits, and the terminal is put back" {
  // If the q were lost, the program would rightly keep running.
  run_as_written()
  Fs.files["valve.json"] = copy steam_valve_json
  Stdin.after(2s, "q")
  expect main() == 0 and Terminal.mode is :normal
  expect Stdout.out.contains("Seat lift")
}

test "Ctrl-C isn't a success" {
  run_as_written()
  Stdin.after(1s, "\x03")
  expect main() == 130
}

test "the terminal is put back after SIGTERM" {
  run_as_written()  // If the signal were lost, the program would rightly keep running.
  Signals.after(1s, :term)
  _ = main()
  expect Terminal.mode is :normal and Signals.exit_signal == :term
}

test "it says so if there's no terminal" {
  Terminal.attached = false
  expect main() == 1 and Log.lines.any(line => line.contains("can't use the terminal"))
}

test "a file that isn't a sheet is left alone" {
  Fs.files["valve.json"] = copy "shopping list".bytes
  Stdin.after(1s, "q")  // A run with damaged arguments opens another file, and needs a way to end.
  expect main() == 1 and Fs.files["valve.json"] == "shopping list"
  expect Log.lines.any(line => line.contains("can't read the sheet"))
}

test "a file with a wrong leeway is refused with the reason, and left alone" {
  run_as_written()
  (leeway, reason) = each(
    (`"smallest": 18.4, "largest": 18.5`, "a size must lie within its leeway"),
    (`"smallest": 18.1, "largest": 18.2`, "a size must lie within its leeway"),
    (`"smallest": 18.5, "largest": 18.2`, "smallest size is above its largest"),
    (`"smallest": 18.2, "largest": 18.5000001`, "leeway.largest"),
    (`"smallest": 18.2`, "largest"),
  )
  contents = steam_valve_json.replace("18.3,", `18.3, "leeway": {` + leeway + "},")
  Fs.files["valve.json"] = copy contents
  expect main() == 1 and Fs.files["valve.json"] == contents
  expect Log.lines.any(line => line.contains(reason))
}

test "a file with a misspelled field is refused with that field's name, and left alone" {
  run_as_written()
  (before, some(after)) = steam_valve_json.utf8_lossy().cut_text("offers") else panic("it has some")
  (contents, field) = each(
    (Text(`{"dimensions":[],"gaps":[],"budgit":3}`), "budgit"),
    ("{before}ofers{after}", "dimensions[0].ofers"),
  )
  Fs.files["valve.json"] = copy contents.bytes
  expect main() == 1 and Fs.files["valve.json"] == contents
  expect Log.lines.any(line => line.contains(field) and line.contains("may be misspelled"))
}

test "a very long name of an unknown field is cut short, and its file is left alone" {
  run_as_written()
  contents = "\{\"{"x".repeat(150)}\": 3}"
  Fs.files["valve.json"] = copy contents.bytes
  expect main() == 1 and Fs.files["valve.json"] == contents
  expect Log.lines.any(line => line.contains("\"{"x".repeat(100)}..."))
}

fn saved_gap_count(path: Path) -> Size { sheet_file.open(path).1.gaps.size }

test "a change that's typed just before quitting is saved" {
  run_as_written()
  Fs.files["valve.json"] = copy steam_valve_json
  Stdin.after(1s, "ddq")
  expect main() == 0 and saved_gap_count("valve.json") == 3
}

test "a sheet that's opened through a symbolic link is saved where the link points" {
  run_as_written()
  Fs.files["original.json"] = copy steam_valve_json
  file_details.make_symlink("original.json", "valve.json")
  Stdin.after(1s, "dq")
  expect main() == 0 and saved_gap_count("original.json") == 4
  expect file_details.link_target("valve.json") == "original.json"
}

test "a sheet that can't be saved says so, and is printed at the end" {
  run_as_written()
  Fs.files["valve.json"] = copy steam_valve_json
  Fs.free_bytes = 0
  Stdin.after(1s, "d")
  Stdin.after(2s, "q")
  expect main() == 1 and Fs.files["valve.json"] == steam_valve_json
  expect Stdout.out.contains("NOT SAVED") and Stdout.out.contains(`"name": "Knob clearance"`)
}

test "a sheet that can't be saved is printed even if the terminal can't be put back" {
  run_as_written()
  Fs.files["valve.json"] = copy steam_valve_json
  Fs.free_bytes = 0
  Stdin.after(1s, "d")
  Stdin.after(2s, "q")
  Terminal.set_input_mode.answer_next(:done(:normal))
  Terminal.set_input_mode.answer_next(:failed(:other))
  expect main() == 1 and Stdout.out.contains(`"name": "Knob clearance"`)
}

test "a name from a file can't send the terminal a command when the sheet is printed" {
  run_as_written()
  Fs.files["valve.json"] = steam_valve_json.replace("Knob clearance", `\u009b2J`)
  Fs.free_bytes = 0
  Stdin.after(1s, "dq")
  expect main() == 1 and Stdout.out.contains(`"name": "\u009b2J"`)
}
