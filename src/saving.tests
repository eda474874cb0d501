// What reaches the file, and when, in the whole program.
import server/scenarios { wait }
import ./keyboard { clear, down, escape_byte, interrupt }
import ./machine {
  file_holds, gaps_on_disk, is_valve_untouched, press, run_on, run_on_valve, screen, sheet_on_disk,
  start,
}
import ./samples {
  lopsided_stem, named, one_sided_groove, steam_valve, stem_and_seals, valve_with_leeway,
}
import ./sheet_file

test "a change that's on the screen survives a power cut" with scenarios {
  run_on_valve(app => {
    press(app, "d", "Deleted Seat lift")
    scenarios.power_loss()
    expect gaps_on_disk() == 4
  })
}

test "a save that failed is tried again" with scenarios {
  run_on_valve(app => {
    scenarios.set_disk_fault(:full)
    press(app, "d", "NOT SAVED")
    scenarios.set_disk_fault(:ok)
    wait(6s)
    expect gaps_on_disk() == 4 and not screen(app).contains("NOT SAVED")
    app.type_text("q")
    expect app.wait_for_exit(1s) == 0
  })
}

test "a second copy doesn't overwrite the first one's work" with scenarios {
  run_on_valve(first => {
    second = start("Seat lift")
    first.type_text("ddq")
    expect first.wait_for_exit(1s) == 0
    press(second, "d", "NOT SAVED: something else has changed the file")
    second.type_text("q")
    expect second.wait_for_exit(1s) == 1 and gaps_on_disk() == 3
  })
}

test "a change that can't be saved is printed, however the program is stopped" with scenarios {
  run_on_valve(app => {
    scenarios.set_disk_fault(:full)
    press(app, "m{clear}7.25\r", "NOT SAVED")
    match each("Ctrl-C", "SIGTERM", "SIGHUP") {
      "Ctrl-C" => app.type_text(interrupt)
      "SIGTERM" => app.signal(:term)
      else => app.signal(:hup)
    }

    expect app.wait_for_exit(10s) != 0
    expect app.terminal_output().contains(`"budget": 7.25`)
    expect is_valve_untouched()
  })
}

test "a save that failed is tried once more when a signal stops the program" with scenarios {
  run_on_valve(app => {
    scenarios.set_disk_fault(:full)
    press(app, "d", "NOT SAVED")
    scenarios.set_disk_fault(:ok)
    app.signal(each(:term, :hup))
    _ = app.wait_for_exit(10s)
    expect gaps_on_disk() == 4
  })
}

test "a save that failed is tried once more if the terminal stops working" with scenarios {
  run_on_valve(app => {
    scenarios.set_disk_fault(:full)
    press(app, "d", "NOT SAVED")
    scenarios.set_disk_fault(:ok)
    app.close_output()
    app.type_text("2q")
    expect app.wait_for_exit(2s) == 141 and gaps_on_disk() == 4
  })
}

test "a harmful suggestion reaches the file only after y" with scenarios {
  original = sheet_file.to_json(lopsided_stem())
  run_on(original, () => {
    app = start("Lift")
    press(app, "s\r\r", "2 gaps are harmed")
    press(app, "n", "enter accept")
    expect file_holds(original)
    press(app, "\ry", "Tightened 1 tolerance for 1.00")
    expect sheet_on_disk().spent() == 1
    press(app, "u", "9.90 to 10.10")
    expect file_holds(original)
  })
}

test "a bought-in dimension is made here in the file only after y" with scenarios {
  original = sheet_file.to_json(stem_and_seals())
  run_on(original, () => {
    app = start("no gaps yet")
    press(app, "2e{clear}STEM\r", "could then alter it")
    press(app, escape_byte, "Tolerance  ±0.1")
    expect file_holds(original)
    press(app, "\ry", "Changed a dimension")
    saved = sheet_on_disk()
    expect saved.dimensions[0].part.spelling == "STEM"
      and not saved.is_bought_in(saved.dimensions[0].part)
  })
}

test "a part stays bought in when its last dimension is deleted" with scenarios {
  run_on_valve(app => {
    press(app, "2{down.repeat(8)}d", "Deleted a dimension of seal")
    saved = sheet_on_disk()
    expect not saved.has_part(named("seal")) and saved.bought_in.has(named("seal"))
    press(app, "aSEAL", "Part       SEAL")
    expect screen(app).lines().any(row => row.words().list().join(" ").contains("SEAL bought in"))
  })
}

test "a planned size and its leeway are there when the sheet is opened again" with scenarios {
  run_on(sheet_file.to_json(valve_with_leeway()), () => {
    app = start("Seat lift")
    press(app, "pm{clear}0\r", "2 afterwards, for 0.00")
    app.type_text("\rq")
    expect app.wait_for_exit(1s) == 0

    again = start("Seat lift")
    press(again, "2" + down.repeat(5), "18.28 to 18.48    Leeway  18.20 to 18.50")
    expect sheet_on_disk().dimensions[5].nominal == 18.38
  })
}

test "a harmful plan reaches the file only after y" with scenarios {
  original = sheet_file.to_json(one_sided_groove(["Room"]))
  run_on(original, () => {
    app = start("Play")
    press(app, "p\r\r", "1 gap is harmed")
    press(app, "n", "enter accept")
    expect file_holds(original)
    press(app, "\ry", "Accepted the plan for 0.50")
    expect sheet_on_disk().spent() == 0.50
  })
}

test "a centered dimension is saved at once, and is there on opening again" with scenarios {
  run_on_valve(app => {
    to_groove = "2" + down.repeat(7)
    press(app, "{to_groove}c", "Centered at 2.25 ±0.05")
    expect sheet_on_disk().dimensions[7].nominal == 2.25
    press(app, "u", "Undone")
    expect sheet_on_disk() == steam_valve()
    app.type_text("cq")
    expect app.wait_for_exit(1s) == 0

    again = start("Seat lift")
    press(again, to_groove, "±0.025 for 0.50")
    expect screen(again).contains("2.25  ±0.05")
  })
}
