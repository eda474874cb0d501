// Alt keys in the whole program, which reads them from a terminal's bytes and their timing.
import server/scenarios { HostProcess, wait }
import ./keyboard { alt, backspace, clear, down, escape_byte, left, to_end }
import ./machine {
  gaps_on_disk, is_valve_untouched, run_on, run_on_valve, screen, sheet_on_disk, start,
}
import ./samples { lopsided_stem, one_sided_groove, steam_valve, stem_and_seals }
import ./sheet_file

// Types each of these by itself, as a person would.
fn type_slowly(app: HostProcess, keys: [Str]) {
  for key in keys {
    app.type_text(key)
    wait(100ms)
  }
}

test "Alt-B and Alt-F leave a form open, and Alt-Y doesn't answer a question" with scenarios {
  run_on_valve(app => {
    type_slowly(app, ["2", down.repeat(8), "e", alt("b"), alt("f")])
    expect screen(app).contains("Part       seal") and is_valve_untouched()

    type_slowly(app, [escape_byte])
    expect not screen(app).contains("Edit dimension") and screen(app).contains("part is bought in")

    type_slowly(app, ["e{clear}stem\r", alt("y")])
    expect screen(app).contains("Move a bought-in dimension?") and is_valve_untouched()
  })
}

test "Alt-Backspace, Alt-Enter and Alt-← keep what's been typed in a form" with scenarios {
  run_on_valve(app => {
    type_slowly(app, ["2aspring\tbdy", alt(backspace), "body f", each("", alt("\r"), alt(left))])
    expect screen(app).contains("Part       spring") and screen(app).contains("From       body f")
    expect is_valve_untouched()
  })
}

test "Alt-D closes nothing, and deletes no gap" with scenarios {
  (key, title) = each(
    ("1", "Gaps, in mm"),
    ("e", "Edit gap"),
    ("m", "Budget"),
    ("s", "Suggestions for Seat lift"),
    ("p", "Plan for the whole assembly"),
    ("?", "Will the Parts Fit"),
  )
  run_on_valve(app => {
    type_slowly(app, [key, alt("d")])
    expect screen(app).contains(title) and gaps_on_disk() == 5
  })
}

// Every key of a keyboard with Alt, in the ways that terminals send them. Alt-Esc is one of them.
fn alt_keys() -> List<Text> {
  var keys = List.filled_by(128, code => "\x1b{Char(u8(code))}") + ["\x1bé", "\x1b\x1b[Z"]
  for letter in "ABCDHFPQRS".chars {
    keys.extend(["\x1b[1;3{letter}", "\x1b[1;7{letter}", "\x1b\x1bO{letter}"])
  }

  for letter in "ABCDHF".chars { keys.push("\x1b\x1b[{letter}") }
  for number in [2, 3, 5, 6, 15, 24] { keys.extend(["\x1b[{number};3~", "\x1b\x1b[{number}~"]) }
  keys
}

test "outside a form's fields, no Alt key does anything" with scenarios {
  (sheet, keys) = each(
    (steam_valve(), down),
    (steam_valve(), "du\t"),
    (steam_valve(), "2{down}"),
    (steam_valve(), "s{down}"),
    (steam_valve(), "p"),
    (steam_valve(), "?"),
    (lopsided_stem(), "s\r"),
    (one_sided_groove(["Room"]), "p\r"),
    (stem_and_seals(), "2e{clear}stem\r"),
  )
  run_on(sheet_file.to_json(sheet), () => {
    app = start("q quit")
    type_slowly(app, [keys])

    // Nothing is drawn, not even a change of color.
    drawn = app.terminal_output()
    for key in alt_keys() {
      type_slowly(app, [key])
      expect (key, app.terminal_output().size) == (key, drawn.size)
    }

    expect sheet_on_disk() == sheet
    expect app.exit_code() is none
  })
}

test "in a form, no Alt key reaches beyond the field that it's pressed in" with scenarios {
  (keys, field) =
    each(("2a", "Part  "), ("2e\t", "From  "), ("e\t\t\t", "At least  "), ("sm", "Budget  "))
  run_on_valve(app => {
    type_slowly(app, [keys, "{clear}one two"])
    before = screen(app)
    expect before.lines().any(row => row.contains(field) and row.contains("one two"))

    // Typing the field afresh brings back the screen, if the cursor is still there.
    for key in alt_keys() {
      type_slowly(app, [left, key, "{to_end}{clear}one two"])
      expect (key, screen(app)) == (key, before)
    }

    expect is_valve_untouched()
  })
}
