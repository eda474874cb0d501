import ../keyboard { clear, down }
import ../samples { steam_valve, valve_with_leeway }
import ./driver { edit_knob_seat, escape, type_into, valve_after }

test "a mistake keeps the form open, with the cursor in that field" {
  wrong = "2e{down.repeat(3)}x{down}\r"
  expect valve_after(wrong).contains("Type millimeters")
  expect not valve_after("{wrong}{clear}").contains("Type millimeters")
  expect valve_after("{wrong}{clear}32.1\r1").contains("Seat lift 1.25 to 1.80 1.22 to 1.98")
}

test "letters in a form aren't shortcuts, and Esc discards them" {
  var app = App.new(steam_valve())
  expect not type_into(edit app, "\rqdu2{escape}").contains("Edit gap")
  expect app.revision == 0 and app.page is :gaps
}

test "a form points out new names, and those that are like them" {
  screen = valve_after("2aSeal\tgroove")
  expect screen.contains("Part Seal bought in") and screen.contains("From groove new surface")
  expect screen.contains("In use: groove start, groove end")
}

test "the budget can be changed or lifted" {
  expect valve_after("m{clear}7.5\r").contains("Finer machining: 0.00 of 7.50")
  expect valve_after("m{clear}\r").contains("Finer machining: 0.00, no budget")
}

test "a leeway is entered, shown in the details, and taken away again" {
  var app = App.new(steam_valve())
  expect type_into(edit app, "{edit_knob_seat(6)}18.3 to 18.3\r")
    .contains("Limits 18.20 to 18.40 Leeway 18.30 to 18.30")
  expect not type_into(edit app, "e{down.repeat(6)}{clear}\r").contains("Leeway")
  expect app.sheet() == steam_valve()
}

test "a wrong leeway is refused with the reason, and stays as it was typed" {
  (typed, reason) = each(
    ("18.5 to 18.2", "Type the smallest size and then the largest"),
    ("18.4 to 18.5", "The size must lie within its leeway."),
    ("18.5", "Type the smallest size and then the largest"),
    ("18.2 to 18.5000001", "with up to 6 decimals"),
  )
  var app = App.new(steam_valve())
  screen = type_into(edit app, "{edit_knob_seat(6)}{typed}\r")
  expect screen.contains("Leeway {typed} ") and screen.contains(reason) and app.revision == 0
}

test "a size can't be edited out of its leeway" {
  var app = App.new(valve_with_leeway())
  screen = type_into(edit app, "{edit_knob_seat(3)}18.6\r")
  expect screen.contains("Size 18.6") and screen.contains("The size must lie within its leeway.")
  expect app.revision == 0
}
