import ../app { App }
import ../keyboard { clear, down }
import ../samples { steam_valve }
import ../sheet { Sheet }
import ./driver { type_into, valve_after }

test "a gap's chain shows what adds, what subtracts, and each one's share" {
  screen = valve_after("")
  expect screen.contains("+ body: seat → body face 32.00 ±0.10 26% ~32%")
  expect screen.contains("- seal: seal face → stem tip 3.00 ±0.05 13% ~8% bought in")
  expect valve_after(down).contains("Adding 0.08 to the nominal gap would make it fit")
}

test "a flagged gap says where to look" {
  competing = valve_after(down.repeat(3))
  expect competing.contains("+ nut: bonnet top → nut end") and not competing.contains("Estimate")
  expect competing.contains("+ nut: nut step → nut end")
  expect valve_after(down.repeat(4)).contains("Nothing is connected to spring end.")
}

test "a chain that a deletion has broken says how far each end reaches, until that's undone" {
  var app = App.new(steam_valve())
  expect type_into(edit app, "2d").contains("Deleted a dimension of body. Press u to undo.")

  broken = type_into(edit app, "1")
  expect broken.contains("│Nothing is connected to seat.")
  expect broken.contains("│Connected to seal face: stem tip, stop,")
  expect type_into(edit app, "u").contains("Undone: Deleted a dimension of body.")
}

test "a gap can be edited to have only an upper limit" {
  screen = valve_after("e\t\t\t{clear}\r")
  expect screen.contains("Seat lift 1.80 or less 1.12 to 1.88 can be loose")
  expect screen.contains("Taking 0.08 off the nominal gap")
}

test "the advice on a nominal size can be followed, and is only given where it's of use" {
  (wrong, advice, mended) = each(
    ("0.5", "Adding 0.60 to the nominal gap", "1.1"),
    ("3", "Taking 1.10 off the nominal gap", "1.9"),
  )
  var app = App.new(Sheet {})
  screen = type_into(edit app, "2apin\ta\tb\t{wrong}\t0.1\r1aplay\ta\tb\t1\t2\r")
  expect screen.contains("never fits") and screen.contains(advice)

  fitting = type_into(edit app, "2e\t\t\t{clear}{mended}\r1")
  expect fitting.contains("0 fits") and not fitting.contains("nominal gap")

  too_wide = type_into(edit app, "2e\t\t\t\t{clear}0.51\r1")
  expect too_wide.contains("can be") and not too_wide.contains("nominal gap")
}

test "the largest, finest and most rigid sizes are shown in full" {
  (size, tolerance, need, expected) = each(
    ("1000000", "1000000", "-1000000\t1000000", "0.00 to 2000000.00"),
    ("-1000000", "0.000001", "0", "-1000000.000001 to -999999.999999"),
    ("0", "0", "0\t0", "0.00 to 0.00"),
  )
  var app = App.new(Sheet {})
  screen = type_into(edit app, "2apin\ta\tb\t{size}\t{tolerance}\r1aplay\ta\tb\t{need}\r")
  expect screen.contains("Worst case, exact {expected}")
}
