import ../keyboard { clear, down, right }
import ../samples {
  dimension, lopsided_stem, named, one_sided_groove, stem_and_seals, thirty_rooms,
}
import ./driver { escape, screen_after, type_into }

test "Enter on a harmful suggestion only asks, however often it's pressed" {
  var app = App.new(lopsided_stem())
  screen = type_into(edit app, "s" + "\r".repeat(each(1, 2, 3)))
  expect screen.contains("2 gaps are harmed") and app.revision == 0
  expect screen.contains("│ 1 by the verdict") and screen.contains("│ ~1 by the estimate")
}

test "the question says how many gaps are harmed" {
  expect screen_after(one_sided_groove(["Room"]), "s\r").contains("1 gap is harmed")
  expect screen_after(thirty_rooms(), "s\r").contains("30 gaps are harmed")
}

test "n or Esc goes back to the list, where y does nothing" {
  var app = App.new(lopsided_stem())
  expect type_into(edit app, "s\r\r{each("n", escape)}y") == screen_after(lopsided_stem(), "s")
  expect app.revision == 0
}

test "no other key works while the question is asked" {
  key = each("u", "m", "2", "?", "d", " ", "\t", down, right, "\x1b[200~y\x1b[201~")
  expect screen_after(lopsided_stem(), "s\r{key}") == screen_after(lopsided_stem(), "s\r")
}

test "y accepts a harmful suggestion, as one step for undo" {
  var app = App.new(lopsided_stem())
  accepted = type_into(edit app, "s\ry")
  expect accepted.contains("Lift 9.910 or more 9.905 to 9.915 can be tight")
  expect accepted.contains("Reach 9.950 or more 9.905 to 9.915 never fits")
  expect type_into(edit app, "u").contains("Lift 9.91 or more 9.90 to 10.10")
  expect app.sheet() == lopsided_stem()
}

test "moving a bought-in dimension to a made-here part asks first, and Enter doesn't answer" {
  var app = App.new(stem_and_seals())
  screen = type_into(edit app, "2e{clear}STEM" + "\r".repeat(each(1, 2, 3)))
  expect screen.contains("from O-ring, which is bought")
  expect screen.contains("Suggestions could then alter it.") and app.revision == 0
}

test "n or Esc goes back to the form as it was typed, and with the cursor where it was" {
  var app = App.new(stem_and_seals())
  typed = "2e{clear}STEM\t\t\t.5"
  screen = type_into(edit app, "{typed}\rxq\t{each("n", escape)}7")
  expect screen.contains("Part STEM") and screen.contains("Size 2.57") and app.revision == 0
  expect screen == screen_after(stem_and_seals(), "{typed}7")
}

test "y saves the moved dimension as made here, as one step for undo" {
  var app = App.new(stem_and_seals())
  screen = type_into(edit app, "2e{clear}STEM\r{escape}\t\t\t.5\ry")
  expect app.sheet().dimensions[0] == dimension("STEM a b 2.5 0.1")
  expect not app.sheet().is_bought_in(named("stem")) and not screen.contains("Edit dimension")
  _ = type_into(edit app, "u")
  expect app.sheet() == stem_and_seals()
}

test "other edits don't ask" {
  (keys, index, part, is_bought_in) = each(
    ("e{clear}gasket", 0, "gasket", true),
    ("e{clear}seal", 0, "seal", true),
    ("e\t\t\t5", 0, "O-ring", true),
    ("{down}{down}e{clear}gasket", 2, "gasket", true),
    ("{down}{down}e{clear}rod", 2, "rod", false),
    ("astem\td\te\t1\t0", 3, "stem", false),
  )
  var app = App.new(stem_and_seals())
  expect type_into(edit app, "2{keys}\r").contains("Press u to undo.")
  expect app.sheet().dimensions[index].part == named(part)
  expect app.sheet().is_bought_in(named(part)) == is_bought_in
}

test "a mistake in the form is pointed out before a move is asked about" {
  screen = screen_after(stem_and_seals(), "2e{clear}stem\t\t\tx\r")
  expect screen.contains("Type millimeters") and not screen.contains("could then alter")
}

test "a question can be drawn on a screen of any size" (columns: u8, rows: u8) {
  (sheet, keys) = each((lopsided_stem(), "s\r"), (stem_and_seals(), "2e{clear}stem\r"))
  _ = screen_after(sheet, keys, (Int(columns), Int(rows)))
}
