import ../keyboard { down }
import ../samples { steam_valve }
import ../sheet { Sheet }
import ./driver { screen_after, type_into, valve_after }

test "each gap has its worst case and its estimate, or else just a flag" {
  screen = valve_after("")
  expect screen.contains("Seat lift 1.25 to 1.80 1.12 to 1.88 tight or loose ~12 ppm")
  expect screen.contains("Knob clearance 0.10 or more 0.02 to 0.58 can be tight ~0.01%")
  expect screen.contains("O-ring play 0.20 to 0.70 0.34 to 0.60 fits ~0 ppm")
  expect screen.contains("Nut overhang 7.00 or more CHAINS COMPETE │")
  expect screen.contains("Spring room 0.50 or more NO CHAIN │")
}

test "deleting a dimension can mend one chain or break another" {
  expect valve_after("2{down.repeat(12)}d1").contains("Nut overhang 7.00 or more 7.22 to 8.18 fits")
  expect valve_after("2d1").contains("Seat lift 1.25 to 1.80 NO CHAIN")
}

test "long figures don't push the gaps' names out of their table" {
  var sheet = steam_valve()
  sheet.dimensions[0].nominal = 131.353125
  sheet.gaps[0].need.at_most = 101.5
  var app = App.new(sheet)
  screen = type_into(edit app, "")
  expect screen.contains("│Seat lift") and screen.contains("│Knob clearance")
}

test "a gap's row has all of its name, worst case and verdict, on 60 columns or more" {
  name = each("Lift", "Steam valve seat lift when open")
  size = each("1", "110.125", "-987.654321")
  var app = App.new(Sheet {})
  keys = "2apin\ta\tb\t{size}\t0.1\r1a{name}\ta\tb\t{size}\t{size}\r"
  width = each(60, 70, 80, 132)
  screen = type_into(edit app, keys, (width, 24))

  shown = screen.cut_text("╰").0.replace("│", " ").words().list()
  limits = (app.analysis.figures(0) else panic("it has a chain")).limits
  row = "{name} {look.limits_text(limits, app.analysis.places)} tight or loose"
  for word in row.words() { expect shown.has(word) }
  if width >= 80 { expect shown.has("~100%") }
}

test "a narrow table leaves out the needs and then the misses, and the details keep the need" {
  (width, headings) =
    each((72, "Gap Worst case Verdict Est. misses"), (56, "Gap Worst case Verdict"))
  screen = screen_after(steam_valve(), "", (width, 24))
  expect screen.lines()[2].replace("│", "").trim() == headings
  expect screen.contains("│Needs 1.25 to 1.80")
}
