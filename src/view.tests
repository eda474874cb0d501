// What holds on every page, or takes in several. A page's own tests are beside it, in view/.
import extra/tui { Style }
import ./keyboard { clear, left, right }
import ./samples { lopsided_stem, named, one_sided_groove, steam_valve }
import ./view/driver { escape, frame_after, pause, type_into, valve_after }

test "the README's tour of the sample valve goes as it says" {
  var app = App.new(steam_valve())
  expect type_into(edit app, "").contains("1.12 to 1.88 tight or loose")
  expect type_into(edit app, "s").contains("Cheapest way to fit: 3 changes 2.70 fits")
  expect type_into(edit app, "\rup").contains("3 afterwards, for 3.40.")
}

test "the README's own assembly is entered and cured as it says" {
  var app = App.new(Sheet {})
  _ = type_into(edit app, "2abody\tfloor\tlid\t30\t0.1\t0.05=1.20\r")
  _ = type_into(edit app, "astem\tfloor\ttip\t29.7\t0.1\t0.05=0.60\r")
  expect type_into(edit app, "1aplay\ttip\tlid\t0.15\r").contains("0.10 to 0.50 can be tight")
  expect type_into(edit app, "s").contains("stem: floor → tip ±0.10 ±0.05 0.60")
  expect type_into(edit app, "\r").contains("play 0.15 or more 0.15 to 0.45 fits")
}

test "the arrows turn to the dimensions and back" {
  expect valve_after(right).contains("Dimensions, in mm") and valve_after(right) == valve_after("2")
  expect valve_after(right + left) == valve_after("")
}

test "what's spent is bold and red once it's over the budget, and plain until then" {
  (budget, style) = each(("2.70", Style {}), ("2.69", Style { color: :red, bold: true }))
  header = frame_after(steam_valve(), "s\rm{clear}{budget}\r").runs()[0]
  label = header.first_where(run => run.text.contains("Finer machining: 2.70 of {budget}"))
  expect label?.style == style
}

test "every change can be undone" {
  var app = App.new(steam_valve())
  _ = type_into(edit app, "d".repeat(6) + "2b" + "d".repeat(14))
  expect app.sheet().gaps.is_empty() and app.sheet().dimensions.is_empty()
  expect type_into(edit app, "u".repeat(20)).contains("There's nothing to undo.")
  expect app.sheet() == steam_valve()
}

test "an assembly is entered from nothing, and shown to its smallest unit" {
  var app = App.new(Sheet {})
  expect type_into(edit app, "").contains("There are no gaps yet.")
  _ = type_into(edit app, "2abody\tfloor\tlid\t30\t+0.1/0\rastem\tFloor\ttip\t29.9\t0.0125\r")
  expect app.selected_dimension == 1
  expect type_into(edit app, "1aplay\ttip\tlid\t0.1\r")
    .contains("play 0.1000 or more 0.0875 to 0.2125 can be tight")
}

test "no keys cause a panic, and undoing them all restores the sheet" (choices: List<u8>) {
  var app = App.new(steam_valve()), session = ui.Session.new((80, 24))
  for choice in choices.first_items(40) {
    _ = pause(edit session, edit app)
    events = session.active_events() + [:key(:escape, :plain)]
    session.send_event(events[choice % events.size])
  }

  for _ in 0..40 { app.undo() }
  expect app.sheet() == steam_valve()
}

test "estimates have a style of their own, which exact figures never have" {
  sheet = each(steam_valve(), lopsided_stem(), one_sided_groove(["Room"]))
  for row in frame_after(sheet, each("", "s", "p")).runs() {
    for run in row {
      if run.text.is_blank() { continue }
      expect run.text.contains("~") == (run.style.color is :cyan and run.style.italic)
    }
  }
}

test "a name from a file can't send the terminal a command" {
  var sheet = steam_valve()
  sheet.gaps[0].name = named("\x1b[2Jlift")
  sheet.dimensions[0].part = named("\x1b[2Jbody")
  var app = App.new(sheet)
  expect not type_into(edit app, each("", "s", "p", "d", "2", "2e", "2ab")).contains("\x1b")
}

test "a screen of any size can be drawn" (columns: u8, rows: u8) {
  var app = App.new(steam_valve())
  _ = type_into(edit app, each("", "2", "2e", "s", "p"), (Int(columns), Int(rows)))
}
