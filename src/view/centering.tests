// The key c, on the page of dimensions.
import ../app { App }
import ../keyboard { down }
import ../samples { named, one_sided_groove, only, steam_valve }
import ../sheet { Sheet }
import ../units
import ./driver { screen_after, type_into, valve_after }

test "c centers the selected dimension and its price, as one step for undo" {
  var app = App.new(steam_valve())
  screen = type_into(edit app, "2{down.repeat(7)}c")
  expect screen.contains("stem groove start groove end 2.25 ±0.05 1 price")
  expect screen.contains("Limits 2.20 to 2.30") and screen.contains("Prices ±0.025 for 0.50")
  expect screen.contains("Centered at 2.25 ±0.05. Press u to undo.") and app.selected_dimension == 7
  expect type_into(edit app, "1") == valve_after("")
  expect type_into(edit app, "").contains("O-ring play 0.20 to 0.70 0.34 to 0.60 fits")

  _ = type_into(edit app, "u")
  expect app.sheet() == steam_valve()
}

test "a price that was passed over is offered once its dimension is centered" {
  play = samples.gap_named("Play", 2.25, 2.35)
  var app = App.new(Sheet { ..only("groove a b 2.2 +0.2/0 0.02=1"), gaps: [play] })
  before = type_into(edit app, "s")
  expect before.contains("There's nothing to suggest.") and before.contains("aren't used")
  expect type_into(edit app, "2c").contains("groove a b 2.30 ±0.10")

  after = type_into(edit app, "1s")
  expect after.contains("groove: a → b ±0.10 ±0.02 1.00") and not after.contains("aren't used")
  expect after.contains("after 2.28 to 2.32 fits")
}

fn groove_for(at_least: units.Length?, at_most: units.Length?) -> Sheet {
  play = samples.gap_named("Play", at_least, at_most)
  Sheet { ..only("groove a b 2.2 +0.2/0, 2.1 to 2.3"), gaps: [play] }
}

test "a plan may cut the same parts after centering as before, and no others" {
  expect screen_after(groove_for(none, 2.2), each("p", "2c1p")).contains("nothing to offer")

  offered = screen_after(groove_for(2.3, none), "2c1p")
  expect offered.contains("groove: a → b 2.30 ±0.10 2.40 ±0.10 0.00")
  expect offered.contains("after 2.30 to 2.50 fits")
}

test "c moves the leeway with the size and says so, in the same step for undo" {
  (before, after, shown) = each(
    ("2.2 +0.2/0, 2.1 to 2.3", "2.3 0.1, 2.2 to 2.4", "2.30 ±0.10, with a leeway of 2.20 to 2.40"),
    (
      "2.2 +0.2/0, 2.1 to 2.25",
      "2.3 0.1, 2.2 to 2.35",
      "2.30 ±0.10, with a leeway of 2.20 to 2.35",
    ),
    (
      "6 -0.01/-0.03, 5.9 to 6",
      "5.98 0.01, 5.88 to 5.98",
      "5.98 ±0.01, with a leeway of 5.88 to 5.98",
    ),
    ("10 0.1 +0.1/0=1, 9 to 11", "10 0.1 0.05=1, 9 to 11", "10.00 ±0.10"),
  )
  var app = App.new(only("groove a b {before}"))
  expect type_into(edit app, "2c").contains("Centered at {shown}. Press u to undo.")
  expect app.sheet() == only("groove a b {after}")
  _ = type_into(edit app, "u")
  expect app.sheet() == only("groove a b {before}")
}

test "a bought-in part is centered without a question, and stays bought in" {
  var app = App.new(Sheet { ..only("pin a b 6 -0.01/-0.03"), bought_in: [named("pin")] })
  expect type_into(edit app, "2c").contains("pin a b 5.98 ±0.01 bought in")
  expect app.question is none
}

test "what's spent follows from the centered prices, even over the budget" {
  (before, spent_before, after, spent_after) = each(
    ("2.2 +0.05/0 +0.05/0=0.50", "0.50", "2.225 0.025 0.025=0.50", "0.50"),
    (
      "10 +0.2/0 +0.1/0=0.50 0.05=0.90 0.1=0.30",
      "0.00",
      "10.1 0.1 0.05=0.50 0.05=0.90 0.1=0.30",
      "0.30",
    ),
  )
  var app = App.new(Sheet { ..only("stem a b {before}"), budget: 0.10 })
  expect type_into(edit app, "2").contains("Finer machining: {spent_before} of 0.10")
  expect type_into(edit app, "c").contains("Finer machining: {spent_after} of 0.10")
  expect app.sheet() == Sheet { ..only("stem a b {after}"), budget: 0.10 }
}

test "c centers just the prices if need be, and then says that it's centered already" {
  var app = App.new(only("stem a b 10 0.1 +0.1/0=0.80"))
  screen = type_into(edit app, "2c")
  expect screen.contains("Centered at 10.00 ±0.10.") and screen.contains("Prices ±0.05 for 0.80")
  expect type_into(edit app, "c").contains("It's centered already.")
  expect type_into(edit app, "u").contains("Prices +0.10/0 for 0.80")
  expect type_into(edit app, "u").contains("There's nothing to undo.")
}

test "the message after centering has the size and tolerance in full" {
  (sizes, shown) = each(
    ("2.2 +0.05/0", "2.225 ±0.025"),
    ("-999999.999999 +999999.999998/-999999.999996", "-999999.999998 ±999999.999997"),
  )
  screen = screen_after(only("{"long".repeat(20)} a b {sizes}"), "2c")
  expect screen.contains("Centered at {shown}. Press u to undo.")
}

test "the message has all of the longest leeway too" {
  sizes = "-999999.999999 +999999.999998/-999999.999996, -999999.999999 to -999999.999998"
  expect screen_after(only("pin a b {sizes}"), "2c").lines()[22..].join(" ")
    == "Centered at -999999.999998 ±999999.999997, with a leeway of -999999.999998 to "
      + "-999999.999997. Press u to undo."
}

test "a dimension that can't be centered is left alone, with the reason" {
  (sizes, reason) = each(
    ("999999 +0.2/0, 999999 to 1000000", "an end of its leeway would be beyond 1000000 mm"),
    ("1 +0.000001/0", "its middle would take more than 6 decimals"),
    ("1 +0.1/0 +0.000001/0=1", "a price's ± tolerance would take more than 6 decimals"),
    ("1000000 +1/0", "its middle is beyond 1000000 mm"),
  )
  var app = App.new(only("pin a b {sizes}"))
  expect type_into(edit app, "2c").contains("It can't be centered: {reason}.") and app.revision == 0
  expect type_into(edit app, "u").contains("There's nothing to undo.")
}

test "c does nothing on another page, under the help, or with no dimensions" {
  (sheet, keys) = (one_sided_groove(["Room"]), each("", "s", "p", "2?", "2d"))
  var with_c = App.new(sheet), without = App.new(sheet)
  _ = type_into(edit without, keys)

  // Any key clears the message, and x is no shortcut.
  expect type_into(edit with_c, "{keys}c") == type_into(edit without, "x")
  expect with_c.sheet() == without.sheet() and with_c.revision == without.revision
}

test "in a form, c types the letter" {
  var app = App.new(one_sided_groove([]))
  expect type_into(edit app, "2ec").contains("Part groovec") and app.revision == 0
}

test "c is at the foot of the dimensions page with the other keys, and in the help" {
  expect valve_after("2").lines()[23]
    == "a add e edit d delete b bought in c center m budget u undo ? help q quit"
  expect valve_after("?").contains("b mark a part as bought in, or not c center a tolerance")
}
