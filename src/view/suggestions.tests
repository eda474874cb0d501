import ../keyboard { clear, down, page_down }
import ../samples { dimension, dimensions, gap, named, one_sided_stem, stem_and_cap, steam_valve }
import ../sheet { Sheet }
import ./driver { escape, screen_after, send, type_into, valve_after }

test "a suggestion shows its changes, and its effect on each gap that shares the parts" {
  screen = valve_after("s")
  expect screen.contains("Cheapest way to fit: 3 changes 2.70 fits")
  expect screen.contains("bonnet: stop → bonnet face ±0.08 ±0.04 0.90")
  expect screen.contains("Seat lift now 1.12 to 1.88 tight or loose")
  expect screen.contains("after 1.26 to 1.74 fits")
  expect screen.contains("Knob clearance now 0.02 to 0.58 can be tight")
  expect screen.contains("after 0.06 to 0.54 can be tight")
  expect screen.contains("O-ring play same 0.34 to 0.60 fits")
  expect screen.contains("Flagged, so the effect is unknown: Nut overhang, Spring room")
}

test "accepting a suggestion does what it showed, and Esc does nothing" {
  screen = valve_after("s\r")
  expect screen.contains("Seat lift 1.25 to 1.80 1.26 to 1.74 fits")
  expect screen.contains("Knob clearance 0.10 or more 0.06 to 0.54 can be tight")
  expect screen.contains("Finer machining: 2.70 of 5.00")
  expect valve_after("s{escape}") == valve_after("")
}

test "Enter accepts the suggestion that's selected, whichever that is" {
  var app = App.new(steam_valve())
  before = type_into(edit app, "s" + down.repeat(each(0..7)))
  chosen = (app.advising else panic("they're open")).advice.suggestions[app.selected_suggestion]
  after = type_into(edit app, "\r")
  expect after.contains("Finer machining: {chosen.cost} of 5.00")

  limits = look.limits_text((app.analysis.figures(0) else panic("it has a chain")).limits, 2)
  expect before.contains("after {limits}") and after.contains("Seat lift 1.25 to 1.80 {limits}")
}

test "one Enter accepts a cure that raises the misses of a gap that then fits" {
  expect screen_after(stem_and_cap(), "s").contains("can be tight ~28 ppm")
  expect screen_after(stem_and_cap(), "s\r")
    .contains("Lift 14.81 or more 14.81 to 15.03 fits ~0.05%")
}

test "suggestions follow the budget" {
  expect valve_after("sm{clear}2\r").contains("Making it fit costs 2.70, which is more than")
  expect valve_after("sm{clear}2\r").contains("Closest that you can afford: 2 changes 1.80")
  expect valve_after("sm{clear}0\r").contains("There's nothing to suggest.")
}

test "the arrows select a suggestion once a new budget has brought some" {
  var app = App.new(Sheet { ..one_sided_stem("0.02=1 +0.1/0=2 +0.15/0=1"), budget: 0 })
  _ = type_into(edit app, "sm{clear}\r{down}")
  expect app.selected_suggestion == 1
}

test "a cure that costs nothing or saves money is offered, even once the budget is overspent" {
  (price, cost) = each(("3.00", "0.00"), ("2.00", "-1.00"))
  var app = App.new(Sheet {
    dimensions: dimensions(["stem a b 10 0.1 0.1=3 0.02={price}"]),
    gaps: [gap("a", "b", 9.95, none)],
    budget: 1,
  })

  expect type_into(edit app, "s").contains("Cheapest way to fit: 1 change {cost} fits")
  expect type_into(edit app, "\r").contains("Finer machining: {price} of 1.00")
}

test "with no cure, the changes that come closest are offered first, and do as shown" {
  var app = App.new(Sheet {})
  _ = type_into(edit app, "2abody\tseat\tface\t20\t0.1\t0.05=1, -0.02/-0.04=3\r")
  _ = type_into(edit app, "astem\ttip\tface\t19\t0.1\t0.05=1\r1alift\tseat\ttip\t0.98\r")
  offered = type_into(edit app, "s")
  expect offered.contains("No priced way to make it fit was found.")
  expect offered.contains("Closest that you can afford: 2 changes 2.00 0.08 outside")
  expect offered.contains("±0.05 on stem: tip → face 1.00 0.13 outside")

  accepted = type_into(edit app, "\r")
  expect accepted.contains("lift 0.98 or more 0.90 to 1.10")
    and accepted.contains("machining: 2.00")
}

test "the effect on every gap can be scrolled to, however many there are" {
  var sheet = Sheet { dimensions: dimensions(["body a b 10 0.1 0.05=1"]) }
  for number in 10..40 {
    sheet.dimensions.push(dimension("pin b end{number} {number} 0"))
    sheet.gaps.push(gap("a", "end{number}", 19.95, none))
  }

  sheet.gaps.push(gap("a", "nowhere", 0, none))
  var seen = ""
  for pages in 0..8 {
    var app = App.new(sheet)
    seen.add(type_into(edit app, "s\t" + page_down.repeat(pages)))
  }

  for number in 10..40 {
    expect seen.contains("a to end{number} now {number + 9}.90 to {number + 10}.10")
    expect seen.contains("after {number + 9}.95 to {number + 10}.05")
  }

  expect seen.contains("the effect is unknown: a to nowhere")
}

test "it says so if the search was cut short, and only then" {
  expect not valve_after("s").contains("too many combinations")

  // Each tolerance and price is twice the last, so no combination beats another.
  var sheet = Sheet { gaps: [gap("0", "16", 0, none)] }
  for at in 0..16 {
    size = 1 << at
    sheet.dimensions.push(dimension("pin {at} {at + 1} 0 {size} 0={size}"))
  }

  var app = App.new(sheet)
  expect type_into(edit app, "s").contains("There were too many combinations to try")
}

test "it says why a gap needs no suggestions, or can have none" {
  expect valve_after("{down.repeat(2)}s").contains("O-ring play already fits")
  expect valve_after("{down.repeat(3)}s").contains("Nut overhang is flagged")
}

test "a suggestion is withdrawn when its part is marked as bought in" {
  var app = App.new(steam_valve())
  _ = type_into(edit app, "s2b1\r{escape}")
  expect app.sheet().dimensions == steam_valve().dimensions
  _ = type_into(edit app, "s\r")
  expect app.sheet().dimensions[0] == steam_valve().dimensions[0] and app.sheet().spent() == 4.30
}

test "a narrower price that's outside the tolerance is named, with or without suggestions" {
  (cure, offered) = each(
    ("", "There's nothing to suggest."),
    ("+0.1/0=2", "Cheapest way to fit: 1 change 2.00 fits"),
  )
  screen = screen_after(one_sided_stem("0.02=1 0.1=0.10 {cure}"), "s")
  expect screen.contains(offered)
  expect screen.contains("not used because they don't lie inside the present tolerance")
  expect screen.contains("│stem: a → b is +0.20/0, with ±0.02 for 1.00 │")
}

test "a price isn't mentioned if it's as wide or wider, inside, bought in or off the chain" {
  off_chain = one_sided_stem("").dimensions + [dimension("stem b c 10 +0.2/0 0.02=1")]
  sheet = each(
    one_sided_stem("0.1=0.10"),
    one_sided_stem("0.3=0.10 +0.2/0=1 +0.1/0=2 +0.2/+0.1=2"),
    Sheet { ..one_sided_stem("0.02=1 0.1=0.10"), bought_in: [named("STEM")] },
    Sheet { ..one_sided_stem(""), dimensions: off_chain },
  )
  screen = screen_after(sheet, "s")
  expect screen.contains("Suggestions for") and not screen.contains("used")
}

test "every dimension whose price is passed over can be scrolled to" {
  (cure, rows, tabs) = each(("", 24, 0), ("", 12, 0), ("+0.1/0=2", 24, 2), ("+0.1/0=2", 12, 1))
  var app = App.new(Sheet {
    dimensions: List.filled_by(30, at => dimension("pin {at} {at + 1} 1 +0.2/0 0.02=1 {cure}")),
    gaps: [gap("0", "30", none, 33)],
  })

  var session = ui.Session.new((each(60, 80), rows)), seen = ""
  for keys in ["s" + "\t".repeat(tabs)] + List.filled(72, Text(down)) {
    seen.add(send(edit session, edit app, keys).text())
  }

  for at in 0..30 { expect seen.contains("pin: {at} → {at + 1} is +0.20/0") }
}
