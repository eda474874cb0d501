import ../keyboard { clear, down, page_down }
import ../plan { Gain, Plan }
import ../samples {
  dimension, gap, one_sided_groove, one_sided_stem, steam_valve, stem_under_cap, valve_with_leeway,
}
import ./driver { edit_knob_seat, escape, screen_after, send, type_into, valve_after }

// The rows inside the plan's panel, down to the last that isn't blank.
fn plan_rows(screen: Str) -> List<Text> {
  inside = screen.lines()[2..22].join("\n").replace("│", "")
  inside.trim().lines().map(row => Text(row.trim()))
}

test "the plan shows what it gains, each change and every gap" {
  expect plan_rows(valve_after("p")) == [
    "1 of 3 gaps fits now, and 3 afterwards, for 3.40.",
    "",
    "Dimension Now After Cost",
    "body: seat → body face 32.00 ±0.10 32.00 ±0.05 1.20",
    "bonnet: stop → bonnet face 6.00 ±0.08 6.00 ±0.04 0.90",
    "bonnet: bonnet face → bonnet top 12.00 ±0.10 12.00 ±0.05 0.70",
    "stem: stem tip → stop 23.00 ±0.10 23.00 ±0.05 0.60",
    "",
    "Gap Worst case Verdict Est. misses",
    "Seat lift now 1.12 to 1.88 tight or loose ~12 ppm",
    "after 1.26 to 1.74 fits ~0 ppm",
    "Knob clearance now 0.02 to 0.58 can be tight ~0.01%",
    "after 0.11 to 0.49 fits ~0 ppm",
    "O-ring play same 0.34 to 0.60 fits ~0 ppm",
    "Flagged, so the effect is unknown: Nut overhang, Spring room",
  ]
}

test "Enter accepts the whole plan, as one step for undo, and Esc does nothing" {
  expect valve_after("p{escape}") == valve_after("")

  var app = App.new(steam_valve())
  accepted = type_into(edit app, "p\r")
  expect accepted.contains("Seat lift 1.25 to 1.80 1.26 to 1.74 fits")
  expect accepted.contains("Knob clearance 0.10 or more 0.11 to 0.49 fits")
  expect plan_rows(type_into(edit app, "p\r"))[..2]
    == ["3 of 3 gaps fit now.", "There's nothing to offer. No plan makes more gaps fit."]
  expect type_into(edit app, "u").contains("Gaps, in mm") and app.sheet() == steam_valve()
}

test "the plan follows the budget, and says what more money would buy" {
  partial = valve_after("pm{clear}3.00\r")
  expect plan_rows(partial)[..2] == [
    "1 of 3 gaps fits now, and 2 afterwards, for 1.50.",
    "With no budget, 3 would fit for 3.40.",
  ]
  expect partial.contains("after 0.12 to 0.48 fits") and partial.contains("Seat lift same 1.12")

  expect plan_rows(valve_after("pm{clear}3.00\rm{clear}1.00\r\r"))[..3] == [
    "1 of 3 gaps fits now.",
    "There's nothing to offer. No plan makes more gaps fit within the budget.",
    "With no budget, 3 would fit for 3.40.",
  ]
  expect valve_after("pm{each("\r", escape)}") == valve_after("p")
}

test "a plan shows a new size, and a suggestion never makes one" {
  var app = App.new(steam_valve())
  screen = type_into(edit app, "{edit_knob_seat(6)}18.2 to 18.5\r1p")
  expect screen.contains("1 of 3 gaps fits now, and 3 afterwards, for 2.70.")
  expect screen.contains("stem: stop → knob seat 18.30 ±0.10 18.34 ±0.10 0.00")
  expect screen.contains("after 0.10 to 0.58 fits")
  expect screen_after(valve_with_leeway(), "{down}s") == valve_after("{down}s")
}

test "a plan is withdrawn when a part is marked as bought in" {
  var app = App.new(stem_under_cap("9.5 to 10.5"))
  expect type_into(edit app, "p").contains("1 of 2 gaps fits now, and 2 afterwards, for 0.00.")
  expect type_into(edit app, "2{down}b1\r{escape}p").contains("There's nothing to offer.")
  expect app.sheet().dimensions == stem_under_cap("9.5 to 10.5").dimensions
}

test "a harmful plan is marked and explained, and only y accepts it" {
  var app = App.new(one_sided_groove(["Room"]))
  offered = type_into(edit app, "p")
  expect plan_rows(offered)[..3] == [
    "0 of 2 gaps fit now, and 1 afterwards, for 0.50. ~HARMFUL (est.)",
    "",
    "Harms Room by the estimate: misses rise from ~6.68% to ~50%",
  ]

  asked = type_into(edit app, "\r\r")
  expect asked.contains("Accept a harmful plan?") and asked.contains("1 gap is harmed")
  expect type_into(edit app, each("n", escape) + "y") == offered and app.revision == 0
  expect type_into(edit app, "\ry").contains("Play 2.30 or less 2.20 to 2.30 fits")
  expect type_into(edit app, "u").contains("Undone") and app.sheet() == one_sided_groove(["Room"])
}

test "a plan that turns a verdict to never fits is marked by the verdict" {
  var sheet = one_sided_groove([])
  sheet.gaps.push(samples.gap_named("Room", 2.35, none))
  screen = screen_after(sheet, "p")
  expect screen.contains("for 0.50. HARMFUL") and screen.contains("Harms Room by the verdict")
}

test "a price that's passed over is named once, with or without a plan" {
  (cure, offered) = each(("", "There's nothing to offer."), ("+0.1/0=2", "afterwards, for 2.00."))
  var sheet = one_sided_stem("0.02=1 0.1=0.10 {cure}")
  sheet.dimensions.push(dimension("stem b c 10 +0.2/0 0.02=1"))
  sheet.gaps.push(gap("b", "a", none, 0))
  screen = screen_after(sheet, "p")
  expect screen.contains(offered)
    and plan_rows(screen).last_items(2) == [
      "Narrower, but not used because they don't lie inside the present tolerance:",
      "stem: a → b is +0.20/0, with ±0.02 for 1.00",
    ]
}

test "all of a long plan can be scrolled to" {
  var sheet = Sheet {}
  for at in 100..112 {
    sheet.dimensions.push(
      dimension("{"long".repeat(14)} {at} {at + 1} {at} +0.2/0 0.02=1, 0 to 999")
    )
    sheet.gaps.push(gap("{at}", "{at + 1}", units.Length(at + 500), none))
  }

  // These take one line, which is taller than the screen.
  for at in 100..300 { sheet.gaps.push(gap("nowhere", "{at}", 0, none)) }

  var app = App.new(sheet), session = ui.Session.new((80, 24)), seen = ""
  for keys in [each("p", "pm9\r")] + List.filled(8, page_down) {
    frame = send(edit session, edit app, keys)
    seen.add(frame.text().replace("│", " ").words().list().join(" "))
  }

  for at in 100..112 {
    expect seen.contains(" {at + 500}.00 ")
      and seen.contains("after {at + 500}.00 to {at + 500}.20 fits")
    expect seen.contains("{at} → {at + 1} is")
  }

  for at in 100..299 { expect seen.contains("{at},") }
}

fn summary(proposal: Proposal) -> List<Text> {
  summary_lines(proposal, 9, :harmless).map(runs => runs.map(run => run.text).join(""))
}

test "the page says that a better plan may exist just if the search was cut short" {
  offered = each(none, some(Plan { sheet: Sheet {}, gain: Gain { fitting: 3, cost: 1 } }))
  is_exhaustive = each(false, true)
  lines = summary(Proposal { fitting_now: 2, plan: offered, beyond_budget: none, is_exhaustive })
  expect lines.has("The search was cut short, so a better plan may exist.") == not is_exhaustive
  expect lines.any(text => text.contains("No plan makes")) == (is_exhaustive and offered is none)
}
