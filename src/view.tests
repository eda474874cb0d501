import extra/tui
import ./keyboard { clear, down, page_down }
import ./samples {
  dimension, dimensions, gap, lopsided_stem, named, one_sided_groove, one_sided_stem, only,
  steam_valve, stem_under_cap, valve_with_leeway,
}
import ./sheet { Dimension, Gap }
import ./units
import ./view/driver {
  edit_knob_seat, escape, frame_after, pause, screen_after, send, spaced_rows, type_into,
  valve_after,
}

test "every change can be undone" {
  var app = App.new(steam_valve())
  _ = type_into(edit app, "d".repeat(6) + "2b" + "d".repeat(14))
  expect app.sheet().gaps.is_empty() and app.sheet().dimensions.is_empty()
  expect type_into(edit app, "u".repeat(20)).contains("There's nothing to undo.")
  expect app.sheet() == steam_valve()
}

test "an assembly is entered from nothing, and shown to its smallest unit" {
  var app = App.new(Sheet {})
  expect type_into(edit app, "").contains("There are no gaps yet.")
  _ = type_into(edit app, "2abody\tfloor\tlid\t30\t+0.1/0\rastem\tFloor\ttip\t29.9\t0.0125\r")
  expect app.selected_dimension == 1
  expect type_into(edit app, "1aplay\ttip\tlid\t0.1\r")
    .contains("play 0.1000 or more 0.0875 to 0.2125 can be tight")
}

test "no keys cause a panic, and undoing them all restores the sheet" (choices: List<u8>) {
  var app = App.new(steam_valve()), session = ui.Session.new((80, 24))
  for choice in choices.first_items(40) {
    _ = pause(edit session, edit app)
    events = session.active_events() + [:key(:escape, :plain)]
    session.send_event(events[choice % events.size])
  }

  for _ in 0..40 { app.undo() }
  expect app.sheet() == steam_valve()
}

test "estimates have a style of their own, which exact figures never have" {
  sheet = each(steam_valve(), lopsided_stem(), one_sided_groove(["Room"]))
  for row in frame_after(sheet, each("", "s", "p")).runs() {
    for run in row {
      if run.text.is_blank() { continue }
      expect run.text.contains("~") == (run.style.color is :cyan and run.style.italic)
    }
  }
}

test "a name from a file can't send the terminal a command" {
  var sheet = steam_valve()
  sheet.gaps[0].name = named("\x1b[2Jlift")
  sheet.dimensions[0].part = named("\x1b[2Jbody")
  var app = App.new(sheet)
  expect not type_into(edit app, each("", "s", "p", "d", "2", "2e", "2ab")).contains("\x1b")
}

test "a screen of any size can be drawn" (columns: u8, rows: u8) {
  var app = App.new(steam_valve())
  _ = type_into(edit app, each("", "2", "2e", "s", "p"), (Int(columns), Int(rows)))
}

// Each gap's details, and each suggestion's, are too long for the screen.
fn long_stack() -> Sheet {
  Sheet {
    dimensions: List.filled_by(20, at => dimension("pin {at} {at + 1} 10 0.1 0.05=1")),
    gaps: List.filled_by(8, at => gap("{at}", "20", units.Length(199 - 10 * at), none)),
  }
}

test "scrolling one gap's details doesn't hide the top of a suggestion's, or the next gap's" {
  (key, top) = each(("s", "pin: 0 → 1 ±0.10 ±0.05"), ("d", "Worst case, exact 188.10 to 191.90"))
  var app = App.new(long_stack())
  expect type_into(edit app, "\t{page_down}{key}").contains(top)
}

fn details_on(screen: Str) -> Text { screen.split_text("╭").last() else panic("there's a panel") }

test "whenever the details show something new, they start from the top" {
  (page, key) = (each("", "s", "2"), each("s", "d", "u", "b", "1", "2", "\r", escape))
  var before = App.new(long_stack())
  _ = type_into(edit before, "m99\r{page}")

  var after = copy before
  screen = type_into(edit after, "\t{page_down}{key}")
  is_new = (after.revision, after.page, after.advising is none)
    != (before.revision, before.page, before.advising is none)
  if is_new {
    expect details_on(screen) == details_on(type_into(edit after, ""))
  }
}

// The rows inside the plan's panel, down to the last that isn't blank.
fn plan_rows(screen: Str) -> List<Text> {
  inside = screen.lines()[2..22].join("\n").replace("│", "")
  inside.trim().lines().map(row => Text(row.trim()))
}

test "the plan shows what it gains, each change and every gap" {
  expect plan_rows(valve_after("p")) == [
    "1 of 3 gaps fits now, and 3 afterwards, for 3.40.",
    "",
    "Dimension Now After Cost",
    "body: seat → body face 32.00 ±0.10 32.00 ±0.05 1.20",
    "bonnet: stop → bonnet face 6.00 ±0.08 6.00 ±0.04 0.90",
    "bonnet: bonnet face → bonnet top 12.00 ±0.10 12.00 ±0.05 0.70",
    "stem: stem tip → stop 23.00 ±0.10 23.00 ±0.05 0.60",
    "",
    "Gap Worst case Verdict Est. misses",
    "Seat lift now 1.12 to 1.88 tight or loose ~12 ppm",
    "after 1.26 to 1.74 fits ~0 ppm",
    "Knob clearance now 0.02 to 0.58 can be tight ~0.01%",
    "after 0.11 to 0.49 fits ~0 ppm",
    "O-ring play same 0.34 to 0.60 fits ~0 ppm",
    "Flagged, so the effect is unknown: Nut overhang, Spring room",
  ]
}

test "Enter accepts the whole plan, as one step for undo, and Esc does nothing" {
  expect valve_after("p{escape}") == valve_after("")

  var app = App.new(steam_valve())
  accepted = type_into(edit app, "p\r")
  expect accepted.contains("Seat lift 1.25 to 1.80 1.26 to 1.74 fits")
  expect accepted.contains("Knob clearance 0.10 or more 0.11 to 0.49 fits")
  expect plan_rows(type_into(edit app, "p\r"))[..2]
    == ["3 of 3 gaps fit now.", "There's nothing to offer. No plan makes more gaps fit."]
  expect type_into(edit app, "u").contains("Gaps, in mm") and app.sheet() == steam_valve()
}

test "the plan follows the budget, and says what more money would buy" {
  partial = valve_after("pm{clear}3.00\r")
  expect plan_rows(partial)[..2] == [
    "1 of 3 gaps fits now, and 2 afterwards, for 1.50.",
    "With no budget, 3 would fit for 3.40.",
  ]
  expect partial.contains("after 0.12 to 0.48 fits") and partial.contains("Seat lift same 1.12")

  expect plan_rows(valve_after("pm{clear}3.00\rm{clear}1.00\r\r"))[..3] == [
    "1 of 3 gaps fits now.",
    "There's nothing to offer. No plan makes more gaps fit within the budget.",
    "With no budget, 3 would fit for 3.40.",
  ]
  expect valve_after("pm{each("\r", escape)}") == valve_after("p")
}

test "a plan shows a new size, and a suggestion never makes one" {
  var app = App.new(steam_valve())
  screen = type_into(edit app, "{edit_knob_seat(6)}18.2 to 18.5\r1p")
  expect screen.contains("1 of 3 gaps fits now, and 3 afterwards, for 2.70.")
  expect screen.contains("stem: stop → knob seat 18.30 ±0.10 18.34 ±0.10 0.00")
  expect screen.contains("after 0.10 to 0.58 fits")
  expect screen_after(valve_with_leeway(), "{down}s") == valve_after("{down}s")
}

test "a plan is withdrawn when a part is marked as bought in" {
  var app = App.new(stem_under_cap("9.5 to 10.5"))
  expect type_into(edit app, "p").contains("1 of 2 gaps fits now, and 2 afterwards, for 0.00.")
  expect type_into(edit app, "2{down}b1\r{escape}p").contains("There's nothing to offer.")
  expect app.sheet().dimensions == stem_under_cap("9.5 to 10.5").dimensions
}

test "a harmful plan is marked and explained, and only y accepts it" {
  var app = App.new(one_sided_groove(["Room"]))
  offered = type_into(edit app, "p")
  expect plan_rows(offered)[..3] == [
    "0 of 2 gaps fit now, and 1 afterwards, for 0.50. ~HARMFUL (est.)",
    "",
    "Harms Room by the estimate: misses rise from ~6.68% to ~50%",
  ]

  asked = type_into(edit app, "\r\r")
  expect asked.contains("Accept a harmful plan?") and asked.contains("1 gap is harmed")
  expect type_into(edit app, each("n", escape) + "y") == offered and app.revision == 0
  expect type_into(edit app, "\ry").contains("Play 2.30 or less 2.20 to 2.30 fits")
  expect type_into(edit app, "u").contains("Undone") and app.sheet() == one_sided_groove(["Room"])
}

test "a plan that turns a verdict to never fits is marked by the verdict" {
  var sheet = one_sided_groove([])
  sheet.gaps.push(samples.gap_named("Room", 2.35, none))
  screen = screen_after(sheet, "p")
  expect screen.contains("for 0.50. HARMFUL") and screen.contains("Harms Room by the verdict")
}

test "a price that's passed over is named once, with or without a plan" {
  (cure, offered) = each(("", "There's nothing to offer."), ("+0.1/0=2", "afterwards, for 2.00."))
  var sheet = one_sided_stem("0.02=1 0.1=0.10 {cure}")
  sheet.dimensions.push(dimension("stem b c 10 +0.2/0 0.02=1"))
  sheet.gaps.push(gap("b", "a", none, 0))
  screen = screen_after(sheet, "p")
  expect screen.contains(offered)
    and plan_rows(screen).last_items(2) == [
      "Narrower, but not used because they don't lie inside the present tolerance:",
      "stem: a → b is +0.20/0, with ±0.02 for 1.00",
    ]
}

test "all of a long plan can be scrolled to" {
  var sheet = Sheet {}
  for at in 100..112 {
    sheet.dimensions.push(
      dimension("{"long".repeat(14)} {at} {at + 1} {at} +0.2/0 0.02=1, 0 to 999")
    )
    sheet.gaps.push(gap("{at}", "{at + 1}", units.Length(at + 500), none))
  }

  // These take one line, which is taller than the screen.
  for at in 100..300 { sheet.gaps.push(gap("nowhere", "{at}", 0, none)) }

  var app = App.new(sheet), session = ui.Session.new((80, 24)), seen = ""
  for keys in [each("p", "pm9\r")] + List.filled(8, page_down) {
    frame = send(edit session, edit app, keys)
    seen.add(frame.text().replace("│", " ").words().list().join(" "))
  }

  for at in 100..112 {
    expect seen.contains(" {at + 500}.00 ")
      and seen.contains("after {at + 500}.00 to {at + 500}.20 fits")
    expect seen.contains("{at} → {at + 1} is")
  }

  for at in 100..299 { expect seen.contains("{at},") }
}

test "c centers the selected dimension and its price, as one step for undo" {
  var app = App.new(steam_valve())
  screen = type_into(edit app, "2{down.repeat(7)}c")
  expect screen.contains("stem groove start groove end 2.25 ±0.05 1 price")
  expect screen.contains("Limits 2.20 to 2.30") and screen.contains("Prices ±0.025 for 0.50")
  expect screen.contains("Centered at 2.25 ±0.05. Press u to undo.") and app.selected_dimension == 7
  expect type_into(edit app, "1") == valve_after("")
  expect type_into(edit app, "").contains("O-ring play 0.20 to 0.70 0.34 to 0.60 fits")

  _ = type_into(edit app, "u")
  expect app.sheet() == steam_valve()
}

test "a price that was passed over is offered once its dimension is centered" {
  play = samples.gap_named("Play", 2.25, 2.35)
  var app = App.new(Sheet { ..only("groove a b 2.2 +0.2/0 0.02=1"), gaps: [play] })
  before = type_into(edit app, "s")
  expect before.contains("There's nothing to suggest.") and before.contains("aren't used")
  expect type_into(edit app, "2c").contains("groove a b 2.30 ±0.10")

  after = type_into(edit app, "1s")
  expect after.contains("groove: a → b ±0.10 ±0.02 1.00") and not after.contains("aren't used")
  expect after.contains("after 2.28 to 2.32 fits")
}

fn groove_for(at_least: units.Length?, at_most: units.Length?) -> Sheet {
  play = samples.gap_named("Play", at_least, at_most)
  Sheet { ..only("groove a b 2.2 +0.2/0, 2.1 to 2.3"), gaps: [play] }
}

test "a plan may cut the same parts after centering as before, and no others" {
  expect screen_after(groove_for(none, 2.2), each("p", "2c1p")).contains("nothing to offer")

  offered = screen_after(groove_for(2.3, none), "2c1p")
  expect offered.contains("groove: a → b 2.30 ±0.10 2.40 ±0.10 0.00")
  expect offered.contains("after 2.30 to 2.50 fits")
}

test "c moves the leeway with the size and says so, in the same step for undo" {
  (before, after, shown) = each(
    ("2.2 +0.2/0, 2.1 to 2.3", "2.3 0.1, 2.2 to 2.4", "2.30 ±0.10, with a leeway of 2.20 to 2.40"),
    (
      "2.2 +0.2/0, 2.1 to 2.25",
      "2.3 0.1, 2.2 to 2.35",
      "2.30 ±0.10, with a leeway of 2.20 to 2.35",
    ),
    (
      "6 -0.01/-0.03, 5.9 to 6",
      "5.98 0.01, 5.88 to 5.98",
      "5.98 ±0.01, with a leeway of 5.88 to 5.98",
    ),
    ("10 0.1 +0.1/0=1, 9 to 11", "10 0.1 0.05=1, 9 to 11", "10.00 ±0.10"),
  )
  var app = App.new(only("groove a b {before}"))
  expect type_into(edit app, "2c").contains("Centered at {shown}. Press u to undo.")
  expect app.sheet() == only("groove a b {after}")
  _ = type_into(edit app, "u")
  expect app.sheet() == only("groove a b {before}")
}

test "a bought-in part is centered without a question, and stays bought in" {
  var app = App.new(Sheet { ..only("pin a b 6 -0.01/-0.03"), bought_in: [named("pin")] })
  expect type_into(edit app, "2c").contains("pin a b 5.98 ±0.01 bought in")
  expect app.question is none
}

test "what's spent follows from the centered prices, even over the budget" {
  (before, spent_before, after, spent_after) = each(
    ("2.2 +0.05/0 +0.05/0=0.50", "0.50", "2.225 0.025 0.025=0.50", "0.50"),
    (
      "10 +0.2/0 +0.1/0=0.50 0.05=0.90 0.1=0.30",
      "0.00",
      "10.1 0.1 0.05=0.50 0.05=0.90 0.1=0.30",
      "0.30",
    ),
  )
  var app = App.new(Sheet { ..only("stem a b {before}"), budget: 0.10 })
  expect type_into(edit app, "2").contains("Finer machining: {spent_before} of 0.10")
  expect type_into(edit app, "c").contains("Finer machining: {spent_after} of 0.10")
  expect app.sheet() == Sheet { ..only("stem a b {after}"), budget: 0.10 }
}

test "c centers just the prices if need be, and then says that it's centered already" {
  var app = App.new(only("stem a b 10 0.1 +0.1/0=0.80"))
  screen = type_into(edit app, "2c")
  expect screen.contains("Centered at 10.00 ±0.10.") and screen.contains("Prices ±0.05 for 0.80")
  expect type_into(edit app, "c").contains("It's centered already.")
  expect type_into(edit app, "u").contains("Prices +0.10/0 for 0.80")
  expect type_into(edit app, "u").contains("There's nothing to undo.")
}

test "the message after centering has the size and tolerance in full" {
  (sizes, shown) = each(
    ("2.2 +0.05/0", "2.225 ±0.025"),
    ("-999999.999999 +999999.999998/-999999.999996", "-999999.999998 ±999999.999997"),
  )
  screen = screen_after(only("{"long".repeat(20)} a b {sizes}"), "2c")
  expect screen.contains("Centered at {shown}. Press u to undo.")
}

test "the message has all of the longest leeway too" {
  sizes = "-999999.999999 +999999.999998/-999999.999996, -999999.999999 to -999999.999998"
  expect screen_after(only("pin a b {sizes}"), "2c").lines()[22..].join(" ")
    == "Centered at -999999.999998 ±999999.999997, with a leeway of -999999.999998 to "
      + "-999999.999997. Press u to undo."
}

test "a dimension that can't be centered is left alone, with the reason" {
  (sizes, reason) = each(
    ("999999 +0.2/0, 999999 to 1000000", "an end of its leeway would be beyond 1000000 mm"),
    ("1 +0.000001/0", "its middle would take more than 6 decimals"),
    ("1 +0.1/0 +0.000001/0=1", "a price's ± tolerance would take more than 6 decimals"),
    ("1000000 +1/0", "its middle is beyond 1000000 mm"),
  )
  var app = App.new(only("pin a b {sizes}"))
  expect type_into(edit app, "2c").contains("It can't be centered: {reason}.") and app.revision == 0
  expect type_into(edit app, "u").contains("There's nothing to undo.")
}

test "c does nothing on another page, under the help, or with no dimensions" {
  (sheet, keys) = (one_sided_groove(["Room"]), each("", "s", "p", "2?", "2d"))
  var with_c = App.new(sheet), without = App.new(sheet)
  _ = type_into(edit without, keys)

  // Any key clears the message, and x is no shortcut.
  expect type_into(edit with_c, "{keys}c") == type_into(edit without, "x")
  expect with_c.sheet() == without.sheet() and with_c.revision == without.revision
}

test "in a form, c types the letter" {
  var app = App.new(one_sided_groove([]))
  expect type_into(edit app, "2ec").contains("Part groovec") and app.revision == 0
}

test "c is at the foot of the dimensions page with the other keys, and in the help" {
  expect valve_after("2").lines()[23]
    == "a add e edit d delete b bought in c center m budget u undo ? help q quit"
  expect valve_after("?").contains("b mark a part as bought in, or not c center a tolerance")
}

// Each piece of a row that two spaces set apart, with the columns at which it starts and ends.
fn pieces_of(row: Str) -> List<(Text, Size, Size)> {
  var pieces = List<(Text, Size, Size)>(), column: Size = 0
  for piece in row.split_text("  ") {
    end = column + tui.display_width(piece)
    if not piece.is_blank() {
      pieces.push((piece.trim(), end - tui.display_width(piece.trim_start()), end))
    }

    column = end + 2
  }

  pieces
}

// All that's under a heading, in the table whose first heading is `first`.
fn under(rows: [Text], first: Str, heading: Str) -> List<Text> {
  top = rows.find_last_where(row => row.starts_with(first)) else return []
  (_, start, end) = pieces_of(rows[top]).first_where(piece => piece.0 == heading) else return []
  var found = List<Text>()
  for row in rows[top + 1..] {
    if row.is_blank() or row.starts_with("╰") or row.starts_with("Flagged") { break }
    for (text, from, to) in pieces_of(row) {
      if from < end and start < to { found.push(text) }
    }
  }

  found
}

fn between(part: Str, from: Str, to: Str, sizes: Str) -> Dimension {
  Dimension { ..dimension("pin a b {sizes}"), part: named(part), from: named(from), to: named(to) }
}

const bonnet_name = "bonnet: upper gasket face → packing nut shoulder"

fn bonnet_and_stem() -> Sheet {
  (face, shoulder, seat) = ("upper gasket face", "packing nut shoulder", "knob seat")
  Sheet {
    dimensions: [
      between("bonnet", face, shoulder, "12 +0.125/-0.05 +0.025/-0.01=1.50"),
      between("stem", face, seat, "12.5 0.1"),
    ],
    gaps: [Gap { ..gap(shoulder, seat, 0.35, 0.65), name: named("Knob clearance") }],
  }
}

test "beside a long name, a chain's figures are under their headings" {
  rows = spaced_rows(bonnet_and_stem(), "")
  expect under(rows, "Chain", "Share") == ["47%", "53%"]
  expect under(rows, "Chain", "Est.") == ["~43%", "~57%"]
  expect under(rows, "Chain", "Chain").join(" ")
    == "- {bonnet_name} + stem: upper gasket face → knob seat"
}

test "beside a long name, a new tolerance and its cost are under their headings" {
  (key, after) = each(("s", "+0.025/-0.010"), ("p", "12.000 +0.025/-0.010"))
  rows = spaced_rows(bonnet_and_stem(), key)
  expect under(rows, "Dimension", "After") == [after]
    and under(rows, "Dimension", "Cost") == ["1.50"]
  expect under(rows, "Dimension", "Dimension").join(" ") == bonnet_name
}

test "a long tolerance doesn't split the words bought in" {
  var sheet = steam_valve()
  sheet.dimensions[1].tolerance = samples.tolerance("+0.015/-0.025")
  marked = spaced_rows(sheet, "").filter(row => row.contains("bought in"))
  expect marked.map(row => Text(row.cut(':').0)) == ["+ gasket", "- seal"]
}

// The first `length` characters of a name that has short, long and wide words.
fn name_of_length(length: Size) -> Text {
  words =
    "upper gasket 弁座 face of the packing-nut shoulderwithoutanyspacesinitatallfortoolong lid"
  words.char_list()[..length].map(c => "{c}").join("")
}

// A part and a gap of this name, whose chain has a bought-in part too.
fn sheet_naming(name: Str, sizes: Str, need: Str) -> Sheet {
  Sheet {
    dimensions: [between(name, "a", "b", sizes), dimension("seal b c 0 0")],
    gaps: [Gap { ..gap("a", "c", units.read_length(need), none), name: named(name) }],
    bought_in: [named("seal")],
  }
}

fn without_spaces(texts: [Text]) -> Text { texts.join("").replace(" ", "") }

test "under each heading is just what a very wide screen has there, whatever the names' length" {
  (key, names, headings) = each(
    ("", "Chain", "Size,Tol.,Share,Est."),
    ("s", "Dimension", "Now,After,Cost"),
    ("p", "Dimension", "Now,After,Cost"),
    ("s", "Gaps on these parts", "Worst case,Verdict,Est. misses"),
    ("p", "Gap", "Worst case,Verdict,Est. misses"),
  )
  (sizes, need) = each(("1 0.1 0.05=1", "0.95"), ("120.5 +0.125/-0.05 +0.025/-0.01=1200", "120.49"))
  for length in 1..=80 {
    sheet = sheet_naming(name_of_length(length), sizes, need)
    (rows, wide) = (spaced_rows(sheet, key, (80, 36)), spaced_rows(sheet, key, (300, 36)))
    for heading in headings.split(',') {
      figures = under(wide, names, heading)
      expect not figures.is_empty() and under(rows, names, heading) == figures
    }

    expect without_spaces(under(rows, names, names)) == without_spaces(under(wide, names, names))
    expect rows.any(row => row.contains("bought in")) == (names == "Chain")
  }
}

test "a table that just fits is left as it is" {
  part = "x".repeat(30)
  expect spaced_rows(sheet_naming(part, "1 0.1", "0"), "")[11..14].map(row => Text(row.trim())) == [
    "Chain                                    Size  Tol.   Share   Est.",
    "+ {part}: a → b  1.00  ±0.10   100%  ~100%",
    "+ seal: b → c                            0.00  ±0.00     0%    ~0%  bought in",
  ]
}

test "figures that leave no room for names are still all there, and so are the names" {
  (now, after) = ("+999999.999999/-999999.999998", "+999999.999998/-999999.999997")
  name = name_of_length(40)
  sheet = sheet_naming(name, "999999.999999 {now} {after}=1000000000", "0.000002")
  (key, figures) = each(
    ("", "999999.999999 {now} 100% ~100%"),
    ("s", "{now} {after} 1000000000.00 0.000002 to 1999999.999997 fits"),
    ("p", "999999.999999 {now} {after} 1000000000.00 0.000002 to 1999999.999997 fits"),
  )
  shown = without_spaces(spaced_rows(sheet, key, (each(40, 80), 60)))
  for word in "{name} {figures}".words() { expect shown.contains(word) }
}
