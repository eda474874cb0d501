// The marks and the lines that warn of harm. Those on the plan's page are tested in plan.tests.
import random
import extra/term_ui as ui
import ../app { App }
import ../keyboard { clear, down, page_down }
import ../samples {
  dimension, gap, lopsided_stem, one_sided_groove, stem_and_cap, steam_valve, thirty_rooms,
}
import ../sheet { Sheet }
import ../units
import ./driver { frame_after, screen_after, send, type_into }

fn first_details(screen: Str, count: Size) -> List<Text> {
  lines = screen.cut_text("What it does").1 else panic("the suggestions are open")
  lines.lines()[1..=count].map(line => line.replace("│", "").trim())
}

test "a harmful suggestion is marked, and its details begin with the gaps that it harms" {
  stem = screen_after(lopsided_stem(), "s")
  expect stem.contains("1 change 1.00 0.005 outside HARMFUL")
  expect first_details(stem, 3) == [
    "Harms Lift by the estimate: misses rise from ~0.35% to ~50%",
    `Harms Reach by the verdict: "can be tight" turns to "never fits"`,
    "",
  ]

  groove = screen_after(one_sided_groove(["Room"]), "s")
  expect groove.contains("Cheapest way to fit: 1 change 0.50 fits ~HARMFUL (est.)")
  expect groove.contains("after 2.20 to 2.30 can be tight ~50%")
  expect first_details(groove, 2)
    == ["Harms Room by the estimate: misses rise from ~6.68% to ~50%", ""]
}

test "a harmless suggestion has no mark" {
  screen = screen_after(each(stem_and_cap(), steam_valve()), "s" + down.repeat(each(0..7)))
  expect screen.contains("What it does") and not screen.lower_ascii().contains("harm")
}

test "every harmed gap's name can be scrolled to" {
  pages = List.filled_by(3, count => screen_after(thirty_rooms(), "s\t" + page_down.repeat(count)))
  for number in 1..=30 {
    expect pages.any(page => page.contains("Harms Room {number} by the estimate"))
  }
}

test "a long name doesn't push the mark out of its row" {
  var sheet = one_sided_groove(["Room"])
  sheet.dimensions[0] = dimension("{"groove".repeat(20)} a b 2.2 +0.2/0 +0.1/0=1 +0.100001/0=2")
  screen = screen_after(sheet, "s", (each(60, 80), 24))
  expect screen.contains("2.00 0.000001 outside ~HARMFUL (est.)")
}

test "a row's mark follows the suggestion that's in it" {
  var sheet = one_sided_groove(["Room"])
  sheet.dimensions[0] = dimension("groove a b 2.2 +0.2/0 +0.1/0=0.50 +0.17/+0.03=0.10")
  var app = App.new(sheet), session = ui.Session.new((80, 24))
  for (keys, is_marked) in [("s", true), ("m0.1\r", false), ("m{clear}\r", true)] {
    frame = send(edit session, edit app, keys)
    first_row = frame.text().lines().first_where(row => row.contains("1 change"))
    expect first_row?.contains("HARMFUL") == is_marked
  }
}

test "a warning that rests on an estimate is drawn as one, and one by the verdict isn't" {
  (sheet, keys, text, style) = each(
    (one_sided_groove(["Room"]), "s", "HARMFUL", look.estimated),
    (one_sided_groove(["Room"]), "p", "HARMFUL", look.estimated),
    (lopsided_stem(), "s", "HARMFUL", look.bad),
    (lopsided_stem(), "s", "Harms Lift", look.estimated),
    (lopsided_stem(), "s", "Harms Reach", look.bad),
    (lopsided_stem(), "s\r", "1 by the estimate", look.estimated),
    (lopsided_stem(), "s\r", "1 by the verdict", look.bad),
  )
  frame = frame_after(sheet, keys)
  runs = frame.runs().flat_map(row => row.filter(run => run.text.contains(text)))
  expect runs.map(run => (run.style.color, run.style.italic)) == [(style.color, style.italic)]
}

// Three dimensions in a row, with one-sided tolerances and prices, and four gaps near their limits.
fn one_sided_stack(edit rng: random.Rng) -> Sheet {
  var sheet = Sheet {}
  for at in 0..3 {
    prices =
      List.filled_by(2, _ => "+0.{rng.below(20).zero_pad(2)}/+0.{rng.below(20).zero_pad(2)}=1")
    sheet.dimensions.push(dimension("pin{rng.below(2)} {at} {at + 1} 1 +0.2/0 {prices.join(" ")}"))
  }

  for _ in 0..4 {
    first = rng.below(3)
    count = 1 + rng.below(3 - first)
    limit = units.Length(units.Mm.units(count * (1_000_000 + 10_000 * rng.below(21))))
    (from, to) = ("{first}", "{first + count}")
    sheet.gaps.push(match rng.below(3) {
      0 => gap(from, to, limit, none)
      1 => gap(to, from, -limit, none)
      else => gap(from, to, units.Length(limit - 0.1), limit)
    })
  }

  sheet
}

// Each gap's verdict and its estimated misses in ppm, as read from the table of gaps.
fn shown_gaps(screen: Str) -> List<(Text, Int)> {
  screen.lines()[3..7].map(row => {
    (figures, misses) = row.replace("│", "").trim().cut('~')
    shown = misses else panic("the gap has an estimate")
    number = shown.trim_suffix(" ppm").trim_suffix("%").to_float() else panic("it's a number")
    ppm = (number * if shown.ends_with("%") { 10_000.0 } else { 1.0 }).round().to_int()
    verdict = ["never fits", "fits"].first_where(label => figures.contains(label)) else "misses"
    (Text(verdict), ppm else panic("it's finite"))
  })
}

test "the warnings agree with comparing the table of gaps before and after" {
  var rng = random.new(1), outcomes = Set<Text>()
  for _ in 0..150 {
    sheet = one_sided_stack(edit rng)
    var app = App.new(sheet)
    before = shown_gaps(type_into(edit app, ""))
    offered = type_into(edit app, "s" + down.repeat(rng.below(3)))
    if not offered.contains("What it does") { continue }

    heading =
      offered.lines().find_where(line => line.starts_with("│Change")) else panic("it's listed")
    row = offered.lines()[heading + 1 + app.selected_suggestion]
    asked = type_into(edit app, "\r")
    is_waiting = app.sheet() == sheet
    var harms = List<Text>()
    for at, (verdict, misses) in shown_gaps(type_into(edit app, "y")) {
      if verdict == "never fits" and before[at].0 != verdict {
        harms.push("Harms {sheet.gaps[at].name} by the verdict")
      } else if verdict != "fits" and misses > before[at].1 {
        harms.push("Harms {sheet.gaps[at].name} by the estimate")
      }
    }

    named_first = first_details(offered, 5).filter(line => line.starts_with("Harms"))
    expect named_first.map(line => Text(line.cut(':').0)) == harms
    expect is_waiting == not harms.is_empty() and app.sheet() != sheet
    expect asked.contains("│ {harms.size.with_noun("gap is", "gaps are")} harmed") == is_waiting
    expect row.contains("HARMFUL") == is_waiting
    outcomes.add(harms.first()?.cut_last(' ').1 else "harmless")
  }

  expect outcomes.size == 3
}
