// The tables in a gap's details, a suggestion's details and the plan, as they're drawn there.
import ../samples { dimension, gap, named, steam_valve }
import ../sheet { Dimension, Gap, Sheet }
import ../units
import ./driver { spaced_rows }

// Each piece of a row that two spaces set apart, with the columns at which it starts and ends.
fn pieces_of(row: Str) -> List<(Text, Size, Size)> {
  var pieces = List<(Text, Size, Size)>(), column: Size = 0
  for piece in row.split_text("  ") {
    end = column + tui.display_width(piece)
    if not piece.is_blank() {
      pieces.push((piece.trim(), end - tui.display_width(piece.trim_start()), end))
    }

    column = end + 2
  }

  pieces
}

// All that's under a heading, in the table whose first heading is `first`.
fn under(rows: [Text], first: Str, heading: Str) -> List<Text> {
  top = rows.find_last_where(row => row.starts_with(first)) else return []
  (_, start, end) = pieces_of(rows[top]).first_where(piece => piece.0 == heading) else return []
  var found = List<Text>()
  for row in rows[top + 1..] {
    if row.is_blank() or row.starts_with("╰") or row.starts_with("Flagged") { break }
    for (text, from, to) in pieces_of(row) {
      if from < end and start < to { found.push(text) }
    }
  }

  found
}

fn between(part: Str, from: Str, to: Str, sizes: Str) -> Dimension {
  Dimension { ..dimension("pin a b {sizes}"), part: named(part), from: named(from), to: named(to) }
}

const bonnet_name = "bonnet: upper gasket face → packing nut shoulder"

fn bonnet_and_stem() -> Sheet {
  (face, shoulder, seat) = ("upper gasket face", "packing nut shoulder", "knob seat")
  Sheet {
    dimensions: [
      between("bonnet", face, shoulder, "12 +0.125/-0.05 +0.025/-0.01=1.50"),
      between("stem", face, seat, "12.5 0.1"),
    ],
    gaps: [Gap { ..gap(shoulder, seat, 0.35, 0.65), name: named("Knob clearance") }],
  }
}

test "beside a long name, a chain's figures are under their headings" {
  rows = spaced_rows(bonnet_and_stem(), "")
  expect under(rows, "Chain", "Share") == ["47%", "53%"]
  expect under(rows, "Chain", "Est.") == ["~43%", "~57%"]
  expect under(rows, "Chain", "Chain").join(" ")
    == "- {bonnet_name} + stem: upper gasket face → knob seat"
}

test "beside a long name, a new tolerance and its cost are under their headings" {
  (key, after) = each(("s", "+0.025/-0.010"), ("p", "12.000 +0.025/-0.010"))
  rows = spaced_rows(bonnet_and_stem(), key)
  expect under(rows, "Dimension", "After") == [after]
    and under(rows, "Dimension", "Cost") == ["1.50"]
  expect under(rows, "Dimension", "Dimension").join(" ") == bonnet_name
}

test "a long tolerance doesn't split the words bought in" {
  var sheet = steam_valve()
  sheet.dimensions[1].tolerance = samples.tolerance("+0.015/-0.025")
  marked = spaced_rows(sheet, "").filter(row => row.contains("bought in"))
  expect marked.map(row => Text(row.cut(':').0)) == ["+ gasket", "- seal"]
}

// The first `length` characters of a name that has short, long and wide words.
fn name_of_length(length: Size) -> Text {
  words =
    "upper gasket 弁座 face of the packing-nut shoulderwithoutanyspacesinitatallfortoolong lid"
  words.char_list()[..length].map(c => "{c}").join("")
}

// A part and a gap of this name, whose chain has a bought-in part too.
fn sheet_naming(name: Str, sizes: Str, need: Str) -> Sheet {
  Sheet {
    dimensions: [between(name, "a", "b", sizes), dimension("seal b c 0 0")],
    gaps: [Gap { ..gap("a", "c", units.read_length(need), none), name: named(name) }],
    bought_in: [named("seal")],
  }
}

fn without_spaces(texts: [Text]) -> Text { texts.join("").replace(" ", "") }

test "under each heading is just what a very wide screen has there, whatever the names' length" {
  (key, names, headings) = each(
    ("", "Chain", "Size,Tol.,Share,Est."),
    ("s", "Dimension", "Now,After,Cost"),
    ("p", "Dimension", "Now,After,Cost"),
    ("s", "Gaps on these parts", "Worst case,Verdict,Est. misses"),
    ("p", "Gap", "Worst case,Verdict,Est. misses"),
  )
  (sizes, need) = each(("1 0.1 0.05=1", "0.95"), ("120.5 +0.125/-0.05 +0.025/-0.01=1200", "120.49"))
  for length in 1..=80 {
    sheet = sheet_naming(name_of_length(length), sizes, need)
    (rows, wide) = (spaced_rows(sheet, key, (80, 36)), spaced_rows(sheet, key, (300, 36)))
    for heading in headings.split(',') {
      figures = under(wide, names, heading)
      expect not figures.is_empty() and under(rows, names, heading) == figures
    }

    expect without_spaces(under(rows, names, names)) == without_spaces(under(wide, names, names))
    expect rows.any(row => row.contains("bought in")) == (names == "Chain")
  }
}

test "a table that just fits is left as it is" {
  part = "x".repeat(30)
  expect spaced_rows(sheet_naming(part, "1 0.1", "0"), "")[11..14].map(row => Text(row.trim())) == [
    "Chain                                    Size  Tol.   Share   Est.",
    "+ {part}: a → b  1.00  ±0.10   100%  ~100%",
    "+ seal: b → c                            0.00  ±0.00     0%    ~0%  bought in",
  ]
}

test "figures that leave no room for names are still all there, and so are the names" {
  (now, after) = ("+999999.999999/-999999.999998", "+999999.999998/-999999.999997")
  name = name_of_length(40)
  sheet = sheet_naming(name, "999999.999999 {now} {after}=1000000000", "0.000002")
  (key, figures) = each(
    ("", "999999.999999 {now} 100% ~100%"),
    ("s", "{now} {after} 1000000000.00 0.000002 to 1999999.999997 fits"),
    ("p", "999999.999999 {now} {after} 1000000000.00 0.000002 to 1999999.999997 fits"),
  )
  shown = without_spaces(spaced_rows(sheet, key, (each(40, 80), 60)))
  for word in "{name} {figures}".words() { expect shown.contains(word) }
}
