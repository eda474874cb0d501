import extra/tui
import ./keyboard { page_down }
import ./samples { dimension, dimensions, gap, lopsided_stem, named, one_sided_groove, steam_valve }
import ./sheet { Dimension, Gap }
import ./units
import ./view/driver { escape, frame_after, pause, spaced_rows, type_into }

test "every change can be undone" {
  var app = App.new(steam_valve())
  _ = type_into(edit app, "d".repeat(6) + "2b" + "d".repeat(14))
  expect app.sheet().gaps.is_empty() and app.sheet().dimensions.is_empty()
  expect type_into(edit app, "u".repeat(20)).contains("There's nothing to undo.")
  expect app.sheet() == steam_valve()
}

test "an assembly is entered from nothing, and shown to its smallest unit" {
  var app = App.new(Sheet {})
  expect type_into(edit app, "").contains("There are no gaps yet.")
  _ = type_into(edit app, "2abody\tfloor\tlid\t30\t+0.1/0\rastem\tFloor\ttip\t29.9\t0.0125\r")
  expect app.selected_dimension == 1
  expect type_into(edit app, "1aplay\ttip\tlid\t0.1\r")
    .contains("play 0.1000 or more 0.0875 to 0.2125 can be tight")
}

test "no keys cause a panic, and undoing them all restores the sheet" (choices: List<u8>) {
  var app = App.new(steam_valve()), session = ui.Session.new((80, 24))
  for choice in choices.first_items(40) {
    _ = pause(edit session, edit app)
    events = session.active_events() + [:key(:escape, :plain)]
    session.send_event(events[choice % events.size])
  }

  for _ in 0..40 { app.undo() }
  expect app.sheet() == steam_valve()
}

test "estimates have a style of their own, which exact figures never have" {
  sheet = each(steam_valve(), lopsided_stem(), one_sided_groove(["Room"]))
  for row in frame_after(sheet, each("", "s", "p")).runs() {
    for run in row {
      if run.text.is_blank() { continue }
      expect run.text.contains("~") == (run.style.color is :cyan and run.style.italic)
    }
  }
}

test "a name from a file can't send the terminal a command" {
  var sheet = steam_valve()
  sheet.gaps[0].name = named("\x1b[2Jlift")
  sheet.dimensions[0].part = named("\x1b[2Jbody")
  var app = App.new(sheet)
  expect not type_into(edit app, each("", "s", "p", "d", "2", "2e", "2ab")).contains("\x1b")
}

test "a screen of any size can be drawn" (columns: u8, rows: u8) {
  var app = App.new(steam_valve())
  _ = type_into(edit app, each("", "2", "2e", "s", "p"), (Int(columns), Int(rows)))
}

// Each gap's details, and each suggestion's, are too long for the screen.
fn long_stack() -> Sheet {
  Sheet {
    dimensions: List.filled_by(20, at => dimension("pin {at} {at + 1} 10 0.1 0.05=1")),
    gaps: List.filled_by(8, at => gap("{at}", "20", units.Length(199 - 10 * at), none)),
  }
}

test "scrolling one gap's details doesn't hide the top of a suggestion's, or the next gap's" {
  (key, top) = each(("s", "pin: 0 → 1 ±0.10 ±0.05"), ("d", "Worst case, exact 188.10 to 191.90"))
  var app = App.new(long_stack())
  expect type_into(edit app, "\t{page_down}{key}").contains(top)
}

fn details_on(screen: Str) -> Text { screen.split_text("╭").last() else panic("there's a panel") }

test "whenever the details show something new, they start from the top" {
  (page, key) = (each("", "s", "2"), each("s", "d", "u", "b", "1", "2", "\r", escape))
  var before = App.new(long_stack())
  _ = type_into(edit before, "m99\r{page}")

  var after = copy before
  screen = type_into(edit after, "\t{page_down}{key}")
  is_new = (after.revision, after.page, after.advising is none)
    != (before.revision, before.page, before.advising is none)
  if is_new {
    expect details_on(screen) == details_on(type_into(edit after, ""))
  }
}

// Each piece of a row that two spaces set apart, with the columns at which it starts and ends.
fn pieces_of(row: Str) -> List<(Text, Size, Size)> {
  var pieces = List<(Text, Size, Size)>(), column: Size = 0
  for piece in row.split_text("  ") {
    end = column + tui.display_width(piece)
    if not piece.is_blank() {
      pieces.push((piece.trim(), end - tui.display_width(piece.trim_start()), end))
    }

    column = end + 2
  }

  pieces
}

// All that's under a heading, in the table whose first heading is `first`.
fn under(rows: [Text], first: Str, heading: Str) -> List<Text> {
  top = rows.find_last_where(row => row.starts_with(first)) else return []
  (_, start, end) = pieces_of(rows[top]).first_where(piece => piece.0 == heading) else return []
  var found = List<Text>()
  for row in rows[top + 1..] {
    if row.is_blank() or row.starts_with("╰") or row.starts_with("Flagged") { break }
    for (text, from, to) in pieces_of(row) {
      if from < end and start < to { found.push(text) }
    }
  }

  found
}

fn between(part: Str, from: Str, to: Str, sizes: Str) -> Dimension {
  Dimension { ..dimension("pin a b {sizes}"), part: named(part), from: named(from), to: named(to) }
}

const bonnet_name = "bonnet: upper gasket face → packing nut shoulder"

fn bonnet_and_stem() -> Sheet {
  (face, shoulder, seat) = ("upper gasket face", "packing nut shoulder", "knob seat")
  Sheet {
    dimensions: [
      between("bonnet", face, shoulder, "12 +0.125/-0.05 +0.025/-0.01=1.50"),
      between("stem", face, seat, "12.5 0.1"),
    ],
    gaps: [Gap { ..gap(shoulder, seat, 0.35, 0.65), name: named("Knob clearance") }],
  }
}

test "beside a long name, a chain's figures are under their headings" {
  rows = spaced_rows(bonnet_and_stem(), "")
  expect under(rows, "Chain", "Share") == ["47%", "53%"]
  expect under(rows, "Chain", "Est.") == ["~43%", "~57%"]
  expect under(rows, "Chain", "Chain").join(" ")
    == "- {bonnet_name} + stem: upper gasket face → knob seat"
}

test "beside a long name, a new tolerance and its cost are under their headings" {
  (key, after) = each(("s", "+0.025/-0.010"), ("p", "12.000 +0.025/-0.010"))
  rows = spaced_rows(bonnet_and_stem(), key)
  expect under(rows, "Dimension", "After") == [after]
    and under(rows, "Dimension", "Cost") == ["1.50"]
  expect under(rows, "Dimension", "Dimension").join(" ") == bonnet_name
}

test "a long tolerance doesn't split the words bought in" {
  var sheet = steam_valve()
  sheet.dimensions[1].tolerance = samples.tolerance("+0.015/-0.025")
  marked = spaced_rows(sheet, "").filter(row => row.contains("bought in"))
  expect marked.map(row => Text(row.cut(':').0)) == ["+ gasket", "- seal"]
}

// The first `length` characters of a name that has short, long and wide words.
fn name_of_length(length: Size) -> Text {
  words =
    "upper gasket 弁座 face of the packing-nut shoulderwithoutanyspacesinitatallfortoolong lid"
  words.char_list()[..length].map(c => "{c}").join("")
}

// A part and a gap of this name, whose chain has a bought-in part too.
fn sheet_naming(name: Str, sizes: Str, need: Str) -> Sheet {
  Sheet {
    dimensions: [between(name, "a", "b", sizes), dimension("seal b c 0 0")],
    gaps: [Gap { ..gap("a", "c", units.read_length(need), none), name: named(name) }],
    bought_in: [named("seal")],
  }
}

fn without_spaces(texts: [Text]) -> Text { texts.join("").replace(" ", "") }

test "under each heading is just what a very wide screen has there, whatever the names' length" {
  (key, names, headings) = each(
    ("", "Chain", "Size,Tol.,Share,Est."),
    ("s", "Dimension", "Now,After,Cost"),
    ("p", "Dimension", "Now,After,Cost"),
    ("s", "Gaps on these parts", "Worst case,Verdict,Est. misses"),
    ("p", "Gap", "Worst case,Verdict,Est. misses"),
  )
  (sizes, need) = each(("1 0.1 0.05=1", "0.95"), ("120.5 +0.125/-0.05 +0.025/-0.01=1200", "120.49"))
  for length in 1..=80 {
    sheet = sheet_naming(name_of_length(length), sizes, need)
    (rows, wide) = (spaced_rows(sheet, key, (80, 36)), spaced_rows(sheet, key, (300, 36)))
    for heading in headings.split(',') {
      figures = under(wide, names, heading)
      expect not figures.is_empty() and under(rows, names, heading) == figures
    }

    expect without_spaces(under(rows, names, names)) == without_spaces(under(wide, names, names))
    expect rows.any(row => row.contains("bought in")) == (names == "Chain")
  }
}

test "a table that just fits is left as it is" {
  part = "x".repeat(30)
  expect spaced_rows(sheet_naming(part, "1 0.1", "0"), "")[11..14].map(row => Text(row.trim())) == [
    "Chain                                    Size  Tol.   Share   Est.",
    "+ {part}: a → b  1.00  ±0.10   100%  ~100%",
    "+ seal: b → c                            0.00  ±0.00     0%    ~0%  bought in",
  ]
}

test "figures that leave no room for names are still all there, and so are the names" {
  (now, after) = ("+999999.999999/-999999.999998", "+999999.999998/-999999.999997")
  name = name_of_length(40)
  sheet = sheet_naming(name, "999999.999999 {now} {after}=1000000000", "0.000002")
  (key, figures) = each(
    ("", "999999.999999 {now} 100% ~100%"),
    ("s", "{now} {after} 1000000000.00 0.000002 to 1999999.999997 fits"),
    ("p", "999999.999999 {now} {after} 1000000000.00 0.000002 to 1999999.999997 fits"),
  )
  shown = without_spaces(spaced_rows(sheet, key, (each(40, 80), 60)))
  for word in "{name} {figures}".words() { expect shown.contains(word) }
}
