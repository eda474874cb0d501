import sim
import system { FakeDisk }
import tasks
import ./name { Name }
import ./samples { named, steam_valve, steam_valve_json, valve_with_leeway }
import ./sheet { Dimension, Gap, Need, Offer }
import ./units { Length, Price, Tolerance }

with Fs, Disk, FileInfo, FileControl = FakeDisk.new()

test "a sheet reads back as it was saved" {
  var (file, empty) = open("valve.json")
  expect empty == Sheet {} and not Fs.files.has("valve.json")
  file.save(empty)
  file.save(steam_valve())
  expect open("valve.json").1 == steam_valve()
}

test "a file that breaks a rule is refused" {
  (right, wrong) = each(
    (`"nominal": 32`, `"nominal": 32.0000001`),
    (`"nominal": 32`, `"nominal": 1e7`),
    (`"lower": -0.1,`, `"lower": 0.2,`),
    (`"to": "body face"`, `"to": "SEAT"`),
    (`"part": "body"`, `"part": " "`),
    (`{"at_least": 0.1}`, `{}`),
  )
  Fs.files["valve.json"] = steam_valve_json.replace(right, wrong)
  expect open("valve.json") fails json.Error { .. }
}

test "a file with a field that isn't known is refused" {
  Fs.files["valve.json"] = steam_valve_json.replace(`"bought_in"`, `"bought"`)
  expect open("valve.json") fails UnknownField { path: "bought", line: some(24) }
}

fn refusal_of(contents: Str) -> Text {
  Fs.files["valve.json"] = copy contents.bytes
  _ = open("valve.json") catch e { return "{e}" }
  panic("it was opened")
}

test "whichever field is misspelled, the message names it and gives its line" {
  lines = to_json(valve_with_leeway()).lines().map(line => Text(line))
  for at, line in lines {
    (start, some(rest)) = line.cut_text(`":`) else continue
    var misspelled = copy lines
    misspelled[at] = "{start}z\":{rest}"
    message = refusal_of(misspelled.join("\n"))
    expect message.contains("{start.trim().trim_prefix(`"`)}z\"")
    expect message.contains("line {at + 1},") and message.contains("may be misspelled")
  }
}

test "a field's name is shown with its control characters escaped" {
  (name, shown) = each(
    (`a\u001b[2Jb`, `a\u001b[2Jb`),
    (`a\nb`, `a\nb`),
    ("a\u{7f}b", `a\u007fb`),
    ("a\u{9b}b", `a\xc2\x9bb`),
    ("a\u{202e}b", `a\xe2\x80\xaeb`),
    (`\ud800`, `\ud800`),
    ("budgét", "budgét"),
    ("*", "*"),
    ("", ""),
  )
  message = refusal_of("\{\"{name}\": 3}")
  expect message.contains("\"{shown}\"") and message.contains("may be misspelled")
  for c in message.chars { expect not c.is_unsafe_to_print() }
}

test "other mistakes in a file aren't put down to spelling" {
  expect refusal_of(`{"budget": "x"}`) == `"budget": must be a number`
  expect refusal_of(`{"gaps": [{}]}`) == `"gaps[0].name": is needed`
}

test "a leeway is saved, and a sheet from before there were any has none" {
  Fs.files["valve.json"] = copy steam_valve_json
  var (file, older) = open("valve.json")
  expect older.dimensions.all(dimension => dimension.leeway is none)
  file.save(valve_with_leeway())
  expect open("valve.json").1 == valve_with_leeway()
}

test "someone else's change isn't overwritten" {
  var (file, _) = open("valve.json")
  Fs.files["valve.json"] = copy "theirs".bytes
  expect file.save(steam_valve()) fails ChangedElsewhere {}
  expect Fs.files["valve.json"] == "theirs"
}

test "of several copies that save at once, one succeeds and the rest are told" {
  (opened, _) = open("valve.json")
  simulate(only: [], () => {
    budgets: List<Price> = [1, 2, 3]
    winners = tasks
      .map(budgets, budget => {
        var file = copy opened
        file.save(Sheet { budget }) catch ChangedElsewhere(_) { return none }
        some(budget)
      })
      .filter_map(winner => winner)
    expect winners.size == 1 and open("valve.json").1.budget == winners[0]
  })
}

test "any sheet reads back as it was saved" (
  typed: List<(Text, Length, Tolerance, Price)>,
  need: Need,
  budget: Price?,
) {
  var sheet = Sheet { budget }
  for (text, nominal, tolerance, price) in typed {
    name = Name.of(text) else continue
    other = named("{text} end")
    offers: List<Offer> = [Offer { tolerance, price }]
    sheet.dimensions.push(Dimension {
      part: name,
      from: name,
      to: other,
      nominal,
      tolerance,
      offers,
    })

    sheet.gaps.push(Gap { name, from: other, to: name, need })
    sheet.bought_in.push(name)
  }

  expect json.decode_saved<Sheet>(to_json(sheet)) == sheet
}

test "a failing disk or a power cut leaves a whole sheet, and no older than the last save" {
  Fs.files["valve.json"] = copy steam_valve_json
  var (file, sheet) = open("valve.json")
  var oldest: Price = 5
  simulate(() => {
    for budget in [Price(6), Price(7), Price(8)] {
      sheet.budget = budget
      file.save(sheet) catch e {
        // A save of our own that failed halfway isn't taken for someone else's.
        expect e is not ChangedElsewhere(_)
        continue
      }

      oldest = budget
    }

    Disk.restart(Sim.below(9))
  })

  found = open("valve.json").1
  expect found == Sheet { ..sheet, budget: found.budget } and oldest <= (found.budget else 0) <= 8
}

test "a sheet's text is safe to print and reads back, whatever characters a name has" {
  var typed = ""
  for code in 0..0x11_0000 {
    if Char.of(u32(code)) is some(c) and (code < 0x3000 or c.is_unsafe_to_print()) {
      typed.push_char(c)
    }
  }

  sheet = Sheet { bought_in: [named(typed)] }
  for c in to_json(sheet).chars { expect c == '\n' or not c.is_unsafe_to_print() }
  expect json.decode_saved<Sheet>(to_json(sheet)) == sheet
}
