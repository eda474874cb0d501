import system { FakeDisk }
import tasks
import ./samples { steam_valve, steam_valve_json }
import ./units { Price }

with Fs, Disk, FileInfo, FileControl = FakeDisk.new()

test "a sheet reads back as it was saved" {
  var (file, empty) = open("valve.json")
  expect empty == Sheet {} and not Fs.files.has("valve.json")
  file.save(empty)
  file.save(steam_valve())
  expect open("valve.json").1 == steam_valve()
}

test "a file that breaks a rule is refused" {
  (right, wrong) = each(
    (`"nominal": 32`, `"nominal": 32.0000001`),
    (`"nominal": 32`, `"nominal": 1e7`),
    (`"lower": -0.1,`, `"lower": 0.2,`),
    (`"to": "body face"`, `"to": "SEAT"`),
    (`"part": "body"`, `"part": " "`),
    (`{"at_least": 0.1}`, `{}`),
    (`"bought_in"`, `"bought"`),
  )
  Fs.files["valve.json"] = steam_valve_json.replace(right, wrong)
  expect open("valve.json") fails json.Error { .. }
}

test "someone else's change isn't overwritten" {
  var (file, _) = open("valve.json")
  Fs.files["valve.json"] = copy "theirs".bytes
  expect file.save(steam_valve()) fails ChangedElsewhere {}
  expect Fs.files["valve.json"] == "theirs"
}

test "of several copies that save at once, one succeeds and the rest are told" {
  (opened, _) = open("valve.json")
  simulate(only: [], () => {
    budgets: List<Price> = [1, 2, 3]
    winners = tasks
      .map(budgets, budget => {
        var file = copy opened
        file.save(Sheet { budget }) catch ChangedElsewhere(_) { return none }
        some(budget)
      })
      .filter_map(winner => winner)
    expect winners.size == 1 and open("valve.json").1.budget == winners[0]
  })
}
