import ../analysis { Analysis }
import ../samples { dimensions, gap_named, steam_valve, valve_with_leeway }
import ../sheet { Sheet }
import ../units

// The first cluster's frontier, as cures, cost, distance moved and tolerances changed.
fn scores(sheet: Sheet, aim: Aim) -> List<Text> {
  var frontier = Frontier.new(), left = effort.unlimited
  improve(edit frontier, cluster.all_in(Analysis.new(sheet))[0], aim, edit left)
  frontier.outcomes.map(outcome => {
    Score { cured, cost, moved, tightened } = outcome.score
    "{cured} {cost} {moved.text().without_trailing_zeros()} {tightened}"
  })
}

test "each number of cures gets its best plan, up to a cost" {
  expect scores(steam_valve(), :each_count(5)) == ["0 0.00 0 0", "1 1.50 0 2", "2 3.40 0 4"]
  expect scores(steam_valve(), :each_count(3.39)) == ["0 0.00 0 0", "1 1.50 0 2"]
  expect scores(valve_with_leeway(), :each_count(5))
    == ["0 0.00 0 0", "1 0.00 0.08 0", "2 2.70 0.04 3"]
}

test "a plan with the most cures is found whatever it costs" {
  expect scores(steam_valve(), :most_cures).last() == "2 3.40 0 4"
}

test "a free tolerance is changed to save a move, and not otherwise" {
  (least, best) = each(("9.95", "1 0.00 0 1"), ("10.1", "1 0.00 0.12 1"))
  sheet = Sheet {
    dimensions: dimensions(["stem a b 10 0.1 +0.01/-0.1=0 0.02=0, 9 to 11"]),
    gaps: [gap_named("Lift", units.read_length(least), none)],
  }

  expect scores(sheet, :most_cures).last() == best
}
