import ../analysis { Analysis }
import ../samples { dimensions, gap, steam_valve, stem_under_cap }
import ../sheet { Sheet }

// The cures and the cost of each outcome for the first cluster.
fn found(sheet: Sheet, aim: Aim) -> List<Text> {
  var frontier = Frontier.new(), left = effort.unlimited
  improve(edit frontier, cluster.all_in(Analysis.new(sheet))[0], aim, edit left)
  frontier.outcomes.map(outcome => "{outcome.score.cured} for {outcome.score.cost}")
}

test "gaps are cured one after another, by moves or by the tolerances that are best value" {
  expect found(stem_under_cap("9.5 to 10.5"), :most_cures) == ["0 for 0.00", "1 for 0.00"]
  expect found(steam_valve(), :most_cures) == ["0 for 0.00", "1 for 1.50", "2 for 4.20"]
}

test "a gap that's too dear or can't be cured doesn't hold up the others" {
  sheet = Sheet {
    dimensions: dimensions(["stem a b 10 0.1 0=5", "cap b c 5 0.1, 5 to 6", "pin c d 1 0.1 0=1"]),
    gaps: [
      gap("a", "b", 9.91, none),
      gap("a", "d", 20, none),
      gap("b", "d", 6.9, none),
      gap("b", "c", 5.8, none),
    ],
  }

  expect found(sheet, :each_count(4)).last() == "2 for 1.00"
}
