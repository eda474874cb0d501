// Finds one plan for the whole assembly: the new sizes and tolerances that make the most gaps fit.
import ./analysis { Analysis }
import ./plan/cluster { Cluster }
import ./plan/combine
import ./plan/draft { Frontier, Outcome }
import ./plan/exhaustive
import ./redraw
import ./sheet { Sheet }
import ./units { Money }
import ./worst_case

// How many unflagged gaps fit after a plan, and what it adds to the cost of an assembly.
pub data Gain { fitting: Size, cost: Money }

pub data Plan { sheet: Sheet, gain: Gain }

pub data Proposal {
  fitting_now: Size,
  // This is none if no plan has more gaps fitting than now.
  plan: Plan?,
  // What could be had with no budget, if more gaps would fit then.
  beyond_budget: Gain?,
}

pub fn propose(analysis: Analysis) -> Proposal {
  (affordable, unlimited) = search(cluster.all_in(analysis), analysis.sheet.budget_left())
  fitting_now = count_fitting(analysis, analysis.sheet)
  beyond = Gain { fitting: fitting_now + unlimited.score.cured, cost: unlimited.score.cost }
  Proposal {
    fitting_now,
    plan: if affordable.score.cured > 0 { checked_plan(analysis, affordable) } else { none },
    beyond_budget: if unlimited.score.cured > affordable.score.cured { beyond } else { none },
  }
}

// Returns the best outcome that's affordable, and the best at any cost.
fn search(clusters: [Cluster], budget_left: Money?) -> (Outcome, Outcome) {
  var frontiers = clusters.map(_ => Frontier.new())
  for at, each in clusters { exhaustive.improve(edit frontiers[at], each, :most_cures) }

  best = combine.best_at_any_cost(frontiers)
  max_cost = budget_left else return (best, best)
  if best.score.cost <= max_cost { return (best, best) }

  // A cluster may also spend what the others could save.
  savings = clusters.sum(each => each.most_saved())
  for at, each in clusters {
    allowance = max_cost + savings - each.most_saved()
    exhaustive.improve(edit frontiers[at], each, :each_count(allowance))
  }

  (combine.best_within(frontiers, max_cost), combine.best_at_any_cost(frontiers))
}

// The figures come from the sheet that the plan gives, and not from the search.
fn checked_plan(analysis: Analysis, outcome: Outcome) -> Plan {
  sheet = redraw.apply(analysis, outcome.changes, outcome.moves) catch _ {
    panic("the search keeps the rules")
  }

  cost = sheet.spent() - analysis.sheet.spent()
  Plan { gain: Gain { fitting: count_fitting(analysis, sheet), cost }, sheet }
}

fn count_fitting(analysis: Analysis, sheet: Sheet) -> Size {
  var count: Size = 0
  for gap, finding in analysis.findings {
    :one(links) = finding else continue
    limits = worst_case.limits(sheet.dimensions, links)
    if limits.verdict(analysis.sheet.gaps[gap].need) is :fits { count += 1 }
  }

  count
}
