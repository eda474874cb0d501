// Finds one plan for the whole assembly: the new sizes and tolerances that make the most gaps fit.
import ./analysis { Analysis }
import ./plan/cluster { Cluster }
import ./plan/combine
import ./plan/draft { Aim, Frontier, Outcome }
import ./plan/effort { Effort }
import ./plan/exhaustive
import ./plan/greedy
import ./redraw
import ./sheet { Sheet, total_cents }
import ./units { Money }
import ./worst_case

// For each stage of the search. Each then takes a few tenths of a second at most.
const default_effort = Effort { steps_left: 200_000_000 }

// The search is never cut short on a sheet with up to this many gaps, made-here dimensions in their
// chains, and prices for each of those. README.md promises that.
const few_gaps = 6
const few_dimensions = 10
const few_prices = 2

// How many unflagged gaps fit after a plan, and what it adds to the cost of an assembly.
pub data Gain { fitting: Size, cost: Money }

pub data Plan { sheet: Sheet, gain: Gain }

pub data Proposal {
  fitting_now: Size,
  // This is none if no plan has more gaps fitting than now.
  plan: Plan?,
  // What could be had with no budget, if more gaps would fit then.
  beyond_budget: Gain?,
  // This is false if the search was cut short, so that a better plan may exist.
  is_exhaustive: Bool,
}

// The unflagged gaps that fit in the worst case, if the sheet's dimensions were these.
spec fn fitting_in(analysis: Analysis, sheet: Sheet) -> Int {
  range_list(0, analysis.findings.size).count(gap => {
    analysis.findings.get(gap) is some(:one(links))
      and analysis.sheet.gaps.get(gap)?.need is some(need)
      and worst_case.always_fits(sheet.dimensions, links, need)
  })
}

spec fn Plan.is_as_shown(self, analysis: Analysis) -> Bool {
  redraw.keeps_the_rules(analysis, @sheet)
    and @gain.fitting == fitting_in(analysis, @sheet)
    and @gain.cost.units == total_cents(@sheet.dimensions) - total_cents(analysis.sheet.dimensions)
}

pub spec fn Proposal.is_as_shown(self, analysis: Analysis) -> Bool {
  @fitting_now == fitting_in(analysis, analysis.sheet)
    and if @plan is some(plan) {
      plan.is_as_shown(analysis) and plan.gain.fitting > @fitting_now
    }
}

// `max_effort` only applies to a sheet that isn't small.
pub fn propose(analysis: Analysis, max_effort: Effort = default_effort) -> Proposal {
  claim result.is_as_shown(analysis)

  clusters = cluster.all_in(analysis).sorted_by(each => each.members.size * each.ends.size)
  limit = if is_small(clusters) { effort.unlimited } else { max_effort }
  Found { affordable, unlimited, is_exhaustive } =
    search(clusters, analysis.sheet.budget_left(), limit)
  fitting_now = count_fitting(analysis, analysis.sheet)
  best = checked_plan(analysis, affordable)
  beyond = Gain { fitting: fitting_now + unlimited.score.cured, cost: unlimited.score.cost }
  Proposal {
    fitting_now,
    plan: if best.gain.fitting > fitting_now { best } else { none },
    beyond_budget: if beyond.fitting > best.gain.fitting { beyond } else { none },
    is_exhaustive,
  }
}

// This takes in every sheet that has few gaps, dimensions and prices.
fn is_small(clusters: [Cluster]) -> Bool {
  // A gap has a low end and a high end. A dimension may keep its tolerance, or take a priced one.
  (few_ends, few_choices) = (2 * few_gaps, 1 + few_prices)
  clusters.sum(each => each.misfits.size) <= few_gaps
    and clusters.sum(each => each.ends.size) <= few_ends
    and clusters.sum(each => each.members.size) <= few_dimensions
    and clusters.all(each => each.members.all(member => member.choices.size <= few_choices))
}

// The best outcome that's affordable, and the best at any cost.
data Found { affordable: Outcome, unlimited: Outcome, is_exhaustive: Bool }

fn search(clusters: [Cluster], budget_left: Money?, limit: Effort) -> Found {
  var frontiers = clusters.map(_ => Frontier.new())
  has_best = improve(edit frontiers, clusters, clusters.map(_ => Aim.most_cures), limit)
  best = combine.best_at_any_cost(frontiers)
  max_cost = budget_left else best.score.cost
  if best.score.cost <= max_cost {
    return Found { affordable: best, unlimited: best, is_exhaustive: has_best }
  }

  // A cluster may also spend what the others could save.
  savings = clusters.sum(each => each.most_saved())
  aims = clusters.map(each => Aim.each_count(max_cost + savings - each.most_saved()))
  has_rest = improve(edit frontiers, clusters, aims, limit)
  Found {
    affordable: combine.best_within(frontiers, max_cost),
    unlimited: combine.best_at_any_cost(frontiers),
    is_exhaustive: has_best and has_rest,
  }
}

// Returns whether each cluster's aim was surely met.
fn improve(
  edit frontiers: List<Frontier>,
  clusters: [Cluster],
  aims: [Aim],
  limit: Effort,
) -> Bool {
  _ = limit.share_out(clusters.size, (at, edit share) => {
    greedy.improve(edit frontiers[at], clusters[at], aims[at], edit share)
  })

  limit.share_out(clusters.size, (at, edit share) => {
    exhaustive.improve(edit frontiers[at], clusters[at], aims[at], edit share)
  })
}

// The figures come from the sheet that the plan gives, and not from the search.
fn checked_plan(analysis: Analysis, outcome: Outcome) -> Plan {
  claim result.is_as_shown(analysis)

  sheet = redraw.apply(analysis, outcome.changes, outcome.moves) catch _ {
    panic("the search keeps the rules")
  }

  cost = sheet.spent() - analysis.sheet.spent()
  Plan { gain: Gain { fitting: count_fitting(analysis, sheet), cost }, sheet }
}

fn count_fitting(analysis: Analysis, sheet: Sheet) -> Size {
  claim result == fitting_in(analysis, sheet)

  var count: Size = 0
  for gap, finding in analysis.findings {
    :one(links) = finding else continue
    limits = worst_case.limits(sheet.dimensions, links)
    if limits.verdict(analysis.sheet.gaps[gap].need) is :fits { count += 1 }
  }

  count
}
