// Chooses at most one upgrade for each dimension of a chain. That's a knapsack problem with two
// goals, one for each of the gap's limits, so taking the best value first isn't always cheapest.
//
// The search adds one dimension at a time, and keeps only the plans that no other plan beats.
import ./tighten { Change }
import ./units { Mm, Money }
import ./worst_case { Excess }

// The cost is below zero if the finer tolerance is quoted for less than the present one.
pub data Upgrade { change: Change, cost: Money, raises_low: Mm, lowers_high: Mm }

pub fn Upgrade.leaves(self, excess: Excess) -> Excess {
  Excess { under: max(excess.under - @raises_low, 0), over: max(excess.over - @lowers_high, 0) }
}

// Plans share their earlier upgrades, so each has only the index of its last step.
pub data Plan { cost: Money, excess: Excess, last_step: Size? }
pub data Step { upgrade: Upgrade, previous: Size? }

// A plan that takes one more upgrade, or none. It only gets a step if it's kept.
data Candidate { plan: Plan, choice: Size? }

pub type Plans {
  // Cheapest first.
  pub readonly best: List<Plan>,
  // This is false if there were too many plans to keep, so that a better one may have been dropped.
  pub readonly is_exhaustive: Bool,
  pub readonly steps: List<Step>,
}

pub fn Plans.upgrades(self, plan: Plan) -> List<Upgrade> {
  claim every upgrade in result {
    any step in @steps { step.upgrade == upgrade }
  }

  var upgrades = List<Upgrade>(), next = plan.last_step
  while next is some(at) {
    upgrades.push(@steps[at].upgrade)
    next = @steps[at].previous
  }

  upgrades.reversed()
}

// `choices` has the upgrades of each dimension. `max_plans` is shared among the dimensions.
pub fn plans(choices: [List<Upgrade>], excess: Excess, max_plans: Size = 500_000) -> Plans {
  claim every step in result.steps {
    any upgrades in choices { upgrades.has(step.upgrade) }
  }

  var best: List<Plan> = [Plan { cost: 0, excess, last_step: none }]
  var steps = List<Step>(), is_exhaustive = true
  for upgrades in choices {
    var kept = unbeaten(candidates(best, upgrades))
    while kept.size > max(max_plans / choices.size, 2) {
      kept = thinned(kept)
      is_exhaustive = false
    }

    best.clear()
    for candidate in kept {
      var plan = candidate.plan
      if candidate.choice is some(choice) {
        steps.push(Step { upgrade: upgrades[choice], previous: plan.last_step })
        plan.last_step = steps.size - 1
      }

      best.push(plan)
    }
  }

  Plans { best, is_exhaustive, steps }
}

// Those that take nothing come first, so that they win a tie.
fn candidates(plans: [Plan], upgrades: [Upgrade]) -> List<Candidate> {
  var all = plans.map(plan => Candidate { plan, choice: none })
  for choice, upgrade in upgrades {
    for plan in plans {
      (cost, excess) = (plan.cost + upgrade.cost, upgrade.leaves(plan.excess))
      all.push(Candidate { plan: Plan { ..plan, cost, excess }, choice })
    }
  }

  all
}

// Drops each candidate for which another costs no more, and leaves no more excess on either side.
fn unbeaten(take all: List<Candidate>) -> List<Candidate> {
  all.sort_by(each => (each.plan.cost, each.plan.excess.under, each.plan.excess.over))

  // The least excesses of the cheaper plans. Along it, `under` rises and `over` falls.
  var frontier = List<Excess>(), kept = List<Candidate>()
  for candidate in all {
    excess = candidate.plan.excess
    after = frontier.partition_point(each => each.under <= excess.under)
    if after > 0 and frontier[after - 1].over <= excess.over { continue }

    first = frontier.partition_point(each => each.under < excess.under)
    beaten = frontier[first..].partition_point(each => each.over >= excess.over)
    frontier.remove_range(first, first + beaten)
    frontier.insert(first, excess)
    kept.push(candidate)
  }

  kept
}

// Keeps the cheapest, and of each two that follow it, the one that leaves less excess.
fn thinned(all: [Candidate]) -> List<Candidate> {
  all[..1] + all[1..].chunks(2).filter_map(pair => pair.min_by(each => each.plan.excess.total()))
}
