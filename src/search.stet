// Chooses at most one upgrade for each dimension of a chain. That's a knapsack problem with two
// goals, one for each of the gap's limits, so taking the best value first isn't always cheapest.
//
// The search adds one dimension at a time, and keeps only the plans that no other plan beats.
import ./tighten { Change }
import ./units { Mm, Money }
import ./worst_case { Excess }

const default_max_plans = 500_000

// The cost is below zero if the finer tolerance is quoted for less than the present one.
pub data Upgrade { change: Change, cost: Money, raises_low: Mm, lowers_high: Mm }

pub fn Upgrade.leaves(self, excess: Excess) -> Excess {
  Excess { under: max(excess.under - @raises_low, 0), over: max(excess.over - @lowers_high, 0) }
}

// How far this moves the sum of the gap's limits, which is twice the middle of its range.
fn Upgrade.drift(self) -> Mm { @raises_low - @lowers_high }

// Plans share their earlier upgrades, so each has only the index of its last step.
data Plan { cost: Money, excess: Excess, drift: Mm, last_step: Size? }
data Step { upgrade: Upgrade, previous: Size? }

// A plan that takes one more upgrade, or none. It only gets a step if it's kept.
data Candidate { plan: Plan, choice: Size? }

type Plans {
  // Cheapest first.
  best: List<Plan>,
  // This is false if there were too many plans to keep, so that a better one may have been dropped.
  is_exhaustive: Bool,
  steps: List<Step>,
}

fn Plans.upgrades(self, plan: Plan) -> List<Upgrade> {
  claim every upgrade in result {
    any step in @steps { step.upgrade == upgrade }
  }

  var upgrades = List<Upgrade>(), next = plan.last_step
  while next is some(at) {
    upgrades.push(@steps[at].upgrade)
    next = @steps[at].previous
  }

  upgrades.reversed()
}

// What a plan may cost, and where it may leave the middle of the gap's range. None is no limit.
pub data Bounds { max_cost: Money?, min_drift: Mm?, max_drift: Mm? }

fn Bounds.can_afford(self, plan: Plan) -> Bool { plan.cost <= (@max_cost else plan.cost) }

fn Bounds.allow(self, plan: Plan) -> Bool {
  @can_afford(plan) and (@min_drift else plan.drift) <= plan.drift <= (@max_drift else plan.drift)
}

// The bounds that a plan has to be in already, if one of these upgrades is to bring it into ours.
fn Bounds.before(self, upgrades: [Upgrade]) -> Bounds {
  var saving: Money = 0, rise: Mm = 0, fall: Mm = 0
  for upgrade in upgrades {
    saving = max(saving, -upgrade.cost)
    rise = max(rise, upgrade.drift())
    fall = max(fall, -upgrade.drift())
  }

  Bounds {
    max_cost: @max_cost.map(cost => cost + saving),
    min_drift: @min_drift.map(drift => drift - rise),
    max_drift: @max_drift.map(drift => drift + fall),
  }
}

// The bounds on a plan that has made each choice, and has the later ones still to make.
fn Bounds.after_each(self, choices: [List<Upgrade>]) -> List<Bounds> {
  var all = List.filled(choices.size, self)
  for at in reverse 1..choices.size { all[at - 1] = all[at].before(choices[at]) }
  all
}

pub data Outcome {
  // The plan within the bounds that leaves the least excess, and is the cheapest that does.
  closest: List<Upgrade>?,
  // The cost of the cheapest plan that leaves no excess, whatever the bounds.
  cure_cost: Money?,
  // If this is false, there may be better ones.
  is_exhaustive: Bool,
}

// A plan that's dropped as beaten may be the best one within the bounds, if what beat it drifts out
// of them. Allowing for that takes many more plans, so it's left to a second search, which only
// lopsided tolerances or a wrong nominal size can call for.
pub fn closest(
  choices: [List<Upgrade>],
  excess: Excess,
  bounds: Bounds,
  max_plans: Size = default_max_plans,
) -> Outcome {
  claim if result.closest is some(taken) {
    every upgrade in taken {
      any upgrades in choices { upgrades.has(upgrade) }
    }
  }

  free = plans(choices, excess, max_plans: max_plans)
  allowed = closest_of(free.best.filter(plan => bounds.allow(plan)))
  var outcome = Outcome {
    closest: allowed.map(plan => free.upgrades(plan)),
    cure_cost: free.best.first_where(plan => plan.excess.total() == 0)?.cost,
    is_exhaustive: free.is_exhaustive,
  }

  if allowed == closest_of(free.best.filter(plan => bounds.can_afford(plan))) { return outcome }

  // If this search is cut short, the first may still have done better.
  bounded = plans(choices, excess, bounds, max_plans)
  if not bounded.is_exhaustive { outcome.is_exhaustive = false }
  better = closest_of(bounded.best.filter(plan => bounds.allow(plan))) else return outcome
  if allowed is some(plan) and plan.rank() <= better.rank() { return outcome }
  Outcome { ..outcome, closest: bounded.upgrades(better) }
}

fn Plan.rank(self) -> (Mm, Money) { (@excess.total(), @cost) }

fn closest_of(plans: [Plan]) -> Plan? { plans.min_by(plan => plan.rank()) }

// `choices` has the upgrades of each dimension. `max_plans` is shared among the dimensions.
fn plans(
  choices: [List<Upgrade>],
  excess: Excess,
  bounds: Bounds? = none,
  max_plans: Size = default_max_plans,
) -> Plans {
  claim every step in result.steps {
    any upgrades in choices { upgrades.has(step.upgrade) }
  }

  bounds_after = bounds.map(last => last.after_each(choices))
  var best: List<Plan> = [Plan { cost: 0, excess, drift: 0, last_step: none }]
  var steps = List<Step>(), is_exhaustive = true
  for at, upgrades in choices {
    all = candidates(best, upgrades)
    var kept = if bounds_after is some(each) {
      unbeaten_within(all, each[at])
    } else {
      unbeaten(all)
    }

    while kept.size > max(max_plans / choices.size, 2) {
      kept = thinned(kept)
      is_exhaustive = false
    }

    best.clear()
    for candidate in kept {
      var plan = candidate.plan
      if candidate.choice is some(choice) {
        steps.push(Step { upgrade: upgrades[choice], previous: plan.last_step })
        plan.last_step = steps.size - 1
      }

      best.push(plan)
    }
  }

  Plans { best, is_exhaustive, steps }
}

// Those that take nothing come first, so that they win a tie.
fn candidates(plans: [Plan], upgrades: [Upgrade]) -> List<Candidate> {
  var all = plans.map(plan => Candidate { plan, choice: none })
  for choice, upgrade in upgrades {
    for plan in plans {
      (cost, excess) = (plan.cost + upgrade.cost, upgrade.leaves(plan.excess))
      drift = plan.drift + upgrade.drift()
      all.push(Candidate { plan: Plan { ..plan, cost, excess, drift }, choice })
    }
  }

  all
}

// Drops each candidate for which another costs no more, and leaves no more excess on either side.
fn unbeaten(take all: List<Candidate>) -> List<Candidate> {
  all.sort_by(each => (each.plan.cost, each.plan.excess.under, each.plan.excess.over))

  // The least excesses of the cheaper plans. Along it, `under` rises and `over` falls.
  var frontier = List<Excess>(), kept = List<Candidate>()
  for candidate in all {
    excess = candidate.plan.excess
    after = frontier.partition_point(each => each.under <= excess.under)
    if after > 0 and frontier[after - 1].over <= excess.over { continue }

    first = frontier.partition_point(each => each.under < excess.under)
    beaten = frontier[first..].partition_point(each => each.over >= excess.over)
    frontier.remove_range(first, first + beaten)
    frontier.insert(first, excess)
    kept.push(candidate)
  }

  kept
}

// Here a candidate can only be beaten by one with the same drift, since whatever keeps one of those
// within the bounds does so for the other too.
fn unbeaten_within(take all: List<Candidate>, bounds: Bounds) -> List<Candidate> {
  all.retain(each => bounds.allow(each.plan))
  all.sort_by(each => each.plan.drift)
  kept = all.chunks_by(each => each.plan.drift).flat_map(alike => unbeaten(alike))
  kept.sorted_by(each => each.plan.cost)
}

// Keeps the cheapest, and of each two that follow it, the one that leaves less excess.
fn thinned(all: [Candidate]) -> List<Candidate> {
  all[..1] + all[1..].chunks(2).filter_map(pair => pair.min_by(each => each.plan.excess.total()))
}
