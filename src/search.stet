// Chooses at most one upgrade for each dimension of a chain. That's a knapsack problem with two
// goals, one for each of the gap's limits, so taking the best value first isn't always cheapest.
//
// The search adds one dimension at a time, and keeps only the combinations that no other beats.
part proofs/search

import ./tighten { Change }
import ./units { Mm, Money }
import ./worst_case { Excess }

const default_max_combinations = 500_000

// The cost is below zero if the finer tolerance is quoted for less than the present one.
pub data Upgrade { change: Change, cost: Money, raises_low: Mm, lowers_high: Mm }
  where raises_low >= 0 and lowers_high >= 0

// Whether `taken` has at most one upgrade from each of the choices, in their order.
pub spec fn is_selection(taken: [Upgrade], choices: [List<Upgrade>]) -> Bool {
  claim if result { taken.size <= choices.size }

  upgrades = choices.last() else return taken.is_empty()
  earlier = choices[..choices.size - 1]
  is_selection(taken, earlier)
    or (taken.last() is some(last)
      and upgrades.has(last)
      and is_selection(taken[..taken.size - 1], earlier))
}

// What some upgrades add up to, in cents and nanometers.
pub spec data Totals { cost: Int, raises_low: Int, lowers_high: Int }

pub spec fn totals(taken: [Upgrade]) -> Totals {
  Totals {
    cost: taken.sum(upgrade => upgrade.cost.units),
    raises_low: taken.sum(upgrade => upgrade.raises_low.units),
    lowers_high: taken.sum(upgrade => upgrade.lowers_high.units),
  }
}

pub spec fn Totals.left_of(self, excess: Excess) -> Int {
  max(excess.under.units - @raises_low, 0) + max(excess.over.units - @lowers_high, 0)
}

// Whether these leave less of the excess, or else as much for no more money.
pub spec fn Totals.are_as_good_as(self, other: Totals, excess: Excess) -> Bool {
  @left_of(excess) < other.left_of(excess)
    or (@left_of(excess) == other.left_of(excess) and @cost <= other.cost)
}

pub fn Upgrade.leaves(self, excess: Excess) -> Excess {
  Excess { under: max(excess.under - @raises_low, 0), over: max(excess.over - @lowers_high, 0) }
}

// How far this moves the sum of the gap's limits, which is twice the middle of its range.
fn Upgrade.drift(self) -> Mm { @raises_low - @lowers_high }

// Combinations share their earlier upgrades, so each has only the index of its last step.
data Combination { cost: Money, excess: Excess, drift: Mm, last_step: Size? }
data Step { upgrade: Upgrade, previous: Size? }

// A combination that takes one more upgrade, or none. It only gets a step if it's kept.
data Candidate { combination: Combination, choice: Size? }

type Combinations {
  // Cheapest first.
  best: List<Combination>,
  // This is false if there were too many to keep, so that a better one may have been dropped.
  is_exhaustive: Bool,
  steps: List<Step>,
}

fn Combinations.upgrades(self, combination: Combination) -> List<Upgrade> {
  proved require are_linked(@steps), is_before(combination.last_step, @steps.size)

  claim result == trail(@steps, combination.last_step)

  var upgrades = List<Upgrade>(), next = combination.last_step
  while next is some(at) {
    invariant trail(@steps, next) + upgrades.reversed() == trail(@steps, combination.last_step)

    upgrades.push(@steps[at].upgrade)
    next = @steps[at].previous
  }

  upgrades.reversed()
}

// What a combination may cost, and where it may leave the gap's middle. None is no limit.
pub data Bounds { max_cost: Money?, min_drift: Mm?, max_drift: Mm? }

pub spec fn Bounds.contain(self, sums: Totals) -> Bool {
  drift = sums.raises_low - sums.lowers_high
  sums.cost <= (@max_cost?.units else sums.cost)
    and (@min_drift?.units else drift) <= drift <= (@max_drift?.units else drift)
}

fn Bounds.can_afford(self, combination: Combination) -> Bool {
  combination.cost <= (@max_cost else combination.cost)
}

fn Bounds.allow(self, combination: Combination) -> Bool {
  drift = combination.drift
  @can_afford(combination) and (@min_drift else drift) <= drift <= (@max_drift else drift)
}

// The bounds that a combination must be in already, if one of these is to bring it into ours.
fn Bounds.before(self, upgrades: [Upgrade]) -> Bounds {
  claim result.lead_to(self, upgrades)

  var saving: Money = 0, rise: Mm = 0, fall: Mm = 0
  for upgrade in upgrades {
    saving = max(saving, -upgrade.cost)
    rise = max(rise, upgrade.drift())
    fall = max(fall, -upgrade.drift())
  }

  Bounds {
    max_cost: @max_cost.map(cost => cost + saving),
    min_drift: @min_drift.map(drift => drift - rise),
    max_drift: @max_drift.map(drift => drift + fall),
  }
}

// The bounds on a combination that has made each choice, and has the later ones still to make.
fn Bounds.after_each(self, choices: [List<Upgrade>]) -> List<Bounds> {
  claim are_stages(result, self, choices)

  var all = List.filled(choices.size, self)
  for at in reverse 1..choices.size { all[at - 1] = all[at].before(choices[at]) }
  all
}

pub data SearchResult {
  // The combination within the bounds that leaves the least excess, and is the cheapest that does.
  closest: List<Upgrade>?,
  // The cost of the cheapest combination that leaves no excess, whatever the bounds.
  cure_cost: Money?,
  // If this is false, there may be better ones.
  is_exhaustive: Bool,
}

// A combination that's dropped as beaten may be the best one within the bounds, if what beat it
// drifts out of them. Allowing for that takes many more combinations, so it's left to a second
// search. That also runs if the first is cut short, since it spends no room on combinations that
// are over the budget.
pub fn closest(
  choices: [List<Upgrade>],
  excess: Excess,
  bounds: Bounds,
  max_combinations: Size = default_max_combinations,
) -> SearchResult {
  proved require excess.under >= 0 and excess.over >= 0

  claim if result.closest is some(taken) {
    is_selection(taken, choices) and bounds.contain(totals(taken))
  }

  // Unless the search was cut short, nothing within the bounds does better.
  claim every taken: List<Upgrade> {
    if result.is_exhaustive and is_selection(taken, choices) and bounds.contain(totals(taken)) {
      result.closest is some(best) and totals(best).are_as_good_as(totals(taken), excess)
    }
  }

  claim every taken: List<Upgrade> {
    if result.is_exhaustive
        and is_selection(taken, choices)
        and totals(taken).left_of(excess) == 0 {
      result.cure_cost is some(cost) and cost.units <= totals(taken).cost
    }
  }

  claim if result.cure_cost is some(cost) {
    any taken: List<Upgrade> {
      is_selection(taken, choices)
        and totals(taken).left_of(excess) == 0
        and totals(taken).cost == cost.units
    }
  }

  free = best_combinations(choices, excess, max_combinations: max_combinations)
  allowed = closest_of(free.best.filter(each => bounds.allow(each)))
  var found = SearchResult {
    closest: allowed.map(each => free.upgrades(each)),
    cure_cost: closest_of(free.best.filter(each => each.excess.total() == 0))?.cost,
    is_exhaustive: free.is_exhaustive,
  }

  affordable = closest_of(free.best.filter(each => bounds.can_afford(each)))
  if free.is_exhaustive and allowed == affordable { return found }

  // If this search is cut short, the first may still have done better.
  bounded = best_combinations(choices, excess, bounds, max_combinations)
  if not bounded.is_exhaustive { found.is_exhaustive = false }
  better = closest_of(bounded.best.filter(each => bounds.allow(each))) else return found
  if allowed is some(combination) and combination.rank() <= better.rank() { return found }
  SearchResult { ..found, closest: bounded.upgrades(better) }
}

fn Combination.rank(self) -> (Mm, Money) { (@excess.total(), @cost) }

fn closest_of(combinations: [Combination]) -> Combination? {
  claim if result is some(best) { combinations.has(best) }
  claim every combination in combinations {
    result is some(best) and best.is_as_good_as(combination)
  }

  combinations.min_by(each => each.rank())
}

// `choices` has the upgrades of each dimension. `max_combinations` is shared among the dimensions,
// or among the upgrades of one that has more than that, since each is tried on every combination.
fn best_combinations(
  choices: [List<Upgrade>],
  excess: Excess,
  bounds: Bounds? = none,
  max_combinations: Size = default_max_combinations,
) -> Combinations {
  proved require excess.under >= 0 and excess.over >= 0

  claim are_linked(result.steps)
  claim every combination in result.best { is_real(combination, result.steps, choices, excess) }
  claim if result.is_exhaustive { miss_nothing(result.best, choices, excess, bounds) }

  // However long a price list is, trying it doesn't take more room than was allowed.
  claim before candidates(tried, priced) {
    tried.size <= 2 or tried.size * priced.size <= max_combinations
  }

  most_upgrades = choices.map(upgrades => upgrades.size).max() else 0
  room = max(max_combinations / max(max(choices.size, most_upgrades), 1), 2)
  bounds_after = bounds.map(last => last.after_each(choices))
  var best: List<Combination> = [Combination { cost: 0, excess, drift: 0, last_step: none }]
  var steps = List<Step>(), is_exhaustive = true
  for at, upgrades in choices {
    invariant are_linked(steps) and best.size <= room
    invariant every combination in best { is_real(combination, steps, choices[..at], excess) }
    invariant if is_exhaustive {
      miss_nothing(best, choices[..at], excess, stage(bounds_after, at))
    }

    all = candidates(best, upgrades)
    spec (offered, was_exhaustive) = (all, is_exhaustive)
    var kept = if bounds_after is some(each) {
      unbeaten_within(all, each[at])
    } else {
      unbeaten(all)
    }

    spec whole = kept
    while kept.size > room {
      invariant every each in kept { follows(each, best, upgrades) }
      invariant if is_exhaustive { was_exhaustive and kept == whole }

      kept = thinned(kept)
      is_exhaustive = false
    }

    spec (earlier, known) = (best, steps)
    best = recorded(kept, upgrades, edit steps)
    prove every k in 0..best.size { is_real(best[k], steps, choices[..at + 1], excess) } by {
      stays_real(kept[k], best[k], earlier, known, steps, choices[..at + 1], excess)
    }

    prove if is_exhaustive {
      miss_nothing(best, choices[..at + 1], excess, stage(bounds_after, at + 1))
    } by {
      still_miss_nothing(
        earlier,
        offered,
        best,
        choices[..at + 1],
        excess,
        stage(bounds_after, at),
        stage(bounds_after, at + 1),
      )
    }
  }

  Combinations { best, is_exhaustive, steps }
}

// Makes the candidates into combinations, with a new step for each that takes an upgrade.
fn recorded(kept: [Candidate], upgrades: [Upgrade], edit steps: List<Step>) -> List<Combination> {
  claim (old steps).is_prefix_of(steps) and result.size == kept.size
  claim every k in 0..kept.size { is_recorded(kept[k], result[k], upgrades, steps) }
  claim every i in (old steps).size..steps.size {
    any candidate in kept { steps[i].previous == candidate.combination.last_step }
  }

  var combinations = List<Combination>()
  for candidate in kept {
    var combination = candidate.combination
    if candidate.choice is some(choice) {
      steps.push(Step { upgrade: upgrades[choice], previous: combination.last_step })
      combination.last_step = steps.size - 1
    }

    combinations.push(combination)
  }

  combinations
}

// Those that take nothing come first, so that they win a tie.
fn candidates(combinations: [Combination], upgrades: [Upgrade]) -> List<Candidate> {
  claim every candidate in result { follows(candidate, combinations, upgrades) }
  claim tries_everything(result, combinations, upgrades)

  var all = combinations.map(combination => Candidate { combination, choice: none })
  for choice, upgrade in upgrades {
    for at, combination in combinations {
      invariant tries_everything(all, combinations, upgrades[..choice])
      invariant every k in 0..at {
        any each in all { each.combination.is_upgraded(combinations[k], upgrade) }
      }

      (cost, excess) = (combination.cost + upgrade.cost, upgrade.leaves(combination.excess))
      drift = combination.drift + upgrade.drift()
      all.push(Candidate {
        combination: Combination { ..combination, cost, excess, drift },
        choice,
      })
    }
  }

  all
}

// Drops each candidate for which another costs no more, and leaves no more excess on either side.
fn unbeaten(take all: List<Candidate>) -> List<Candidate> {
  claim every candidate in result { (old all).has(candidate) }
  claim every candidate in old all {
    any each in result { each.combination.beats(candidate.combination, false) }
  }

  all.sort_by(
    each => (each.combination.cost, each.combination.excess.under, each.combination.excess.over)
  )

  // The least excesses of the cheaper combinations. Along it, `under` rises and `over` falls.
  var frontier = List<Excess>(), kept = List<Candidate>()
  for at, candidate in all {
    invariant every least in frontier {
      any each in kept { each.combination.excess == least }
    }

    invariant every each in kept {
      any k in 0..at { all[k] == each }
    }

    invariant every k in 0..at {
      any each in kept { each.combination.beats(all[k].combination, false) }
    }

    excess = candidate.combination.excess
    after = frontier.partition_point(each => each.under <= excess.under)
    if after > 0 and frontier[after - 1].over <= excess.over { continue }

    first = frontier.partition_point(each => each.under < excess.under)
    beaten = frontier[first..].partition_point(each => each.over >= excess.over)
    frontier.remove_range(first, first + beaten)
    frontier.insert(first, excess)
    kept.push(candidate)
  }

  kept
}

// Here a candidate can only be beaten by one with the same drift, since whatever keeps one of those
// within the bounds does so for the other too.
fn unbeaten_within(take all: List<Candidate>, bounds: Bounds) -> List<Candidate> {
  claim every candidate in result { (old all).has(candidate) }
  claim every candidate in old all {
    if bounds.has_room_for(candidate.combination) {
      any each in result { each.combination.beats(candidate.combination, true) }
    }
  }

  all.retain(each => bounds.allow(each.combination))
  groups = all.group_by(each => each.combination.drift)
  var kept = List<Candidate>()
  for drift, alike in groups {
    invariant every each in kept { all.has(each) }
    invariant every candidate in all {
      _rest.has(candidate.combination.drift)
        or any each in kept { each.combination.beats(candidate.combination, true) }
    }

    prove every each in alike { each.combination.drift == drift and all.has(each) }
    prove every each in all { each.combination.drift != drift or alike.has(each) }
    kept.append(unbeaten(alike))
  }

  kept.sorted_by(each => each.combination.cost)
}

// Keeps the cheapest, and of each two that follow it, the one that leaves less excess.
fn thinned(all: [Candidate]) -> List<Candidate> {
  claim every candidate in result { all.has(candidate) }

  all[..1]
    + all[1..].chunks(2).filter_map(pair => pair.min_by(each => each.combination.excess.total()))
}
