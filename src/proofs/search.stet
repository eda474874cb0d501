// Why the search's combinations can be carried out and add up as they say, and why it misses none.
part of search

spec fn is_before(step: Size?, count: Int) -> Bool { (step else -1) < count }

spec fn are_linked(steps: [Step]) -> Bool {
  every at, step in steps { is_before(step.previous, at) }
}

// The upgrades that lead up to a step, and its own.
spec fn trail(steps: [Step], last: Size?) -> [Upgrade] {
  at = last else return []
  step = steps.get(at) else return []
  trail(steps[..at], step.previous) + [step.upgrade]
}

spec fn Combination.has_totals(self, sums: Totals, excess: Excess) -> Bool {
  @cost.units == sums.cost
    and @excess.under.units == max(excess.under.units - sums.raises_low, 0)
    and @excess.over.units == max(excess.over.units - sums.lowers_high, 0)
    and @drift.units == sums.raises_low - sums.lowers_high
}

// Whether a combination stands for a selection from these choices, and has its figures.
spec fn is_real(
  combination: Combination,
  steps: [Step],
  choices: [List<Upgrade>],
  excess: Excess,
) -> Bool {
  taken = trail(steps, combination.last_step)
  is_before(combination.last_step, steps.size)
    and is_selection(taken, choices)
    and combination.has_totals(totals(taken), excess)
}

spec fn Combination.is_upgraded(self, before: Combination, upgrade: Upgrade) -> Bool {
  @last_step == before.last_step
    and @cost.units == before.cost.units + upgrade.cost.units
    and @excess.under.units == max(before.excess.under.units - upgrade.raises_low.units, 0)
    and @excess.over.units == max(before.excess.over.units - upgrade.lowers_high.units, 0)
    and @drift.units == before.drift.units + upgrade.raises_low.units - upgrade.lowers_high.units
}

spec fn follows(candidate: Candidate, combinations: [Combination], upgrades: [Upgrade]) -> Bool {
  choice = candidate.choice else return combinations.has(candidate.combination)
  choice < upgrades.size and any combination in combinations {
    candidate.combination.is_upgraded(combination, upgrades[choice])
  }
}

spec fn is_recorded(
  candidate: Candidate,
  combination: Combination,
  upgrades: [Upgrade],
  steps: [Step],
) -> Bool {
  choice = candidate.choice else return combination == candidate.combination
  combination == Combination { ..candidate.combination, last_step: combination.last_step }
    and combination.last_step is some(at)
    and steps.get(at) is some(step)
    and upgrades.get(choice) == step.upgrade
    and step.previous == candidate.combination.last_step
}

proof fn stays_real(
  candidate: Candidate,
  combination: Combination,
  earlier: [Combination],
  known: [Step],
  steps: [Step],
  choices: [List<Upgrade>],
  excess: Excess,
) {
  require choices.size > 0, known.is_prefix_of(steps), are_linked(steps)
  require every each in earlier { is_real(each, known, choices[..choices.size - 1], excess) }
  require follows(candidate, earlier, choices[choices.size - 1])
  require is_recorded(candidate, combination, choices[choices.size - 1], steps)

  claim is_real(combination, steps, choices, excess)
}

spec fn Combination.beats(self, other: Combination, needs_same_drift: Bool) -> Bool {
  @cost <= other.cost
    and @excess.under <= other.excess.under
    and @excess.over <= other.excess.over
    and (@drift == other.drift or not needs_same_drift)
}

spec fn Combination.is_as_good_as(self, other: Combination) -> Bool {
  left = @excess.under.units + @excess.over.units
  other_left = other.excess.under.units + other.excess.over.units
  left < other_left or (left == other_left and @cost <= other.cost)
}

// Whether this combination does at least as well in every way as upgrades with these totals.
spec fn Combination.matches(self, sums: Totals, excess: Excess, needs_same_drift: Bool) -> Bool {
  @cost.units <= sums.cost
    and @excess.under.units <= max(excess.under.units - sums.raises_low, 0)
    and @excess.over.units <= max(excess.over.units - sums.lowers_high, 0)
    and (@drift.units == sums.raises_low - sums.lowers_high or not needs_same_drift)
}

spec fn Bounds.has_room_for(self, combination: Combination) -> Bool {
  combination.cost <= (@max_cost else combination.cost)
    and (@min_drift else combination.drift)
      <= combination.drift
      <= (@max_drift else combination.drift)
}

spec fn fits_in(sums: Totals, bounds: Bounds?) -> Bool {
  if bounds is some(limits) { limits.contain(sums) } else { true }
}

// Whether every selection that's within the bounds has a combination that does at least as well.
spec fn miss_nothing(
  combinations: [Combination],
  choices: [List<Upgrade>],
  excess: Excess,
  bounds: Bounds?,
) -> Bool {
  every taken: List<Upgrade> {
    if is_selection(taken, choices) and fits_in(totals(taken), bounds) {
      any combination in combinations {
        combination.matches(totals(taken), excess, bounds is not none)
      }
    }
  }
}

spec fn tries_everything(
  all: [Candidate],
  combinations: [Combination],
  upgrades: [Upgrade],
) -> Bool {
  (every combination in combinations {
    any each in all { each.combination == combination }
  })
    and every upgrade in upgrades {
      every combination in combinations {
        any each in all { each.combination.is_upgraded(combination, upgrade) }
      }
    }
}

// Whether a combination is within these bounds if it's within `next` once this has been added.
spec fn Bounds.leave_room(self, next: Bounds, cost: Int, drift: Int) -> Bool {
  (if @max_cost is some(a) { next.max_cost is some(b) and b.units - cost <= a.units } else { true })
    and (if @min_drift is some(a) {
      next.min_drift is some(b) and b.units - drift >= a.units
    } else {
      true
    })
    and (if @max_drift is some(a) {
      next.max_drift is some(b) and b.units - drift <= a.units
    } else {
      true
    })
}

spec fn Bounds.lead_to(self, next: Bounds, upgrades: [Upgrade]) -> Bool {
  @leave_room(next, 0, 0) and every each in upgrades {
    @leave_room(next, each.cost.units, each.raises_low.units - each.lowers_high.units)
  }
}

spec fn are_stages(all: [Bounds], last: Bounds, choices: [List<Upgrade>]) -> Bool {
  all.size == choices.size
    and (all.last() else last) == last
    and every at in 1..choices.size { all[at - 1].lead_to(all[at], choices[at]) }
}

// The bounds on a combination that has made this many choices.
spec fn stage(bounds_after: List<Bounds>?, count: Int) -> Bounds? {
  all = bounds_after else return none
  all.get(count - 1) else Bounds { max_cost: none, min_drift: none, max_drift: none }
}

// A selection either skips the last choice or takes one of its upgrades. The rest of it has a match
// among the earlier combinations, so the whole has one among the candidates, and then among the
// best.
proof fn still_miss_nothing(
  earlier: [Combination],
  all: [Candidate],
  best: [Combination],
  choices: [List<Upgrade>],
  excess: Excess,
  before: Bounds?,
  after: Bounds?,
) {
  require choices.size > 0, miss_nothing(earlier, choices[..choices.size - 1], excess, before)
  require tries_everything(all, earlier, choices[choices.size - 1])
  require (before is none) == (after is none)
  require if before is some(a) and after is some(b) { a.lead_to(b, choices[choices.size - 1]) }
  require every each in all {
    (after is some(bounds) and not bounds.has_room_for(each.combination))
      or any combination in best { combination.beats(each.combination, after is not none) }
  }

  claim miss_nothing(best, choices, excess, after)
}
