// Why the search's plans can be carried out, and add up as they say.
part of search

spec fn is_before(step: Size?, count: Int) -> Bool { (step else -1) < count }

spec fn are_linked(steps: [Step]) -> Bool {
  every at, step in steps { is_before(step.previous, at) }
}

// The upgrades that lead up to a step, and its own.
spec fn trail(steps: [Step], last: Size?) -> [Upgrade] {
  at = last else return []
  step = steps.get(at) else return []
  trail(steps[..at], step.previous) + [step.upgrade]
}

proof fn later_steps_are_ignored(steps: [Step], more: [Step], last: Size?) {
  require steps.is_prefix_of(more), is_before(last, steps.size)

  claim trail(more, last) == trail(steps, last)
}

spec fn Plan.has_totals(self, sums: Totals, excess: Excess) -> Bool {
  @cost.units == sums.cost
    and @excess.under.units == max(excess.under.units - sums.raises_low, 0)
    and @excess.over.units == max(excess.over.units - sums.lowers_high, 0)
    and @drift.units == sums.raises_low - sums.lowers_high
}

spec fn is_real(plan: Plan, steps: [Step], choices: [List<Upgrade>], excess: Excess) -> Bool {
  taken = trail(steps, plan.last_step)
  is_before(plan.last_step, steps.size)
    and is_selection(taken, choices)
    and plan.has_totals(totals(taken), excess)
}

spec fn Plan.is_upgraded(self, before: Plan, upgrade: Upgrade) -> Bool {
  @last_step == before.last_step
    and @cost.units == before.cost.units + upgrade.cost.units
    and @excess.under.units == max(before.excess.under.units - upgrade.raises_low.units, 0)
    and @excess.over.units == max(before.excess.over.units - upgrade.lowers_high.units, 0)
    and @drift.units == before.drift.units + upgrade.raises_low.units - upgrade.lowers_high.units
}

spec fn follows(candidate: Candidate, plans: [Plan], upgrades: [Upgrade]) -> Bool {
  choice = candidate.choice else return plans.has(candidate.plan)
  choice < upgrades.size
    and any plan in plans { candidate.plan.is_upgraded(plan, upgrades[choice]) }
}

spec fn is_recorded(candidate: Candidate, plan: Plan, upgrades: [Upgrade], steps: [Step]) -> Bool {
  choice = candidate.choice else return plan == candidate.plan
  plan == Plan { ..candidate.plan, last_step: plan.last_step }
    and plan.last_step is some(at)
    and steps.get(at) is some(step)
    and upgrades.get(choice) == step.upgrade
    and step.previous == candidate.plan.last_step
}

proof fn stays_real(
  candidate: Candidate,
  plan: Plan,
  earlier: [Plan],
  known: [Step],
  steps: [Step],
  choices: [List<Upgrade>],
  excess: Excess,
) {
  require choices.size > 0, known.is_prefix_of(steps), are_linked(steps)
  require every each in earlier { is_real(each, known, choices[..choices.size - 1], excess) }
  require follows(candidate, earlier, choices[choices.size - 1])
  require is_recorded(candidate, plan, choices[choices.size - 1], steps)

  claim is_real(plan, steps, choices, excess)

  later_steps_are_ignored(known, steps, candidate.plan.last_step)
  if candidate.choice is not none and plan.last_step is some(at) {
    later_steps_are_ignored(steps[..at], steps, candidate.plan.last_step)
    prove trail(steps, plan.last_step)
      == trail(known, candidate.plan.last_step) + [steps[at].upgrade]
  }
}
