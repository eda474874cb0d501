// Says which tolerances are worth tightening to make one gap fit in the worst case.
part proofs/suggest

import ./chain { Link }
import ./prices
import ./search { Bounds, Upgrade, is_selection, totals }
import ./sheet { Dimension, Need, Sheet, cents_for, total_cents }
import ./tighten { Change, tightened }
import ./units { Mm, Money }
import ./worst_case { Excess, Limits, highest, lowest, outside }

pub type Kind =
  // The cheapest changes that make the gap fit.
  | cure
  // The changes that come closest, if the budget allows no cure.
  | closest
  // One change by itself.
  | single

// `excess` is how far the gap's worst case would still be outside its need.
pub data Suggestion { kind: Kind, changes: List<Change>, cost: Money, excess: Mm }

pub data Advice {
  // The best combination, and then the single changes.
  suggestions: List<Suggestion>,
  // What it would cost to make the gap fit, whatever the budget. It's none if no way was found.
  cure_cost: Money?,
  is_exhaustive: Bool,
}

spec fn is_made_here(sheet: Sheet, change: Change) -> Bool {
  change.index < sheet.dimensions.size
    and every part in sheet.bought_in { part.key != sheet.dimensions[change.index].part.key }
}

spec fn spares_bought_in(sheet: Sheet, suggestion: Suggestion) -> Bool {
  every change in suggestion.changes { is_made_here(sheet, change) }
}

// What these changes add to the cost of an assembly, in cents.
pub spec fn cost_of(changes: [Change], sheet: Sheet) -> Int {
  total_cents(tightened(sheet.dimensions, changes)) - total_cents(sheet.dimensions)
}

// How far the worst case is outside the need after these changes, in nanometers.
pub spec fn excess_after(changes: [Change], sheet: Sheet, links: [Link], need: Need) -> Int {
  after = tightened(sheet.dimensions, changes)
  outside(lowest(after, links), highest(after, links), need)
}

// Whether these changes would be accepted, bring the gap closer, and leave its middle in its need.
pub spec fn are_helpful(changes: [Change], sheet: Sheet, links: [Link], need: Need) -> Bool {
  after = tightened(sheet.dimensions, changes)
  twice_middle = lowest(after, links) + highest(after, links)
  tighten.can_apply(sheet, changes)
    and excess_after(changes, sheet, links, need) < excess_after([], sheet, links, need)
    and (if need.at_least is some(least) { 2 * least.units <= twice_middle } else { true })
    and (if need.at_most is some(most) { twice_middle <= 2 * most.units } else { true })
}

pub spec fn Suggestion.is_as_shown(self, sheet: Sheet, links: [Link], need: Need) -> Bool {
  are_helpful(@changes, sheet, links, need)
    and @cost.units == cost_of(@changes, sheet)
    and @excess.units == excess_after(@changes, sheet, links, need)
    and match @kind {
      :cure => @excess == 0
      :closest => @excess > 0
      :single => @changes.size == 1
    }
}

// Whether these are changes that the workshop could make to this chain, if it had the money.
spec fn are_possible(changes: [Change], sheet: Sheet, links: [Link]) -> Bool {
  every change in changes {
    tighten.is_permitted(sheet, change) and chain.crosses(links, change.index)
  }
}

// Whether this leaves less outside than those changes would, or else as much for no more money.
spec fn Suggestion.is_as_good_as(
  self,
  changes: [Change],
  sheet: Sheet,
  links: [Link],
  need: Need,
) -> Bool {
  excess = excess_after(changes, sheet, links, need)
  @excess.units < excess or (@excess.units == excess and @cost.units <= cost_of(changes, sheet))
}

pub fn advise(sheet: Sheet, links: [Link], need: Need) -> Advice {
  proved require chain.has_no_repeats(links)

  // Each suggestion can be accepted, and then costs and does just what it says.
  claim every suggestion in result.suggestions { suggestion.is_as_shown(sheet, links, need) }

  // No suggestion names a dimension of a bought-in part.
  claim every suggestion in result.suggestions { spares_bought_in(sheet, suggestion) }

  // The first is the cheapest cure, or else the affordable changes that come closest.
  claim every changes: List<Change> {
    if result.is_exhaustive
        and are_possible(changes, sheet, links)
        and are_helpful(changes, sheet, links, need) {
      result.suggestions.first() is some(first)
        and first.kind is not :single
        and first.is_as_good_as(changes, sheet, links, need)
    }
  }

  // The price that's quoted for a cure would buy one, and no cure is cheaper.
  claim if result.cure_cost is some(cost) {
    any changes: List<Change> {
      are_possible(changes, sheet, links)
        and excess_after(changes, sheet, links, need) == 0
        and cost_of(changes, sheet) == cost.units
    }
  }

  claim every changes: List<Change> {
    if result.is_exhaustive
        and are_possible(changes, sheet, links)
        and excess_after(changes, sheet, links, need) == 0 {
      result.cure_cost is some(cost) and cost.units <= cost_of(changes, sheet)
    }
  }

  limits = worst_case.limits(sheet.dimensions, links)
  choices = links.map(link => upgrades_of(sheet, link))
  priced = choices.filter(upgrades => not upgrades.is_empty())
  (excess, bounds) = (limits.excess(need), bounds_for(sheet, limits, need))
  found = search.closest(priced, excess, bounds)
  proof selections_are_the_changes(sheet, links, need, choices, priced, excess, bounds)

  var suggestions = single_changes(sheet, links, choices, limits, need)
  if found.closest is some(taken) {
    proof empty_choices_are_ignored(taken, choices)
    proof selection_adds_up(taken, sheet, links, choices, links.size)
    if consider(taken, limits, need) is some(best) {
      suggestions.retain(single => single.changes != best.changes)
      suggestions.insert(0, best)
    }
  }

  Advice { suggestions, cure_cost: found.cure_cost, is_exhaustive: found.is_exhaustive }
}

// A suggestion has to keep to the budget, and leave the middle of the gap's range within its need.
fn bounds_for(sheet: Sheet, limits: Limits, need: Need) -> Bounds {
  claim are_bounds(result, sheet, limits.low.units + limits.high.units, need)

  Bounds {
    max_cost: sheet.budget_left(),
    min_drift: need.at_least.map(least => least * 2 - limits.low - limits.high),
    max_drift: need.at_most.map(most => most * 2 - limits.low - limits.high),
  }
}

// Those with the best value for money come first. All that cost nothing or save money tie for that,
// and a tie goes to the one that does most.
fn single_changes(
  sheet: Sheet,
  links: [Link],
  choices: [List<Upgrade>],
  limits: Limits,
  need: Need,
) -> List<Suggestion> {
  proved require chain.has_no_repeats(links), are_choices(choices, sheet, links)
  proved require worst_case.are_exact(limits, sheet.dimensions, links)

  claim every suggestion in result { suggestion.is_as_shown(sheet, links, need) }

  (budget_left, excess) = (sheet.budget_left(), limits.excess(need).total())
  var singles = List<Suggestion>()
  for at, upgrades in choices {
    invariant every single in singles { single.is_as_shown(sheet, links, need) }

    for upgrade in upgrades {
      invariant every single in singles { single.is_as_shown(sheet, links, need) }

      if budget_left is some(left) and upgrade.cost > left { continue }
      proof one_more_adds_up([], upgrade, sheet, links, at)
      prove [] + [upgrade] == [upgrade]
      prove adds_up([upgrade], sheet, links)
      if consider([upgrade], limits, need) is some(single) {
        prove single.changes == changes_of([upgrade])
        prove Suggestion { ..single, kind: :single }.is_as_shown(sheet, links, need)
        singles.push(Suggestion { ..single, kind: :single })
      }
    }
  }

  singles.sorted_by(single => {
    (F64(max(single.cost, 0)) / F64(excess - single.excess), single.excess, single.cost)
  })
}

// What each way to tighten this link's dimension does to the gap.
fn upgrades_of(sheet: Sheet, link: Link) -> List<Upgrade> {
  claim every upgrade in result { is_upgrade_of(upgrade, sheet, link) }
  claim has_every_change(result, sheet, link)

  prices.tightenings_of(sheet, link.index).map(each => Upgrade {
    change: each.change,
    cost: each.cost,
    raises_low: if link.adds { each.off_bottom } else { each.off_top },
    lowers_high: if link.adds { each.off_top } else { each.off_bottom },
  })
}

// Returns none if these upgrades don't help. That includes any that leave the middle of the gap's
// range outside its need: the worst case looks better, but finer parts only miss more reliably.
fn consider(upgrades: [Upgrade], before: Limits, need: Need) -> Suggestion? {
  claim if result is some(found) { found.changes == upgrades.map(upgrade => upgrade.change) }

  after = Limits {
    low: before.low + upgrades.sum(upgrade => upgrade.raises_low),
    high: before.high - upgrades.sum(upgrade => upgrade.lowers_high),
  }

  excess = after.excess(need).total()
  if excess >= before.excess(need).total() or not after.has_middle_in(need) { return none }

  changes = upgrades.map(upgrade => upgrade.change)
  kind: Kind = if excess == 0 { :cure } else { :closest }
  Suggestion { kind, changes, cost: upgrades.sum(upgrade => upgrade.cost), excess }
}
