// Says which tolerances are worth tightening to make one gap fit in the worst case.
import ./chain { Link }
import ./search { Bounds, Upgrade }
import ./sheet { Need, Sheet }
import ./tighten { Change }
import ./units { Mm, Money }
import ./worst_case { Limits }

pub type Kind =
  // The cheapest changes that make the gap fit.
  | cure
  // The changes that come closest, if the budget allows no cure.
  | closest
  // One change by itself.
  | single

// `excess` is how far the gap's worst case would still be outside its need.
pub data Suggestion { kind: Kind, changes: List<Change>, cost: Money, excess: Mm }

pub data Advice {
  // The best plan, and then the single changes.
  suggestions: List<Suggestion>,
  // What it would cost to make the gap fit, whatever the budget. It's none if no way was found.
  cure_cost: Money?,
  is_exhaustive: Bool,
}

spec fn is_made_here(sheet: Sheet, change: Change) -> Bool {
  change.index < sheet.dimensions.size
    and every part in sheet.bought_in { part.key != sheet.dimensions[change.index].part.key }
}

spec fn spares_bought_in(sheet: Sheet, suggestion: Suggestion) -> Bool {
  every change in suggestion.changes { is_made_here(sheet, change) }
}

pub fn advise(sheet: Sheet, links: [Link], need: Need) -> Advice {
  // No suggestion names a dimension of a bought-in part.
  claim every suggestion in result.suggestions { spares_bought_in(sheet, suggestion) }

  limits = worst_case.limits(sheet.dimensions, links)
  choices = links.map(link => upgrades_of(sheet, link)).filter(upgrades => not upgrades.is_empty())

  found = search.closest(choices, limits.excess(need), bounds_for(sheet, limits, need))

  var suggestions = single_changes(sheet, choices, limits, need)
  if found.closest is some(upgrades) and consider(:closest, upgrades, limits, need) is some(best) {
    suggestions.retain(single => single.changes != best.changes)
    suggestions.insert(0, Suggestion {
      ..best,
      kind: if best.excess == 0 { :cure } else { :closest },
    })
  }

  Advice { suggestions, cure_cost: found.cure_cost, is_exhaustive: found.is_exhaustive }
}

// A plan has to keep to the budget, and leave the middle of the gap's range within its need.
fn bounds_for(sheet: Sheet, limits: Limits, need: Need) -> Bounds {
  Bounds {
    max_cost: sheet.budget.map(budget => budget - sheet.spent()),
    min_drift: need.at_least.map(least => least * 2 - limits.low - limits.high),
    max_drift: need.at_most.map(most => most * 2 - limits.low - limits.high),
  }
}

// Those with the best value for money come first.
fn single_changes(
  sheet: Sheet,
  choices: [List<Upgrade>],
  limits: Limits,
  need: Need,
) -> List<Suggestion> {
  proved require every upgrades in choices {
    every each in upgrades { is_made_here(sheet, each.change) }
  }

  claim every suggestion in result { spares_bought_in(sheet, suggestion) }

  (spent, excess) = (sheet.spent(), limits.excess(need).total())
  var singles = List<Suggestion>()
  for upgrades in choices {
    for upgrade in upgrades {
      if not tighten.is_within_budget(sheet, spent + upgrade.cost) { continue }
      if consider(:single, [upgrade], limits, need) is some(single) { singles.push(single) }
    }
  }

  singles.sorted_by(single => F64(single.cost) / F64(excess - single.excess))
}

fn upgrades_of(sheet: Sheet, link: Link) -> List<Upgrade> {
  claim every upgrade in result { is_made_here(sheet, upgrade.change) }

  dimension = sheet.dimensions[link.index]
  var upgrades = List<Upgrade>()
  for offer in dimension.offers {
    change = Change { index: link.index, tolerance: offer.tolerance }
    is_lowest_quote = dimension.price_of(offer.tolerance) == offer.price
    if not is_lowest_quote or not tighten.is_allowed(sheet, change) { continue }

    off_bottom = offer.tolerance.lower - dimension.tolerance.lower
    off_top = dimension.tolerance.upper - offer.tolerance.upper
    upgrades.push_unique(Upgrade {
      change,
      cost: offer.price - dimension.price(),
      raises_low: if link.adds { off_bottom } else { off_top },
      lowers_high: if link.adds { off_top } else { off_bottom },
    })
  }

  upgrades
}

// Returns none if these upgrades don't help. That includes any that leave the middle of the gap's
// range outside its need: the worst case looks better, but finer parts only miss more reliably.
fn consider(kind: Kind, upgrades: [Upgrade], before: Limits, need: Need) -> Suggestion? {
  claim if result is some(found) { found.changes == upgrades.map(upgrade => upgrade.change) }

  after = Limits {
    low: before.low + upgrades.sum(upgrade => upgrade.raises_low),
    high: before.high - upgrades.sum(upgrade => upgrade.lowers_high),
  }

  excess = after.excess(need).total()
  if excess >= before.excess(need).total() or not after.has_middle_in(need) { return none }

  changes = upgrades.map(upgrade => upgrade.change)
  Suggestion { kind, changes, cost: upgrades.sum(upgrade => upgrade.cost), excess }
}
