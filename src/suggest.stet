// Says which tolerances are worth tightening to make one gap fit in the worst case.
import ./chain { Link }
import ./search { Upgrade }
import ./sheet { Need, Sheet }
import ./tighten { Change }
import ./units { Mm, Money }
import ./worst_case { Limits }

pub type Kind =
  // The cheapest changes that make the gap fit.
  | cure
  // The changes that come closest, if the budget allows no cure.
  | closest
  // One change by itself.
  | single

// `excess` is how far the gap's worst case would still be outside its need.
pub data Suggestion { kind: Kind, changes: List<Change>, cost: Money, excess: Mm }

pub data Advice {
  // The best plan, and then the single changes with the best value for money first.
  suggestions: List<Suggestion>,
  // What it would cost to make the gap fit, whatever the budget. It's none if no way was found.
  cure_cost: Money?,
  is_exhaustive: Bool,
}

pub fn advise(sheet: Sheet, links: [Link], need: Need) -> Advice {
  limits = worst_case.limits(sheet.dimensions, links)
  choices = links.map(link => upgrades_of(sheet, link)).filter(upgrades => not upgrades.is_empty())
  plans = search.plans(choices, limits.excess(need))
  spent = sheet.spent()

  var suggestions = List<Suggestion>()
  best = plans.best
    .filter(plan => tighten.is_within_budget(sheet, spent + plan.cost))
    .min_by(plan => plan.excess.total())
  if best is some(plan) {
    kind = if plan.excess.total() == 0 { Kind.cure } else { :closest }
    if consider(kind, plans.upgrades(plan), limits, need) is some(found) { suggestions.push(found) }
  }

  excess = limits.excess(need).total()
  singles = choices
    .flat_map(
      upgrades => upgrades.filter_map(upgrade => consider(:single, [upgrade], limits, need))
    )
    .filter(single => tighten.is_within_budget(sheet, spent + single.cost))
    .filter(single => suggestions.all(other => other.changes != single.changes))
    .sorted_by(single => F64(single.cost) / F64(excess - single.excess))

  Advice {
    suggestions: suggestions + singles,
    cure_cost: plans.best.first_where(plan => plan.excess.total() == 0)?.cost,
    is_exhaustive: plans.is_exhaustive,
  }
}

fn upgrades_of(sheet: Sheet, link: Link) -> List<Upgrade> {
  dimension = sheet.dimensions[link.index]
  var upgrades = List<Upgrade>()
  for offer in dimension.offers {
    change = Change { index: link.index, tolerance: offer.tolerance }
    is_lowest_quote = dimension.price_of(offer.tolerance) == offer.price
    if not is_lowest_quote or not tighten.is_allowed(sheet, change) { continue }

    off_bottom = offer.tolerance.lower - dimension.tolerance.lower
    off_top = dimension.tolerance.upper - offer.tolerance.upper
    upgrades.push_unique(Upgrade {
      change,
      cost: offer.price - dimension.price(),
      raises_low: if link.adds { off_bottom } else { off_top },
      lowers_high: if link.adds { off_top } else { off_bottom },
    })
  }

  upgrades
}

// Returns none if these upgrades don't help. That includes any that leave the middle of the gap's
// range outside its need: the worst case looks better, but finer parts only miss more reliably.
fn consider(kind: Kind, upgrades: [Upgrade], before: Limits, need: Need) -> Suggestion? {
  after = Limits {
    low: before.low + upgrades.sum(upgrade => upgrade.raises_low),
    high: before.high - upgrades.sum(upgrade => upgrade.lowers_high),
  }

  excess = after.excess(need).total()
  if excess >= before.excess(need).total() or not after.has_middle_in(need) { return none }

  changes = upgrades.map(upgrade => upgrade.change)
  Suggestion { kind, changes, cost: upgrades.sum(upgrade => upgrade.cost), excess }
}
