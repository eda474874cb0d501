// Why adding up some upgrades gives the same figures as making their changes to the sheet, and why
// any changes to a chain, in any order, are among the selections that the search considers.
part of suggest

spec fn is_upgrade_of(upgrade: Upgrade, sheet: Sheet, link: Link) -> Bool {
  dimension = sheet.dimensions.get(link.index) else return false
  (before, after) = (dimension.tolerance, upgrade.change.tolerance)
  (off_bottom, off_top) =
    (after.lower.units - before.lower.units, before.upper.units - after.upper.units)
  upgrade.change.index == link.index
    and tighten.is_permitted(sheet, upgrade.change)
    and upgrade.cost.units
      == cents_for(dimension.offers, after) - cents_for(dimension.offers, before)
    and upgrade.raises_low.units == (if link.adds { off_bottom } else { off_top })
    and upgrade.lowers_high.units == (if link.adds { off_top } else { off_bottom })
}

spec fn has_every_change(upgrades: [Upgrade], sheet: Sheet, link: Link) -> Bool {
  every change: Change {
    if change.index == link.index and tighten.is_permitted(sheet, change) {
      any upgrade in upgrades { upgrade.change == change }
    }
  }
}

spec fn are_choices(choices: [List<Upgrade>], sheet: Sheet, links: [Link]) -> Bool {
  choices.size == links.size and every k in 0..links.size {
    has_every_change(choices[k], sheet, links[k])
      and every upgrade in choices[k] { is_upgrade_of(upgrade, sheet, links[k]) }
  }
}

spec fn changes_of(taken: [Upgrade]) -> [Change] { taken.map(upgrade => upgrade.change) }

spec fn adds_up(taken: [Upgrade], sheet: Sheet, links: [Link]) -> Bool {
  (after, sums) = (tightened(sheet.dimensions, changes_of(taken)), totals(taken))
  (every change in changes_of(taken) { tighten.is_permitted(sheet, change) })
    and total_cents(after) == total_cents(sheet.dimensions) + sums.cost
    and lowest(after, links) == lowest(sheet.dimensions, links) + sums.raises_low
    and highest(after, links) == highest(sheet.dimensions, links) - sums.lowers_high
}

// Whether these upgrades leave alone the dimensions of the links from `first` on.
spec fn stops_before(taken: [Upgrade], sheet: Sheet, links: [Link], first: Int) -> Bool {
  after = tightened(sheet.dimensions, changes_of(taken))
  every k, link in links {
    k < first or after.get(link.index) == sheet.dimensions.get(link.index)
  }
}

proof fn one_more_adds_up(taken: [Upgrade], next: Upgrade, sheet: Sheet, links: [Link], at: Size) {
  require chain.has_no_repeats(links), at < links.size, is_upgrade_of(next, sheet, links[at])
  require adds_up(taken, sheet, links), stops_before(taken, sheet, links, at)

  claim adds_up(taken + [next], sheet, links) and stops_before(taken + [next], sheet, links, at + 1)

  before = tightened(sheet.dimensions, changes_of(taken))
  changed = Dimension { ..sheet.dimensions[links[at].index], tolerance: next.change.tolerance }
  prove changes_of(taken + [next]) == changes_of(taken) + [next.change]
  prove tightened(sheet.dimensions, changes_of(taken + [next]))
    == before.with_item_at(links[at].index, changed)
  worst_case.one_dimension_changes(before, links, at, changed)
}

proof fn selection_adds_up(
  taken: [Upgrade],
  sheet: Sheet,
  links: [Link],
  choices: [List<Upgrade>],
  count: Size,
) {
  require chain.has_no_repeats(links), are_choices(choices, sheet, links)
  require count <= links.size, is_selection(taken, choices[..count])

  claim adds_up(taken, sheet, links) and stops_before(taken, sheet, links, count)
  claim every upgrade in taken { chain.crosses(links, upgrade.change.index) }

  if count == 0 { return }
  if is_selection(taken, choices[..count - 1]) {
    selection_adds_up(taken, sheet, links, choices, count - 1)
  } else {
    (earlier, last) = (taken[..taken.size - 1], taken[taken.size - 1])
    selection_adds_up(earlier, sheet, links, choices, count - 1)
    one_more_adds_up(earlier, last, sheet, links, count - 1)
  }
}

proof fn empty_choices_are_ignored(taken: [Upgrade], choices: [List<Upgrade>]) {
  claim is_selection(taken, choices.filter(upgrades => not upgrades.is_empty()))
    == is_selection(taken, choices)

  if choices.size > 0 {
    empty_choices_are_ignored(taken, choices[..choices.size - 1])
    if taken.size > 0 {
      empty_choices_are_ignored(taken[..taken.size - 1], choices[..choices.size - 1])
    }
  }
}

// The upgrades that give the first `count` links the tolerances that they have in `after`.
spec fn picked(
  after: [Dimension],
  links: [Link],
  choices: [List<Upgrade>],
  count: Int,
) -> [Upgrade] {
  if count <= 0 { return [] }
  earlier = picked(after, links, choices, count - 1)
  link = links.get(count - 1) else return earlier
  upgrades = choices.get(count - 1) else return earlier
  at = upgrades.find_where(each => each.change.tolerance == after.get(link.index)?.tolerance)
    else return earlier
  earlier + [upgrades[at]]
}

// Whether `after` differs from the sheet only by permitted changes to the chain.
spec fn is_reachable(after: [Dimension], sheet: Sheet, links: [Link]) -> Bool {
  after.size == sheet.dimensions.size and every i in 0..after.size {
    after[i] == sheet.dimensions[i]
      or (after[i] == Dimension { ..sheet.dimensions[i], tolerance: after[i].tolerance }
        and chain.crosses(links, i)
        and tighten.is_permitted(sheet, Change { index: i, tolerance: after[i].tolerance }))
  }
}

proof fn changes_are_reachable(changes: [Change], sheet: Sheet, links: [Link]) {
  require are_possible(changes, sheet, links)

  claim is_reachable(tightened(sheet.dimensions, changes), sheet, links)

  if changes.size > 0 {
    changes_are_reachable(changes[..changes.size - 1], sheet, links)
  }
}

proof fn picking_reaches(
  after: [Dimension],
  sheet: Sheet,
  links: [Link],
  choices: [List<Upgrade>],
  count: Size,
) {
  require chain.has_no_repeats(links), are_choices(choices, sheet, links)
  require count <= links.size, is_reachable(after, sheet, links)

  spec taken = picked(after, links, choices, count)
  claim is_selection(taken, choices[..count])
  claim every i in 0..after.size {
    tightened(sheet.dimensions, changes_of(taken))[i]
      == if chain.crosses(links[..count], i) { after[i] } else { sheet.dimensions[i] }
  }

  if count == 0 { return }
  picking_reaches(after, sheet, links, choices, count - 1)
  (earlier, index) = (picked(after, links, choices, count - 1), links[count - 1].index)
  prove every i in 0..after.size {
    chain.crosses(links[..count], i) == (chain.crosses(links[..count - 1], i) or i == index)
  }

  if taken != earlier {
    prove changes_of(taken) == changes_of(earlier) + [taken[taken.size - 1].change]
  }
}

spec fn are_bounds(bounds: Bounds, sheet: Sheet, twice_middle: Int, need: Need) -> Bool {
  bounds.max_cost?.units
      == sheet.budget.map(budget => max(budget.units - total_cents(sheet.dimensions), 0))
    and bounds.min_drift?.units == need.at_least.map(least => 2 * least.units - twice_middle)
    and bounds.max_drift?.units == need.at_most.map(most => 2 * most.units - twice_middle)
}

spec fn is_excess(excess: Excess, low: Int, high: Int, need: Need) -> Bool {
  excess.under.units == max((need.at_least?.units else low) - low, 0)
    and excess.over.units == max(high - (need.at_most?.units else high), 0)
}

// Whether the search judges these upgrades as the rules judge these changes.
spec fn stands_for(
  taken: [Upgrade],
  changes: [Change],
  sheet: Sheet,
  links: [Link],
  need: Need,
  excess: Excess,
  bounds: Bounds,
) -> Bool {
  left = totals(taken).left_of(excess)
  totals(taken).cost == cost_of(changes, sheet)
    and left == excess_after(changes, sheet, links, need)
    and are_helpful(changes, sheet, links, need)
      == (bounds.contain(totals(taken)) and left < excess.under.units + excess.over.units)
}

proof fn selection_stands_for(
  taken: [Upgrade],
  changes: [Change],
  sheet: Sheet,
  links: [Link],
  need: Need,
  excess: Excess,
  bounds: Bounds,
) {
  spec (low, high) = (lowest(sheet.dimensions, links), highest(sheet.dimensions, links))

  require is_excess(excess, low, high, need), are_bounds(bounds, sheet, low + high, need)
  require adds_up(taken, sheet, links), are_possible(changes, sheet, links)
  require tightened(sheet.dimensions, changes_of(taken)) == tightened(sheet.dimensions, changes)

  claim stands_for(taken, changes, sheet, links, need, excess, bounds)

  prove totals(taken).raises_low >= 0 and totals(taken).lowers_high >= 0
}

// Each selection stands for some possible changes, and all possible changes have a selection.
proof fn selections_are_the_changes(
  sheet: Sheet,
  links: [Link],
  need: Need,
  choices: [List<Upgrade>],
  priced: [List<Upgrade>],
  excess: Excess,
  bounds: Bounds,
) {
  spec (low, high) = (lowest(sheet.dimensions, links), highest(sheet.dimensions, links))

  require is_excess(excess, low, high, need), are_bounds(bounds, sheet, low + high, need)
  require chain.has_no_repeats(links), are_choices(choices, sheet, links), links.size <= 1 << 48
  require priced == choices.filter(upgrades => not upgrades.is_empty())

  claim every taken: List<Upgrade> {
    if is_selection(taken, priced) {
      are_possible(changes_of(taken), sheet, links)
        and stands_for(taken, changes_of(taken), sheet, links, need, excess, bounds)
    }
  } by {
    selection_adds_up(taken, sheet, links, choices, links.size)
    selection_stands_for(taken, changes_of(taken), sheet, links, need, excess, bounds)
  }

  claim every changes: List<Change> {
    if are_possible(changes, sheet, links) {
      any taken: List<Upgrade> {
        is_selection(taken, priced)
          and stands_for(taken, changes, sheet, links, need, excess, bounds)
      }
    }
  } by {
    after = tightened(sheet.dimensions, changes)
    taken = picked(after, links, choices, links.size)
    changes_are_reachable(changes, sheet, links)
    picking_reaches(after, sheet, links, choices, links.size)
    empty_choices_are_ignored(taken, choices)
    selection_adds_up(taken, sheet, links, choices, links.size)
    prove tightened(sheet.dimensions, changes_of(taken)) == after
  }
}
