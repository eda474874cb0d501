// Why adding up some upgrades gives the same figures as making their changes to the sheet.
part of suggest

spec fn is_upgrade_of(upgrade: Upgrade, sheet: Sheet, link: Link) -> Bool {
  dimension = sheet.dimensions.get(link.index) else return false
  (before, after) = (dimension.tolerance, upgrade.change.tolerance)
  (off_bottom, off_top) =
    (after.lower.units - before.lower.units, before.upper.units - after.upper.units)
  upgrade.change.index == link.index
    and tighten.is_permitted(sheet, upgrade.change)
    and upgrade.cost.units
      == cents_for(dimension.offers, after) - cents_for(dimension.offers, before)
    and upgrade.raises_low.units == (if link.adds { off_bottom } else { off_top })
    and upgrade.lowers_high.units == (if link.adds { off_top } else { off_bottom })
}

spec fn are_choices(choices: [List<Upgrade>], sheet: Sheet, links: [Link]) -> Bool {
  choices.size == links.size and every k in 0..links.size {
    every upgrade in choices[k] { is_upgrade_of(upgrade, sheet, links[k]) }
  }
}

spec fn changes_of(taken: [Upgrade]) -> [Change] { taken.map(upgrade => upgrade.change) }

spec fn adds_up(taken: [Upgrade], sheet: Sheet, links: [Link]) -> Bool {
  (after, sums) = (tightened(sheet.dimensions, changes_of(taken)), totals(taken))
  (every change in changes_of(taken) { tighten.is_permitted(sheet, change) })
    and total_cents(after) == total_cents(sheet.dimensions) + sums.cost
    and lowest(after, links) == lowest(sheet.dimensions, links) + sums.raises_low
    and highest(after, links) == highest(sheet.dimensions, links) - sums.lowers_high
}

// Whether these upgrades leave alone the dimensions of the links from `first` on.
spec fn stops_before(taken: [Upgrade], sheet: Sheet, links: [Link], first: Int) -> Bool {
  after = tightened(sheet.dimensions, changes_of(taken))
  every k, link in links {
    k < first or after.get(link.index) == sheet.dimensions.get(link.index)
  }
}

proof fn one_more_adds_up(taken: [Upgrade], next: Upgrade, sheet: Sheet, links: [Link], at: Size) {
  require chain.has_no_repeats(links), at < links.size, is_upgrade_of(next, sheet, links[at])
  require adds_up(taken, sheet, links), stops_before(taken, sheet, links, at)

  claim adds_up(taken + [next], sheet, links) and stops_before(taken + [next], sheet, links, at + 1)

  before = tightened(sheet.dimensions, changes_of(taken))
  changed = Dimension { ..sheet.dimensions[links[at].index], tolerance: next.change.tolerance }
  prove changes_of(taken + [next]) == changes_of(taken) + [next.change]
  prove tightened(sheet.dimensions, changes_of(taken + [next]))
    == before.with_item_at(links[at].index, changed)
  worst_case.one_dimension_changes(before, links, at, changed)
}

proof fn selection_adds_up(
  taken: [Upgrade],
  sheet: Sheet,
  links: [Link],
  choices: [List<Upgrade>],
  count: Size,
) {
  require chain.has_no_repeats(links), are_choices(choices, sheet, links)
  require count <= links.size, is_selection(taken, choices[..count])

  claim adds_up(taken, sheet, links) and stops_before(taken, sheet, links, count)

  if count == 0 { return }
  if is_selection(taken, choices[..count - 1]) {
    selection_adds_up(taken, sheet, links, choices, count - 1)
  } else {
    (earlier, last) = (taken[..taken.size - 1], taken[taken.size - 1])
    selection_adds_up(earlier, sheet, links, choices, count - 1)
    one_more_adds_up(earlier, last, sheet, links, count - 1)
    prove earlier + [last] == taken
  }
}

proof fn empty_choices_are_ignored(taken: [Upgrade], choices: [List<Upgrade>]) {
  claim is_selection(taken, choices.filter(upgrades => not upgrades.is_empty()))
    == is_selection(taken, choices)

  if choices.size > 0 {
    empty_choices_are_ignored(taken, choices[..choices.size - 1])
    if taken.size > 0 {
      empty_choices_are_ignored(taken[..taken.size - 1], choices[..choices.size - 1])
    }
  }
}
