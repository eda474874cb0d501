// The one way that a suggestion or a plan changes a sheet's tolerances, both to preview the change
// and to accept it. A plan comes here by way of redraw.stet, which also moves its sizes.
import ./sheet { Dimension, Sheet, total_cents }
import ./units { Tolerance }

// A new tolerance for the dimension at this index.
pub data Change { index: Size, tolerance: Tolerance }

pub type Refusal = not_allowed | over_budget

// A change has to be to a part that the workshop makes, and to a finer tolerance that has a price.
pub spec fn is_permitted(sheet: Sheet, change: Change) -> Bool {
  dimension = sheet.dimensions.get(change.index) else return false
  (every part in sheet.bought_in { part.key != dimension.part.key })
    and (any offer in dimension.offers { offer.tolerance == change.tolerance })
    and change.tolerance != dimension.tolerance
    and dimension.tolerance.lower <= change.tolerance.lower
    and change.tolerance.upper <= dimension.tolerance.upper
}

pub fn is_allowed(sheet: Sheet, change: Change) -> Bool {
  claim result == is_permitted(sheet, change)

  dimension = sheet.dimensions.get(change.index) else return false
  not sheet.is_bought_in(dimension.part)
    and change.tolerance.is_finer_than(dimension.tolerance)
    and dimension.offers.any(offer => offer.tolerance == change.tolerance)
}

// Whether `after` is the same dimension, and allows no size that `before` didn't.
spec fn is_narrowed(before: Dimension, after: Dimension) -> Bool {
  after == Dimension { ..before, tolerance: after.tolerance }
    and before.tolerance.lower <= after.tolerance.lower
    and after.tolerance.upper <= before.tolerance.upper
}

// The dimensions once each of these changes has been made, in order.
pub spec fn tightened(dimensions: [Dimension], changes: [Change]) -> [Dimension] {
  claim result.size == dimensions.size

  last = changes.last() else return dimensions
  before = tightened(dimensions, changes[..changes.size - 1])
  dimension = before.get(last.index) else return before
  before.with_item_at(last.index, Dimension { ..dimension, tolerance: last.tolerance })
}

pub spec fn can_apply(sheet: Sheet, changes: [Change]) -> Bool {
  cents = total_cents(tightened(sheet.dimensions, changes))
  cents <= max(sheet.budget?.units else cents, total_cents(sheet.dimensions))
    and every change in changes { is_permitted(sheet, change) }
}

pub fn apply(sheet: Sheet, changes: [Change]) -> Sheet {
  // These say all that it does. It makes just these changes, if they're permitted and affordable.
  claim succeeds == can_apply(sheet, changes)
  claim if succeeds { result.dimensions == tightened(sheet.dimensions, changes) }
  claim if succeeds { result == Sheet { ..sheet, dimensions: result.dimensions } }

  // The next two are rules that must always hold. They're worded without `can_apply` or
  // `tightened`, so that a slip in those can't hide a breach. A bought-in part is never altered.
  claim if succeeds {
    every i in 0..sheet.dimensions.size {
      if any part in sheet.bought_in { part.key == sheet.dimensions[i].part.key } {
        result.dimensions[i] == sheet.dimensions[i]
      }
    }
  }

  // It never goes over the budget, or further over it.
  claim if succeeds and sheet.budget is some(budget) {
    result.spent() <= budget or result.spent() <= sheet.spent()
  }

  // A plan's proof rests on the last two. Only tolerances change, and none gets wider.
  claim if succeeds {
    every i in 0..sheet.dimensions.size { is_narrowed(sheet.dimensions[i], result.dimensions[i]) }
  }

  // A dimension keeps its tolerance, or gets one that was asked for, which therefore has a price.
  claim if succeeds {
    every i in 0..sheet.dimensions.size {
      result.dimensions[i] == sheet.dimensions[i]
        or changes.has(Change { index: i, tolerance: result.dimensions[i].tolerance })
    }
  }

  var after = copy sheet
  for at, change in changes {
    invariant after.dimensions == tightened(sheet.dimensions, changes[..at])

    if not is_allowed(sheet, change) { fail Refusal.not_allowed }
    after.dimensions[change.index].tolerance = change.tolerance
  }

  if sheet.budget_left() is some(left) and after.spent() - sheet.spent() > left {
    fail Refusal.over_budget
  }

  after
}
