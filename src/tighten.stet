// The one way that a suggestion changes a sheet, both to preview it and to accept it.
import ./sheet { Dimension, Sheet }
import ./units { Money, Tolerance }

// A new tolerance for the dimension at this index.
pub data Change { index: Size, tolerance: Tolerance }

pub type Refusal = not_allowed | over_budget

// A change has to be to a part that the workshop makes, and to a finer tolerance that has a price.
pub fn is_allowed(sheet: Sheet, change: Change) -> Bool {
  dimension = sheet.dimensions.get(change.index) else return false
  not sheet.is_bought_in(dimension.part)
    and change.tolerance.is_finer_than(dimension.tolerance)
    and dimension.offers.any(offer => offer.tolerance == change.tolerance)
}

pub fn is_within_budget(sheet: Sheet, spent: Money) -> Bool {
  budget = sheet.budget else return true
  spent <= budget
}

// Whether `after` is the same dimension, and allows no size that `before` didn't.
pub spec fn is_narrowed(before: Dimension, after: Dimension) -> Bool {
  after == Dimension { ..before, tolerance: after.tolerance }
    and before.tolerance.lower <= after.tolerance.lower
    and after.tolerance.upper <= before.tolerance.upper
}

pub fn apply(sheet: Sheet, changes: [Change]) -> Sheet {
  // Only tolerances change, and none gets wider.
  claim if succeeds { result == Sheet { ..sheet, dimensions: result.dimensions } }
  claim if succeeds { result.dimensions.size == sheet.dimensions.size }
  claim if succeeds {
    every i in 0..sheet.dimensions.size { is_narrowed(sheet.dimensions[i], result.dimensions[i]) }
  }

  // A bought-in part is never altered.
  claim if succeeds {
    every i in 0..sheet.dimensions.size {
      if any part in sheet.bought_in { part.key == sheet.dimensions[i].part.key } {
        result.dimensions[i] == sheet.dimensions[i]
      }
    }
  }

  // A dimension keeps its tolerance, or gets one that was asked for.
  claim if succeeds {
    every i in 0..sheet.dimensions.size {
      result.dimensions[i] == sheet.dimensions[i]
        or changes.has(Change { index: i, tolerance: result.dimensions[i].tolerance })
    }
  }

  claim if succeeds and sheet.budget is some(budget) { result.spent() <= budget }

  var after = copy sheet
  for change in changes {
    if not is_allowed(sheet, change) { fail Refusal.not_allowed }
    after.dimensions[change.index].tolerance = change.tolerance
  }

  if not is_within_budget(sheet, after.spent()) { fail Refusal.over_budget }
  after
}
