// The one way that a suggestion changes a sheet, both to preview it and to accept it.
import ./sheet { Sheet }
import ./units { Money, Tolerance }

// A new tolerance for the dimension at this index.
pub data Change { index: Size, tolerance: Tolerance }

pub type Refusal = not_allowed | over_budget

// A change has to be to a part that the workshop makes, and to a finer tolerance that has a price.
pub fn is_allowed(sheet: Sheet, change: Change) -> Bool {
  dimension = sheet.dimensions.get(change.index) else return false
  not sheet.is_bought_in(dimension.part)
    and change.tolerance.is_finer_than(dimension.tolerance)
    and dimension.offers.any(offer => offer.tolerance == change.tolerance)
}

pub fn is_within_budget(sheet: Sheet, spent: Money) -> Bool {
  budget = sheet.budget else return true
  spent <= budget
}

pub fn apply(sheet: Sheet, changes: [Change]) -> Sheet {
  var after = copy sheet
  for change in changes {
    if not is_allowed(sheet, change) { fail Refusal.not_allowed }
    after.dimensions[change.index].tolerance = change.tolerance
  }

  if not is_within_budget(sheet, after.spent()) { fail Refusal.over_budget }
  after
}
