// Which of a dimension's prices a suggestion or a plan may use, and which it passes over.
import ./sheet { Sheet, cents_for }
import ./tighten { Change }
import ./units { Mm, Money }

// A change that's allowed, what it adds to the cost, and how much it takes off each end of the
// present tolerance. The cost is below zero if it's quoted for less than the present tolerance.
pub data Tightening { change: Change, cost: Money, off_bottom: Mm, off_top: Mm }

// Whether it's a permitted change to the dimension at this index, and has that change's figures.
pub spec fn Tightening.is_right(self, sheet: Sheet, index: Size) -> Bool {
  dimension = sheet.dimensions.get(index) else return false
  (before, after) = (dimension.tolerance, @change.tolerance)
  @change.index == index
    and tighten.is_permitted(sheet, @change)
    and @cost.units == cents_for(dimension.offers, after) - cents_for(dimension.offers, before)
    and @off_bottom.units == after.lower.units - before.lower.units
    and @off_top.units == before.upper.units - after.upper.units
}

// Each way to tighten the dimension at this index, at its lowest price.
pub fn tightenings_of(sheet: Sheet, index: Size) -> List<Tightening> {
  claim every each in result { each.is_right(sheet, index) }
  claim every change: Change {
    if change.index == index and tighten.is_permitted(sheet, change) {
      any each in result { each.change == change }
    }
  }

  dimension = sheet.dimensions[index]
  var found = List<Tightening>()
  for at, offer in dimension.offers {
    invariant every done in dimension.offers[..at] {
      change = Change { index, tolerance: done.tolerance }
      done.price.units != cents_for(dimension.offers, done.tolerance)
        or not tighten.is_permitted(sheet, change)
        or any each in found { each.change == change }
    }

    change = Change { index, tolerance: offer.tolerance }
    is_lowest_quote = dimension.price_of(offer.tolerance) == offer.price
    if not is_lowest_quote or not tighten.is_allowed(sheet, change) { continue }

    found.push_unique(Tightening {
      change,
      cost: offer.price - dimension.price(),
      off_bottom: offer.tolerance.lower - dimension.tolerance.lower,
      off_top: dimension.tolerance.upper - offer.tolerance.upper,
    })
  }

  found
}

spec fn has_unusable_price(sheet: Sheet, index: Size) -> Bool {
  dimension = sheet.dimensions.get(index) else return false
  (low, high) = (dimension.tolerance.lower.units, dimension.tolerance.upper.units)
  (every part in sheet.bought_in { part.key != dimension.part.key })
    and any offer in dimension.offers {
      (lower, upper) = (offer.tolerance.lower.units, offer.tolerance.upper.units)
      upper - lower < high - low and (lower < low or upper > high)
    }
}

// Those of these dimensions that are made here and have a price for a narrower tolerance, which
// isn't used because it doesn't lie inside the present one.
pub fn passed_over(sheet: Sheet, indexes: [Size]) -> List<Size> {
  claim every index: Size {
    result.has(index) == (indexes.has(index) and has_unusable_price(sheet, index))
  }

  indexes.filter(index => {
    dimension = sheet.dimensions[index]
    dimension.offers.any(offer => offer.tolerance.is_narrower_but_outside(dimension.tolerance))
      and not sheet.is_bought_in(dimension.part)
  })
}
