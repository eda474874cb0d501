// Which of a dimension's prices a suggestion or a plan may use, and which it passes over.
import ./sheet { Sheet, cents_for }
import ./tighten { Change }
import ./units { Mm, Money }

// A change that's allowed, what it adds to the cost, and how much it takes off each end of the
// present tolerance. The cost is below zero if it's quoted for less than the present tolerance.
pub data Tightening { change: Change, cost: Money, off_bottom: Mm, off_top: Mm }

// Whether it's a permitted change to the dimension at this index, and has that change's figures.
pub spec fn Tightening.is_right(self, sheet: Sheet, index: Size) -> Bool {
  dimension = sheet.dimensions.get(index) else return false
  (before, after) = (dimension.tolerance, @change.tolerance)
  @change.index == index
    and tighten.is_permitted(sheet, @change)
    and @cost.units == cents_for(dimension.offers, after) - cents_for(dimension.offers, before)
    and @off_bottom.units == after.lower.units - before.lower.units
    and @off_top.units == before.upper.units - after.upper.units
}

// Each way to tighten the dimension at this index, at its lowest price.
pub fn tightenings_of(sheet: Sheet, index: Size) -> List<Tightening> {
  claim every each in result { each.is_right(sheet, index) }
  claim every change: Change {
    if change.index == index and tighten.is_permitted(sheet, change) {
      any each in result { each.change == change }
    }
  }

  dimension = sheet.dimensions[index]
  var found = List<Tightening>()
  for at, offer in dimension.offers {
    invariant every done in dimension.offers[..at] {
      change = Change { index, tolerance: done.tolerance }
      done.price.units != cents_for(dimension.offers, done.tolerance)
        or not tighten.is_permitted(sheet, change)
        or any each in found { each.change == change }
    }

    change = Change { index, tolerance: offer.tolerance }
    is_lowest_quote = dimension.price_of(offer.tolerance) == offer.price
    if not is_lowest_quote or not tighten.is_allowed(sheet, change) { continue }

    found.push_unique(Tightening {
      change,
      cost: offer.price - dimension.price(),
      off_bottom: offer.tolerance.lower - dimension.tolerance.lower,
      off_top: dimension.tolerance.upper - offer.tolerance.upper,
    })
  }

  found
}
