// Rewrites a dimension so that its size is the middle of its limits, and its tolerances are ± ones.
import ./sheet { Dimension, Offer }
import ./units { Length, Tolerance }

pub table Refusal | reason: Str {
  middle_too_fine | "its middle would take more than 6 decimals"
  price_too_fine  | "a price's ± tolerance would take more than 6 decimals"
  too_large       | "its middle is beyond 1000000 mm"
  outside_leeway  | "its middle is outside its leeway"
}

// The ± tolerance of the same width, or none if that would have to be rounded.
fn centered_tolerance(tolerance: Tolerance) -> Tolerance? {
  half = tolerance.width().div(2, :down)
  if half * 2 != tolerance.width() { return none }
  Tolerance { lower: -half, upper: half }
}

fn centered_offer(offer: Offer) -> Offer {
  Offer { ..offer, tolerance: centered_tolerance(offer.tolerance) else fail Refusal.price_too_fine }
}

// Fails if a sheet couldn't hold the result exactly.
pub fn centered(dimension: Dimension) -> Dimension {
  tolerance = centered_tolerance(dimension.tolerance) else fail Refusal.middle_too_fine
  nominal = Length.of(dimension.smallest() + tolerance.upper) else fail Refusal.too_large
  if not sheet.is_within(nominal, dimension.leeway) { fail Refusal.outside_leeway }

  offers = dimension.offers.map(offer => centered_offer(offer))
  Dimension { ..dimension, nominal, tolerance, offers }
}
