// Rewrites a dimension so that its size is the middle of its limits, and its tolerances are ± ones.
import ./analysis { Analysis }
import ./chain
import ./sheet { Dimension, Offer }
import ./units { Leeway, Length, Mm, Tolerance, length_text }
import ./worst_case

pub table Refusal  | reason: Str {
  middle_too_fine  | "its middle would take more than 6 decimals"
  price_too_fine   | "a price's ± tolerance would take more than 6 decimals"
  too_large        | "its middle is beyond 1000000 mm"
  leeway_too_large | "an end of its leeway would be beyond 1000000 mm"
}

// These are in nanometers.
spec fn width(tolerance: Tolerance) -> Int { tolerance.upper.units - tolerance.lower.units }

spec fn ends(dimension: Dimension) -> (Int, Int) {
  (nominal, tolerance) = (dimension.nominal.units, dimension.tolerance)
  (nominal + tolerance.lower.units, nominal + tolerance.upper.units)
}

// The smallest and largest parts that the leeway allows, or none if the size is fixed.
spec fn allowed_ends(dimension: Dimension) -> (Int, Int)? {
  (leeway, tolerance) = (try dimension.leeway, dimension.tolerance)
  (leeway.smallest.units + tolerance.lower.units, leeway.largest.units + tolerance.upper.units)
}

// Whether the tolerance and those of all the prices are ± ones.
pub spec fn is_centered(dimension: Dimension) -> Bool {
  dimension.tolerance.lower == -dimension.tolerance.upper
    and every offer in dimension.offers { offer.tolerance.lower == -offer.tolerance.upper }
}

// Whether it's the same dimension, with the same limits, a leeway that allows the same parts, and
// the same prices for the same widths.
pub spec fn loses_nothing(before: Dimension, after: Dimension) -> Bool {
  (after.part, after.from, after.to) == (before.part, before.from, before.to)
    and ends(after) == ends(before)
    and allowed_ends(after) == allowed_ends(before)
    and after.offers.size == before.offers.size
    and every i in 0..before.offers.size {
      after.offers[i].price == before.offers[i].price
        and width(after.offers[i].tolerance) == width(before.offers[i].tolerance)
    }
}

// Whether each width halves exactly, and the middle and any moved leeway are within a kilometer.
pub spec fn can_center(dimension: Dimension) -> Bool {
  middle = (ends(dimension).0 + ends(dimension).1) / 2
  shift = middle - dimension.nominal.units
  width(dimension.tolerance) % 2 == 0
    and (every offer in dimension.offers { width(offer.tolerance) % 2 == 0 })
    and -1_000_000_000_000 <= middle <= 1_000_000_000_000
    and if dimension.leeway is some(leeway) {
      -1_000_000_000_000 <= leeway.smallest.units + shift
        and leeway.largest.units + shift <= 1_000_000_000_000
    }
}

// The ± tolerance of the same width, or none if that would have to be rounded.
fn centered_tolerance(tolerance: Tolerance) -> Tolerance? {
  half = tolerance.width().div(2, :down)
  if half * 2 != tolerance.width() { return none }
  Tolerance { lower: -half, upper: half }
}

fn centered_offer(offer: Offer) -> Offer {
  Offer { ..offer, tolerance: centered_tolerance(offer.tolerance) else fail Refusal.price_too_fine }
}

fn moved(leeway: Leeway, shift: Mm) -> Leeway {
  smallest = Length.of(leeway.smallest + shift) else fail Refusal.leeway_too_large
  largest = Length.of(leeway.largest + shift) else fail Refusal.leeway_too_large
  Leeway { smallest, largest }
}

// Fails if a sheet couldn't hold the result exactly.
pub fn centered(dimension: Dimension) -> Dimension {
  claim succeeds == can_center(dimension)
  claim if succeeds { is_centered(result) and loses_nothing(dimension, result) }
  claim if is_centered(dimension) { succeeds and result == dimension }

  tolerance = centered_tolerance(dimension.tolerance) else fail Refusal.middle_too_fine
  nominal = Length.of(dimension.smallest() + tolerance.upper) else fail Refusal.too_large
  offers = dimension.offers.map(offer => centered_offer(offer))
  leeway = dimension.leeway.map(each => moved(each, nominal - dimension.nominal))
  Dimension { ..dimension, nominal, tolerance, offers, leeway }
}

// What centering did, for the message and for undo. The leeway is only given if it moved.
pub fn description_of(before: Dimension, after: Dimension, places: Size) -> Text {
  var text = "Centered at {length_text(after.nominal, places)} {after.tolerance.text(places)}"
  if after.leeway is some(leeway) and after.leeway != before.leeway {
    text.add(", with a leeway of {leeway.text(places)}")
  }

  text
}

// The chains are found again after centering. No gap is flagged or unflagged by it, and each keeps
// its worst case, which is all that its verdict goes by.
pub proof fn gaps_stay_the_same(before: Analysis, after: Analysis, at: Size, gap: Size) {
  spec was = before.sheet.dimensions
  spec now = after.sheet.dimensions

  require at < was.size and now.size == was.size, gap < before.findings.size
  require after.sheet.gaps == before.sheet.gaps and now == was.with_item_at(at, now[at])
  require loses_nothing(was[at], now[at])

  claim (after.findings[gap] is :one(_)) == (before.findings[gap] is :one(_))
  claim if before.findings[gap] is :one(links) {
    after.findings[gap] == before.findings[gap]
      and worst_case.lowest(now, links) == worst_case.lowest(was, links)
      and worst_case.highest(now, links) == worst_case.highest(was, links)
  }

  spec measured = before.sheet.gaps[gap]
  prove every route: List<chain.Link> {
    chain.is_route(was, route, measured) == chain.is_route(now, route, measured)
  }

  if before.findings[gap] is :one(links) {
    chain.only_one_finding_is_right(now, measured, links, after.findings[gap])
  }

  if after.findings[gap] is :one(links) {
    chain.only_one_finding_is_right(was, measured, links, before.findings[gap])
  }
}
