// All that the designer has entered about one assembly. Its surfaces lie along one axis, and parts
// touch where their dimensions name the same surface.
import json { Json }
import ./name { Name }
import ./units { Leeway, Length, Mm, Money, Price, Tolerance }

// What it adds to the cost of one assembly to machine a dimension to this tolerance.
pub data Offer { tolerance: Tolerance, price: Price }

// On this part, the surface `to` lies `nominal` further along the axis than `from`.
pub data Dimension {
  part: Name,
  from: Name,
  to: Name,
  nominal: Length,
  tolerance: Tolerance,
  offers: List<Offer> = [],
  // Without one, the nominal size is fixed.
  leeway: Leeway? = none,
}
  where from.key != to.key, "a dimension needs two different surfaces",
    is_within(nominal, leeway), "a size must lie within its leeway"

pub fn is_within(nominal: Length, leeway: Leeway?) -> Bool {
  (leeway?.smallest else nominal) <= nominal <= (leeway?.largest else nominal)
}

pub fn Dimension.smallest(self) -> Mm { @nominal + @tolerance.lower }
pub fn Dimension.largest(self) -> Mm { @nominal + @tolerance.upper }

// The lowest price for this tolerance, or none if it has no price.
pub fn Dimension.price_of(self, tolerance: Tolerance) -> Price? {
  claim (result is not none) == @offers.any(offer => offer.tolerance == tolerance)
  claim if result is some(price) { @offers.has(Offer { tolerance, price }) }
  claim every offer in @offers {
    offer.tolerance != tolerance or (result is some(price) and price <= offer.price)
  }

  @offers.filter(offer => offer.tolerance == tolerance).map(offer => offer.price).min()
}

// A tolerance that has no price is ordinary machining, and costs nothing extra.
pub fn Dimension.price(self) -> Price {
  claim result.units == cents_for(@offers, @tolerance)

  @price_of(@tolerance) else 0
}

// The position of the offer that's counted in what's spent, which is the first of equal ones.
pub fn Dimension.offer_in_use(self) -> Size? {
  claim (result is not none) == @offers.any(offer => offer.tolerance == @tolerance)
  claim if result is some(at) {
    @offers[at].tolerance == @tolerance
      and @offers[at].price.units == cents_for(@offers, @tolerance)
      and not @offers[..at].has(@offers[at])
  }

  @offers.find(Offer { tolerance: @tolerance, price: @price() })
}

// The sizes at which a gap works, including the limits themselves.
pub data Need { at_least: Length?, at_most: Length? }
  where are_valid_limits(at_least, at_most), "a gap needs a limit, and its limits must be in order"

pub fn are_valid_limits(at_least: Length?, at_most: Length?) -> Bool {
  match (at_least, at_most) {
    (some(low), some(high)) => low <= high
    (none, none) => false
    else => true
  }
}

// A gap's size is how much further along the axis `to` lies than `from`.
pub data Gap { name: Name, from: Name, to: Name, need: Need }
  where from.key != to.key, "a gap needs two different surfaces"

pub data Sheet {
  dimensions: List<Dimension> = [],
  gaps: List<Gap> = [],
  bought_in: List<Name> = [],
  // The most to spend on finer machining in one assembly, or none for no limit.
  budget: Price? = none,
}

pub Sheet is Json { is_saved = true }

pub fn Sheet.is_bought_in(self, part: Name) -> Bool { @bought_in.any(each => each.key == part.key) }

pub fn Sheet.has_part(self, part: Name) -> Bool {
  @dimensions.any(dimension => dimension.part.key == part.key)
}

pub fn Sheet.toggle_bought_in(edit self, part: Name) {
  // That part's mark changes, and nothing else does.
  claim self == Sheet { ..old self, bought_in: @bought_in }
  claim every other: Name {
    (@is_bought_in(other) != (old self).is_bought_in(other)) == (other.key == part.key)
  }

  if @is_bought_in(part) {
    @bought_in.retain(each => each.key != part.key)
  } else {
    @bought_in.push(part)
  }
}

// A bought-in part that's given a new name stays bought in.
pub fn Sheet.replace_dimension(edit self, index: Size, dimension: Dimension) {
  require index < @dimensions.size

  claim @dimensions == (old @dimensions).with_item_at(index, dimension)

  // No edit takes a mark away, or gets a bought-in part past it by renaming.
  claim every part in old @bought_in { @is_bought_in(part) }
  claim if (old self).is_bought_in((old @dimensions)[index].part)
      and not (old self).has_part(dimension.part) {
    @is_bought_in(dimension.part)
  }

  is_renamed = not @has_part(dimension.part) and not @is_bought_in(dimension.part)
  if is_renamed and @is_bought_in(@dimensions[index].part) { @bought_in.push(dimension.part) }
  @dimensions[index] = dimension
}

// What it costs to machine a dimension to a tolerance.
pub spec fn cents_for(offers: [Offer], tolerance: Tolerance) -> Int {
  offers.filter(offer => offer.tolerance == tolerance).map(offer => offer.price.units).min() else 0
}

pub spec fn total_cents(dimensions: [Dimension]) -> Int {
  dimensions.sum(dimension => cents_for(dimension.offers, dimension.tolerance))
}

pub fn Sheet.spent(self) -> Money {
  claim result.units == total_cents(@dimensions)

  @dimensions.sum(dimension => Money(dimension.price()))
}

// The most that a suggestion may cost, or none for no limit. An overspent budget has nothing left.
pub fn Sheet.budget_left(self) -> Money? {
  claim result?.units == @budget.map(budget => max(budget.units - total_cents(@dimensions), 0))

  budget = try @budget
  max(budget - @spent(), 0)
}

// The decimals that show the smallest unit in any length here, and at least two.
pub fn Sheet.places(self) -> Size {
  var lengths = List<Mm>()
  for dimension in @dimensions {
    lengths.extend([dimension.nominal, dimension.tolerance.lower, dimension.tolerance.upper])
  }

  for gap in @gaps {
    if gap.need.at_least is some(limit) { lengths.push(limit) }
    if gap.need.at_most is some(limit) { lengths.push(limit) }
  }

  var places: Size = 2
  for length in lengths { places = max(places, units.places_needed(length)) }
  places
}
