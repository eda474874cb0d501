// The limits of a gap when every dimension is at its worst. This is all exact: floats and anything
// else statistical belong in estimate.stet.
import ./chain { Link }
import ./name { Name }
import ./sheet { Dimension, Gap, Need }
import ./units { Mm }

pub data Limits { low: Mm, high: Mm }

// What a link adds to a gap at each end of its tolerance, in nanometers.
spec fn extremes(dimensions: [Dimension], link: Link) -> (Int, Int) {
  dimension = dimensions.get(link.index) else return (0, 0)
  sign = if link.adds { 1 } else { -1 }
  (
    sign * (dimension.nominal.units + dimension.tolerance.lower.units),
    sign * (dimension.nominal.units + dimension.tolerance.upper.units),
  )
}

pub spec fn low_end(dimensions: [Dimension], link: Link) -> Int {
  min(extremes(dimensions, link).0, extremes(dimensions, link).1)
}

pub spec fn high_end(dimensions: [Dimension], link: Link) -> Int {
  max(extremes(dimensions, link).0, extremes(dimensions, link).1)
}

pub spec fn lowest(dimensions: [Dimension], links: [Link]) -> Int {
  links.sum(link => low_end(dimensions, link))
}

pub spec fn highest(dimensions: [Dimension], links: [Link]) -> Int {
  links.sum(link => high_end(dimensions, link))
}

pub spec fn are_exact(found: Limits, dimensions: [Dimension], links: [Link]) -> Bool {
  found.low.units == lowest(dimensions, links) and found.high.units == highest(dimensions, links)
}

pub proof fn one_dimension_changes(
  before: [Dimension],
  links: [Link],
  at: Size,
  changed: Dimension,
) {
  require chain.has_no_repeats(links), at < links.size and links[at].index < before.size

  spec after = before.with_item_at(links[at].index, changed)
  claim lowest(after, links) - lowest(before, links)
    == low_end(after, links[at]) - low_end(before, links[at])
  claim highest(after, links) - highest(before, links)
    == high_end(after, links[at]) - high_end(before, links[at])

  sum_differs_at(links, at, link => low_end(before, link), link => low_end(after, link))
  sum_differs_at(links, at, link => high_end(before, link), link => high_end(after, link))
}

pub fn limits(dimensions: [Dimension], links: [Link]) -> Limits {
  claim are_exact(result, dimensions, links) and result.low <= result.high

  var low: Mm = 0, high: Mm = 0
  for link in links {
    dimension = dimensions[link.index]
    if link.adds {
      low += dimension.smallest()
      high += dimension.largest()
    } else {
      low -= dimension.largest()
      high -= dimension.smallest()
    }
  }

  Limits { low, high }
}

// One real assembly, as where each surface lies along the axis, in nanometers.
pub type Positions = Map<Text, Int>

pub spec fn distance(positions: Positions, from: Name, to: Name) -> Int {
  (positions.get(to.key) else 0) - (positions.get(from.key) else 0)
}

pub spec fn has_acceptable_parts(positions: Positions, dimensions: [Dimension]) -> Bool {
  every each in dimensions {
    each.tolerance.lower.units
      <= distance(positions, each.from, each.to) - each.nominal.units
      <= each.tolerance.upper.units
  }
}

// Whether no assembly of acceptable parts has this gap outside these limits.
pub spec fn are_safe(found: Limits, dimensions: [Dimension], gap: Gap) -> Bool {
  every positions: Positions {
    if has_acceptable_parts(positions, dimensions) {
      found.low.units <= distance(positions, gap.from, gap.to) <= found.high.units
    }
  }
}

pub proof fn exact_limits_are_safe(
  found: Limits,
  dimensions: [Dimension],
  links: [Link],
  gap: Gap,
) {
  require chain.is_route(dimensions, links, gap), are_exact(found, dimensions, links)

  claim are_safe(found, dimensions, gap)

  prove every positions: Positions {
    if has_acceptable_parts(positions, dimensions) {
      found.low.units <= distance(positions, gap.from, gap.to) <= found.high.units
    }
  } by {
    first_links_are_safe(positions, dimensions, links, gap, links.size)
  }
}

proof fn first_links_are_safe(
  positions: Positions,
  dimensions: [Dimension],
  links: [Link],
  gap: Gap,
  count: Size,
) {
  require chain.is_route(dimensions, links, gap), has_acceptable_parts(positions, dimensions)
  require 1 <= count <= links.size

  claim lowest(dimensions, links[..count])
    <= distance(positions, gap.from, links[count - 1].end(dimensions))
    <= highest(dimensions, links[..count])

  if count > 1 {
    first_links_are_safe(positions, dimensions, links, gap, count - 1)
  }
}

// These take a gap's size in nanometers.
pub spec fn is_too_small(size: Int, need: Need) -> Bool {
  need.at_least is some(least) and size < least.units
}

pub spec fn is_too_large(size: Int, need: Need) -> Bool {
  need.at_most is some(most) and size > most.units
}

pub spec fn works(size: Int, need: Need) -> Bool {
  not is_too_small(size, need) and not is_too_large(size, need)
}

// These go by a chain's exact worst case.
pub spec fn always_fits(dimensions: [Dimension], links: [Link], need: Need) -> Bool {
  works(lowest(dimensions, links), need) and works(highest(dimensions, links), need)
}

pub spec fn never_fits(dimensions: [Dimension], links: [Link], need: Need) -> Bool {
  is_too_small(highest(dimensions, links), need) or is_too_large(lowest(dimensions, links), need)
}

// How far a range of sizes sticks out of the need, on both sides together.
pub spec fn outside(low: Int, high: Int, need: Need) -> Int {
  max((need.at_least?.units else low) - low, 0) + max(high - (need.at_most?.units else high), 0)
}

// How much smaller and how much larger a gap can be than it's allowed to be.
pub data Excess { under: Mm, over: Mm }

pub fn Limits.excess(self, need: Need) -> Excess {
  claim result.under.units + result.over.units == outside(@low.units, @high.units, need)

  Excess {
    under: if need.at_least is some(least) and @low < least { least - @low } else { 0 },
    over: if need.at_most is some(most) and @high > most { @high - most } else { 0 },
  }
}

pub fn Excess.total(self) -> Mm { @under + @over }

pub table Verdict | label: Str {
  fits            | "fits"
  tight           | "can be tight"
  loose           | "can be loose"
  either          | "tight or loose"
  never_fits      | "never fits"
}

spec fn is_true(verdict: Verdict, low: Int, high: Int, need: Need) -> Bool {
  (can_be_tight, can_be_loose) = (is_too_small(low, need), is_too_large(high, need))
  can_work = any size in low..=high { works(size, need) }
  match verdict {
    :fits => every size in low..=high { works(size, need) }
    :tight => can_work and can_be_tight and not can_be_loose
    :loose => can_work and can_be_loose and not can_be_tight
    :either => can_work and can_be_tight and can_be_loose
    :never_fits => not can_work
  }
}

pub fn Limits.verdict(self, need: Need) -> Verdict {
  // The verdict is true of the sizes between these limits, and no other verdict is.
  claim if @low <= @high {
    every verdict: Verdict {
      is_true(verdict, @low.units, @high.units, need) == (verdict == result)
    }
  }

  // If any size works, the smallest one that isn't too small does.
  spec first = max(@low.units, need.at_least?.units else @low.units)
  prove works(first, need) or is_too_large(@low.units, need)

  if need.at_least is some(least) and @high < least { return :never_fits }
  if need.at_most is some(most) and @low > most { return :never_fits }

  excess = @excess(need)
  match (excess.under > 0, excess.over > 0) {
    (false, false) => :fits
    (true, false) => :tight
    (false, true) => :loose
    (true, true) => :either
  }
}

// Whether the verdict holds for every assembly of acceptable parts.
pub spec fn can_be_trusted(verdict: Verdict, dimensions: [Dimension], gap: Gap) -> Bool {
  every positions: Positions {
    size = distance(positions, gap.from, gap.to)
    not has_acceptable_parts(positions, dimensions) or match verdict {
      :fits => works(size, gap.need)
      :tight => not is_too_large(size, gap.need)
      :loose => not is_too_small(size, gap.need)
      :either => true
      :never_fits => not works(size, gap.need)
    }
  }
}

spec fn Limits.fits_after(self, shift: Int, need: Need) -> Bool {
  works(@low.units + shift, need) and works(@high.units + shift, need)
}

// The smallest change to the gap's nominal size that makes it fit, or none if its spread is too
// wide for that.
pub fn Limits.shift_to_fit(self, need: Need) -> Mm? {
  claim if @low <= @high and result is some(shift) { @fits_after(shift.units, need) }

  // If any shift would do, one is given, and none is smaller.
  claim every other: Int {
    if @low <= @high and @fits_after(other, need) {
      result is some(shift) and shift.units.abs() <= other.abs()
    }
  }

  excess = @excess(need)
  shift = excess.under - excess.over
  if Limits { low: @low + shift, high: @high + shift }.verdict(need) is :fits {
    shift
  } else {
    none
  }
}

// Returns whether a gap that's halfway between these limits would work.
pub fn Limits.has_middle_in(self, need: Need) -> Bool {
  if need.at_least is some(least) and @low + @high < least * 2 { return false }
  if need.at_most is some(most) and @low + @high > most * 2 { return false }
  true
}

// Following the advice to change a nominal size does make the gap fit, whichever dimension of the
// chain is changed. One that subtracts has to change the other way.
pub proof fn shifting_a_nominal_fits(
  before: [Dimension],
  links: [Link],
  need: Need,
  at: Size,
  changed: Dimension,
  found: Limits,
) {
  require at < links.size and links[at].index < before.size
  require chain.has_no_repeats(links)
  require are_exact(found, before, links), changed.tolerance == before[links[at].index].tolerance

  spec growth = changed.nominal.units - before[links[at].index].nominal.units
  spec after = before.with_item_at(links[at].index, changed)
  claim if found.shift_to_fit(need)?.units == (if links[at].adds { growth } else { -growth }) {
    always_fits(after, links, need)
  }

  one_dimension_changes(before, links, at, changed)
}
