// The limits of a gap when every dimension is at its worst. This is all exact: floats and anything
// else statistical belong in estimate.stet.
import ./chain { Link }
import ./name { Name }
import ./sheet { Dimension, Gap, Need }
import ./units { Mm }

pub data Limits { low: Mm, high: Mm }

// What a link adds to a gap at each end of its tolerance, in nanometers.
spec fn extremes(dimensions: [Dimension], link: Link) -> (Int, Int) {
  dimension = dimensions.get(link.index) else return (0, 0)
  sign = if link.adds { 1 } else { -1 }
  (
    sign * (dimension.nominal.units + dimension.tolerance.lower.units),
    sign * (dimension.nominal.units + dimension.tolerance.upper.units),
  )
}

pub spec fn lowest(dimensions: [Dimension], links: [Link]) -> Int {
  links.sum(link => min(extremes(dimensions, link).0, extremes(dimensions, link).1))
}

pub spec fn highest(dimensions: [Dimension], links: [Link]) -> Int {
  links.sum(link => max(extremes(dimensions, link).0, extremes(dimensions, link).1))
}

pub spec fn are_exact(found: Limits, dimensions: [Dimension], links: [Link]) -> Bool {
  found.low.units == lowest(dimensions, links) and found.high.units == highest(dimensions, links)
}

pub fn limits(dimensions: [Dimension], links: [Link]) -> Limits {
  claim are_exact(result, dimensions, links)

  var low: Mm = 0, high: Mm = 0
  for link in links {
    dimension = dimensions[link.index]
    if link.adds {
      low += dimension.smallest()
      high += dimension.largest()
    } else {
      low -= dimension.largest()
      high -= dimension.smallest()
    }
  }

  Limits { low, high }
}

// One real assembly, as where each surface lies along the axis, in nanometers.
pub type Positions = Map<Text, Int>

pub spec fn distance(positions: Positions, from: Name, to: Name) -> Int {
  (positions.get(to.key) else 0) - (positions.get(from.key) else 0)
}

pub spec fn has_acceptable_parts(positions: Positions, dimensions: [Dimension]) -> Bool {
  every each in dimensions {
    each.tolerance.lower.units
      <= distance(positions, each.from, each.to) - each.nominal.units
      <= each.tolerance.upper.units
  }
}

// Whether no assembly of acceptable parts has this gap outside these limits.
pub spec fn are_safe(found: Limits, dimensions: [Dimension], gap: Gap) -> Bool {
  every positions: Positions {
    if has_acceptable_parts(positions, dimensions) {
      found.low.units <= distance(positions, gap.from, gap.to) <= found.high.units
    }
  }
}

pub proof fn exact_limits_are_safe(
  found: Limits,
  dimensions: [Dimension],
  links: [Link],
  gap: Gap,
) {
  require chain.is_route(dimensions, links, gap), are_exact(found, dimensions, links)

  claim are_safe(found, dimensions, gap)

  prove every positions: Positions {
    if has_acceptable_parts(positions, dimensions) {
      found.low.units <= distance(positions, gap.from, gap.to) <= found.high.units
    }
  } by {
    first_links_are_safe(positions, dimensions, links, gap, links.size)
  }
}

proof fn first_links_are_safe(
  positions: Positions,
  dimensions: [Dimension],
  links: [Link],
  gap: Gap,
  count: Size,
) {
  require chain.is_route(dimensions, links, gap), has_acceptable_parts(positions, dimensions)
  require 1 <= count <= links.size

  claim lowest(dimensions, links[..count])
    <= distance(positions, gap.from, links[count - 1].end(dimensions))
    <= highest(dimensions, links[..count])

  if count > 1 {
    first_links_are_safe(positions, dimensions, links, gap, count - 1)
  }
}

// How much smaller and how much larger a gap can be than it's allowed to be.
pub data Excess { under: Mm, over: Mm }

pub fn Limits.excess(self, need: Need) -> Excess {
  Excess {
    under: if need.at_least is some(least) and @low < least { least - @low } else { 0 },
    over: if need.at_most is some(most) and @high > most { @high - most } else { 0 },
  }
}

pub fn Excess.total(self) -> Mm { @under + @over }

pub table Verdict | label: Str {
  fits            | "fits"
  tight           | "can be tight"
  loose           | "can be loose"
  either          | "tight or loose"
  never_fits      | "never fits"
}

pub fn Limits.verdict(self, need: Need) -> Verdict {
  claim if @low <= @high {
    (result is :fits) == ((need.at_least else @low) <= @low and @high <= (need.at_most else @high))
  }

  if need.at_least is some(least) and @high < least { return :never_fits }
  if need.at_most is some(most) and @low > most { return :never_fits }

  excess = @excess(need)
  match (excess.under > 0, excess.over > 0) {
    (false, false) => :fits
    (true, false) => :tight
    (false, true) => :loose
    (true, true) => :either
  }
}

// The smallest change to the gap's nominal size that makes it fit, or none if its spread is too
// wide for that.
pub fn Limits.shift_to_fit(self, need: Need) -> Mm? {
  excess = @excess(need)
  shift = excess.under - excess.over
  if Limits { low: @low + shift, high: @high + shift }.verdict(need) is :fits {
    shift
  } else {
    none
  }
}

// Returns whether a gap that's halfway between these limits would work.
pub fn Limits.has_middle_in(self, need: Need) -> Bool {
  if need.at_least is some(least) and @low + @high < least * 2 { return false }
  if need.at_most is some(most) and @low + @high > most * 2 { return false }
  true
}
