// The limits of a gap when every dimension is at its worst. This is all exact: floats and anything
// else statistical belong in estimate.stet.
import ./chain { Link }
import ./sheet { Dimension, Need }
import ./units { Mm }

pub data Limits { low: Mm, high: Mm }

pub fn limits(dimensions: [Dimension], links: [Link]) -> Limits {
  var low: Mm = 0, high: Mm = 0
  for link in links {
    dimension = dimensions[link.index]
    if link.adds {
      low += dimension.smallest()
      high += dimension.largest()
    } else {
      low -= dimension.largest()
      high -= dimension.smallest()
    }
  }

  Limits { low, high }
}

// How much smaller and how much larger a gap can be than it's allowed to be.
pub data Excess { under: Mm, over: Mm }

pub fn Limits.excess(self, need: Need) -> Excess {
  Excess {
    under: if need.at_least is some(least) and @low < least { least - @low } else { 0 },
    over: if need.at_most is some(most) and @high > most { @high - most } else { 0 },
  }
}

pub fn Excess.total(self) -> Mm { @under + @over }

pub table Verdict | label: Str {
  fits            | "fits"
  tight           | "can be tight"
  loose           | "can be loose"
  either          | "tight or loose"
  never_fits      | "never fits"
}

pub fn Limits.verdict(self, need: Need) -> Verdict {
  if need.at_least is some(least) and @high < least { return :never_fits }
  if need.at_most is some(most) and @low > most { return :never_fits }

  excess = @excess(need)
  match (excess.under > 0, excess.over > 0) {
    (false, false) => :fits
    (true, false) => :tight
    (false, true) => :loose
    (true, true) => :either
  }
}

// The smallest change to the gap's nominal size that makes it fit, or none if its spread is too
// wide for that.
pub fn Limits.shift_to_fit(self, need: Need) -> Mm? {
  excess = @excess(need)
  shift = excess.under - excess.over
  if Limits { low: @low + shift, high: @high + shift }.verdict(need) is :fits {
    shift
  } else {
    none
  }
}

// Returns whether a gap that's halfway between these limits would work.
pub fn Limits.has_middle_in(self, need: Need) -> Bool {
  if need.at_least is some(least) and @low + @high < least * 2 { return false }
  if need.at_most is some(most) and @low + @high > most * 2 { return false }
  true
}
