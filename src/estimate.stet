// A statistical estimate of a gap, by the root sum of squares. Each dimension is taken to be
// independent and normal, centered in its tolerance, with its limits three standard deviations
// away.
import ./chain { Link }
import ./sheet { Dimension, Need }
import ./units { Mm }

const sigmas = 3.0

// The number in a share's text, and what can be around it.
type ShareNumber = Decimal(2)
const share_marks = ascii_set("~% pm")

pub data Estimate { mean: F64, deviation: F64 }

pub fn variance(dimension: Dimension) -> F64 {
  (F64(dimension.tolerance.width()) / (2.0 * sigmas)).powi(2)
}

pub fn of(dimensions: [Dimension], links: [Link]) -> Estimate {
  // The mean is rounded only once, so a gap that doesn't vary compares rightly with its limits.
  var twice_mean: Mm = 0, total_variance = 0.0
  for link in links {
    dimension = dimensions[link.index]
    twice_middle = dimension.smallest() + dimension.largest()
    twice_mean += if link.adds { twice_middle } else { -twice_middle }
    total_variance += variance(dimension)
  }

  Estimate { mean: F64(twice_mean) / 2.0, deviation: total_variance.sqrt() }
}

// About 99.73% of assemblies are between `low` and `high`.
pub fn Estimate.low(self) -> F64 { @mean - sigmas * @deviation }
pub fn Estimate.high(self) -> F64 { @mean + sigmas * @deviation }

// The share of assemblies whose gap is more than `distance` above the mean.
fn Estimate.share_beyond(self, distance: F64) -> F64 {
  if @deviation == 0.0 {
    return if distance < 0.0 { 1.0 } else { 0.0 }
  }

  (distance / (@deviation * F64.sqrt(2.0))).erfc() / 2.0
}

// The share of assemblies that miss the need, from 0 to 1.
pub fn Estimate.share_missing(self, need: Need) -> F64 {
  tight = if need.at_least is some(least) { @share_beyond(@mean - F64(least)) } else { 0.0 }
  loose = if need.at_most is some(most) { @share_beyond(F64(most) - @mean) } else { 0.0 }
  tight + loose
}

// Every estimate that's shown begins with "~", and no exact number does.
pub fn Estimate.range_text(self, places: Size) -> Text {
  "~{@low().to_fixed(places)} to ~{@high().to_fixed(places)}"
}

pub fn share_text(share: F64) -> Text {
  if share >= 0.0001 {
    return "~{(share * 100.0).to_fixed(if share < 0.1 { 2 } else { 0 })}%"
  }

  "~{(share * 1_000_000.0).to_fixed(0)} ppm"
}

// A share as it's shown, in parts per million. It's read back from the text, so that the two can't
// round differently.
pub fn shown_ppm(share: F64) -> Int {
  text = share_text(share)
  number = ShareNumber.read(text.trim_chars(share_marks)) else panic("a share is shown as a number")
  if text.ends_with("%") { number.units * 100 } else { number.units / 100 }
}
