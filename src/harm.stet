// Says which gaps a suggestion would leave worse off, though it only ever narrows their worst
// cases. Narrowing a one-sided tolerance moves its middle.
import ./analysis { Analysis, Effect, Figures }
import ./estimate
import ./sheet { Need, Sheet }

// What a warning rests on.
pub type Basis =
  // The gap's verdict turns to "never fits".
  | verdict
  // Only its estimated misses say so.
  | estimate

pub data Harm { basis: Basis, effect: Effect }

fn shown_misses(figures: Figures, need: Need) -> Int {
  estimate.shown_ppm(figures.estimate.share_missing(need))
}

// Returns none if the gap isn't harmed.
fn basis_of(before: Figures, after: Figures, need: Need) -> Basis? {
  verdict = after.limits.verdict(need)
  if verdict is :fits { return none }
  if verdict is :never_fits and before.limits.verdict(need) is not :never_fits { return :verdict }
  if shown_misses(after, need) > shown_misses(before, need) { :estimate } else { none }
}

// The gaps that are harmed, in the sheet's order. `changed` differs only in its tolerances.
pub fn between(analysis: Analysis, changed: Sheet) -> List<Harm> {
  var harms = List<Harm>()
  for gap, finding in analysis.findings {
    :one(links) = finding else continue
    (before, after) = (Figures.of(analysis.sheet, links), Figures.of(changed, links))
    if basis_of(before, after, analysis.sheet.gaps[gap].need) is some(basis) {
      harms.push(Harm { basis, effect: Effect { gap, before, after } })
    }
  }

  harms
}
