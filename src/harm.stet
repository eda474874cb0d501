// Says which gaps a suggestion or a plan would leave worse off, though neither takes a worst case
// further outside its need. Narrowing a one-sided tolerance moves its middle.
import ./analysis { Analysis, Effect, Figures }
import ./estimate
import ./sheet { Need, Sheet }
import ./worst_case { always_fits, never_fits }

// What a warning rests on.
pub type Basis =
  // The gap's verdict turns to "never fits".
  | verdict
  // Only its estimated misses say so.
  | estimate

pub data Harm { basis: Basis, effect: Effect }

fn shown_misses(figures: Figures, need: Need) -> Int {
  estimate.shown_ppm(figures.estimate.share_missing(need))
}

// Returns none if the gap isn't harmed.
fn basis_of(before: Figures, after: Figures, need: Need) -> Basis? {
  verdict = after.limits.verdict(need)
  if verdict is :fits { return none }
  if verdict is :never_fits and before.limits.verdict(need) is not :never_fits { return :verdict }
  if shown_misses(after, need) > shown_misses(before, need) { :estimate } else { none }
}

// This goes by the exact worst case alone.
spec fn is_ruined(analysis: Analysis, changed: Sheet, gap: Int) -> Bool {
  analysis.findings.get(gap) is some(:one(links))
    and analysis.sheet.gaps.get(gap)?.need is some(need)
    and never_fits(changed.dimensions, links, need)
    and not never_fits(analysis.sheet.dimensions, links, need)
}

spec fn is_harmed(analysis: Analysis, changed: Sheet, gap: Int) -> Bool {
  some(:one(links)) = analysis.findings.get(gap) else return false
  need = analysis.sheet.gaps.get(gap)?.need else return false
  misses_rise = shown_misses(Figures.of(changed, links), need)
    > shown_misses(Figures.of(analysis.sheet, links), need)
  not always_fits(changed.dimensions, links, need)
    and (is_ruined(analysis, changed, gap) or misses_rise)
}

// The gaps that are harmed, in the sheet's order. `changed` differs only in its sizes and
// tolerances.
pub fn between(analysis: Analysis, changed: Sheet) -> List<Harm> {
  // Each gap is listed just when the rule says that it's harmed.
  claim every gap in 0..analysis.findings.size {
    (any harm in result { harm.effect.gap == gap }) == is_harmed(analysis, changed, gap)
  }

  // No gap goes from being able to work to never working without a warning, whatever is estimated.
  claim every gap in 0..analysis.findings.size {
    if is_ruined(analysis, changed, gap) {
      any harm in result { harm.effect.gap == gap }
    }
  }

  // An estimate is never passed off as a verdict, and the limits that are reported are exact.
  claim every harm in result {
    (harm.basis is :verdict) == is_ruined(analysis, changed, harm.effect.gap)
      and analysis.is_accurate(harm.effect, changed)
  }

  // No gap is counted twice.
  claim every k in 1..result.size { result[k - 1].effect.gap < result[k].effect.gap }

  analysis.every_effect(changed).filter_map(effect => {
    need = analysis.sheet.gaps[effect.gap].need
    basis_of(effect.before, effect.after, need).map(basis => Harm { basis, effect })
  })
}
