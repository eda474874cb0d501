import ./samples { dimensions, gap, gap_named, lopsided_stem, one_sided_groove, stem_and_cap }
import ./tighten { Change }

// What buying the first dimension's first price does.
fn harms_on(sheet: Sheet) -> List<Text> {
  change = Change { index: 0, tolerance: sheet.dimensions[0].offers[0].tolerance }
  between(Analysis.new(sheet), tighten.apply(sheet, [change]))
    .map(harm => { "{sheet.gaps[harm.effect.gap].name} by {harm.basis.name}" })
}

test "a gap is harmed by the verdict or by the estimate, even the one being cured" {
  expect harms_on(lopsided_stem()) == ["Lift by estimate", "Reach by verdict"]
  expect harms_on(one_sided_groove(["Room"])) == ["Room by estimate"]
}

test "a gap that fits afterwards isn't harmed, though its misses rise" {
  expect harms_on(stem_and_cap()).is_empty()
}

test "a gap that never fitted isn't harmed, and nor is one that's flagged" {
  gaps: List<sheet.Gap> = [gap_named("Hopeless", 10.11, none), gap("a", "nowhere", 9.95, none)]
  expect harms_on(Sheet { ..lopsided_stem(), gaps }).is_empty()
}

test "a verdict that turns is harm, even if the misses are shown as ~100% already" {
  sheet = Sheet { ..lopsided_stem(), gaps: [gap_named("Barely", 10.1, none)] }
  expect harms_on(sheet) == ["Barely by verdict"]
}

test "misses that rise are harm only if the rise shows" {
  // They start at 50%, and go to 50.48% or 50.60%.
  (upper, count) = each(("0.0992", 0), ("0.099", 1))
  sheet = Sheet {
    dimensions: dimensions(["stem a b 10 0.1 +{upper}/-0.1=1"]),
    gaps: [gap_named("Lift", 10, none)],
  }

  expect harms_on(sheet).size == count
}

test "the same misses in another unit aren't higher" {
  limits = worst_case.Limits { low: -1, high: 9 }
  need = Need { at_least: 0, at_most: none }
  [before, after] = [3.7195, 3.7].map(mean => {
    Figures { limits, estimate: estimate.Estimate { mean, deviation: 1.0 } }
  }) else panic("there are two")

  expect estimate.share_text(before.estimate.share_missing(need)) == "~100 ppm"
  expect estimate.share_text(after.estimate.share_missing(need)) == "~0.01%"
  expect basis_of(before, after, need) is none
}
