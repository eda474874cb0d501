// What a change would do, as it's shown before the change is accepted.
import extra/tui { Run }
import ../analysis { Analysis, Effect, Figures }
import ../estimate
import ../harm { Harm }
import ../prices
import ../sheet { Dimension, Gap, Need }
import ./look { Line, cell, line }

// What a row says about harm. It isn't known until the row is first drawn.
pub type Mark = unknown | harmless | by_verdict | by_estimate

pub fn mark_for(harms: [Harm]) -> Mark {
  if harms.is_empty() { return :harmless }
  if harms.any(each => each.basis is :verdict) { :by_verdict } else { :by_estimate }
}

pub fn mark_cell(mark: Mark) -> Run? {
  match mark {
    :unknown | :harmless => none
    :by_verdict => cell(" HARMFUL", look.bad)
    :by_estimate => cell(" ~HARMFUL (est.)", look.estimated)
  }
}

pub fn harm_lines(analysis: Analysis, harms: [Harm]) -> List<Line> {
  lines = harms.map(each => harm_line(analysis.sheet.gaps[each.effect.gap], each))
  if lines.is_empty() { lines } else { lines + [line("")] }
}

fn harm_line(gap: Gap, harm: Harm) -> Line {
  (before, after) = (harm.effect.before, harm.effect.after)
  match harm.basis {
    :verdict => {
      (was, turns_to) = (before.limits.verdict(gap.need), after.limits.verdict(gap.need))
      line(
        "Harms {gap.name} by the verdict: \"{was.label}\" turns to \"{turns_to.label}\"",
        look.bad,
      )
    }
    :estimate => {
      misses = "{misses_text(before, gap.need)} to {misses_text(after, gap.need)}"
      line("Harms {gap.name} by the estimate: misses rise from {misses}", look.estimated)
    }
  }
}

// A table of these effects, and then the names of the flagged gaps.
pub fn effect_lines(analysis: Analysis, title: Str, effects: [Effect], width: Size) -> List<Line> {
  var rows = List<Line>()
  for effect in effects {
    gap = analysis.sheet.gaps[effect.gap]
    before = figure_cells(effect.before, gap.need, analysis.places)
    if effect.after.limits == effect.before.limits {
      rows.push([cell(gap.name.spelling), cell("same")] + before)
    } else {
      rows.push([cell(gap.name.spelling), cell("now")] + before)
      rows.push([cell(""), cell("after")] + figure_cells(effect.after, gap.need, analysis.places))
    }
  }

  var lines = look.table_lines([title, "", "Worst case", "Verdict", "Est. misses"], rows, width)
  flagged = analysis.flagged().map(gap => analysis.sheet.gaps[gap].name.spelling)
  if not flagged.is_empty() {
    lines.push(line("Flagged, so the effect is unknown: {flagged.join(", ")}", look.flagged))
  }

  lines
}

fn figure_cells(figures: Figures, need: Need, places: Size) -> Line {
  verdict = figures.limits.verdict(need)
  [
    cell(look.limits_text(figures.limits, places)),
    cell(verdict.label, look.verdict_style(verdict)),
    cell(misses_text(figures, need), look.estimated),
  ]
}

fn misses_text(figures: Figures, need: Need) -> Text {
  estimate.share_text(figures.estimate.share_missing(need))
}

// Names the prices that are passed over on the dimensions at these indexes.
pub fn unused_lines(analysis: Analysis, indexes: [Size]) -> List<Line> {
  lines = prices.passed_over(analysis.sheet, indexes).map(index => {
    line(unused_text(analysis.sheet.dimensions[index], analysis.places))
  })

  reason = "Narrower, but not used because they don't lie inside the present tolerance:"
  if lines.is_empty() { lines } else { [line(reason, look.flagged)] + lines }
}

fn unused_text(dimension: Dimension, places: Size) -> Text {
  unused = dimension.offers
    .filter(offer => offer.tolerance.is_narrower_but_outside(dimension.tolerance))
    .map(offer => "{offer.tolerance.text(places)} for {offer.price}")
  "{look.dimension_text(dimension)} is {dimension.tolerance.text(places)}, with {unused.join(", ")}"
}
