// What a change would do, as it's shown before the change is accepted.
import extra/tui { Run }
import ../analysis { Analysis, Effect, Figures }
import ../harm { Harm }
import ../prices
import ../sheet { Dimension, Gap, Need, Sheet }
import ./look { Line, cell, line, misses_text }
import ./tables { Column, Row }

const change_columns = [
  Column { title: "Now" },
  Column { title: "After" },
  Column { title: "Cost", align: :right },
]

const effect_columns = [
  Column { title: "" },
  Column { title: "Worst case" },
  Column { title: "Verdict" },
  Column { title: "Est. misses" },
]

// What a suggestion's row, or the plan's first line, says about harm.
pub type Mark = harmless | by_verdict | by_estimate

pub fn mark_for(harms: [Harm]) -> Mark {
  if harms.is_empty() { return :harmless }
  if harms.any(each => each.basis is :verdict) { :by_verdict } else { :by_estimate }
}

pub fn mark_cell(mark: Mark) -> Run? {
  match mark {
    :harmless => none
    :by_verdict => cell(" HARMFUL", look.bad)
    :by_estimate => cell(" ~HARMFUL (est.)", look.estimated)
  }
}

pub fn harm_lines(analysis: Analysis, harms: [Harm]) -> List<Line> {
  lines = harms.map(each => harm_line(analysis.sheet.gaps[each.effect.gap], each))
  if lines.is_empty() { lines } else { lines + [line("")] }
}

fn harm_line(gap: Gap, harm: Harm) -> Line {
  (before, after) = (harm.effect.before, harm.effect.after)
  match harm.basis {
    :verdict => {
      (was, turns_to) = (before.limits.verdict(gap.need), after.limits.verdict(gap.need))
      line(
        "Harms {gap.name} by the verdict: \"{was.label}\" turns to \"{turns_to.label}\"",
        look.bad,
      )
    }
    :estimate => {
      misses = "{misses_text(before, gap.need)} to {misses_text(after, gap.need)}"
      line("Harms {gap.name} by the estimate: misses rise from {misses}", look.estimated)
    }
  }
}

// A table of the dimensions at these indexes, as `describe` gives them before and after.
pub fn change_lines(
  analysis: Analysis,
  changed: Sheet,
  indexes: [Size],
  width: Size,
  describe: fn(Dimension) -> Text,
) -> List<Line> {
  rows = indexes.map(index => {
    (before, after) = (analysis.sheet.dimensions[index], changed.dimensions[index])
    cost = after.price() - before.price()
    Row {
      name: cell(look.dimension_text(before)),
      figures: [cell(describe(before)), cell(describe(after)), cell("{cost}")],
    }
  })

  tables.lines("Dimension", change_columns, rows, width)
}

// A table of these effects, and then the names of the flagged gaps.
pub fn effect_lines(analysis: Analysis, title: Str, effects: [Effect], width: Size) -> List<Line> {
  var rows = List<Row>()
  for effect in effects {
    (gap, places) = (analysis.sheet.gaps[effect.gap], analysis.places)
    if effect.after.limits == effect.before.limits {
      rows.push(effect_row(gap.name.spelling, "same", effect.before, gap.need, places))
    } else {
      rows.push(effect_row(gap.name.spelling, "now", effect.before, gap.need, places))
      rows.push(effect_row("", "after", effect.after, gap.need, places))
    }
  }

  var lines = tables.lines(title, effect_columns, rows, width)
  flagged = analysis.flagged().map(gap => analysis.sheet.gaps[gap].name.spelling)
  if not flagged.is_empty() {
    lines.push(line("Flagged, so the effect is unknown: {flagged.join(", ")}", look.flagged))
  }

  lines
}

fn effect_row(name: Str, when: Str, figures: Figures, need: Need, places: Size) -> Row {
  Row {
    name: cell(name),
    figures: [
      cell(when),
      look.worst_case_cell(figures, places),
      look.verdict_cell(figures, need),
      look.misses_cell(figures, need),
    ],
  }
}

// Names the prices that are passed over on the dimensions at these indexes.
pub fn unused_lines(analysis: Analysis, indexes: [Size]) -> List<Line> {
  lines = prices.passed_over(analysis.sheet, indexes).map(index => {
    line(unused_text(analysis.sheet.dimensions[index], analysis.places))
  })

  reason = "Narrower, but not used because they don't lie inside the present tolerance:"
  if lines.is_empty() { lines } else { [line(reason, look.flagged)] + lines }
}

fn unused_text(dimension: Dimension, places: Size) -> Text {
  unused = dimension.offers
    .filter(offer => offer.tolerance.is_narrower_but_outside(dimension.tolerance))
    .map(offer => "{offer.tolerance.text(places)} for {offer.price}")
  "{look.dimension_text(dimension)} is {dimension.tolerance.text(places)}, with {unused.join(", ")}"
}
