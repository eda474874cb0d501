// A sheet together with its gaps' chains, and what a suggestion or a plan would do to those gaps.
import ./chain { Finding, Link }
import ./estimate { Estimate }
import ./sheet { Sheet }
import ./tighten { Change }
import ./worst_case { Limits }

// The sheet can't be changed here, so the findings can't go stale.
pub type Analysis {
  pub readonly sheet: Sheet,
  pub readonly findings: List<Finding>,
  pub readonly places: Size,
}
  claim @findings.size == @sheet.gaps.size
  claim every i in 0..@findings.size {
    chain.is_right(@sheet.dimensions, @sheet.gaps[i], @findings[i])
  }

pub fn Analysis.new(take sheet: Sheet) -> Analysis {
  claim result.sheet == old sheet

  (findings, places) = (chain.find_all(sheet.dimensions, sheet.gaps), sheet.places())
  Analysis { sheet, findings, places }
}

pub data Figures { limits: Limits, estimate: Estimate }

pub fn Figures.of(sheet: Sheet, links: [Link]) -> Figures {
  claim worst_case.are_exact(result.limits, sheet.dimensions, links)

  Figures {
    limits: worst_case.limits(sheet.dimensions, links),
    estimate: estimate.of(sheet.dimensions, links),
  }
}

// Returns none for a gap that's flagged.
pub fn Analysis.figures(self, gap: Size) -> Figures? {
  require gap < @findings.size

  claim (result is not none) == (@findings[gap] is :one(_))
  claim if result is some(figures) and @findings[gap] is :one(links) {
    worst_case.are_exact(figures.limits, @sheet.dimensions, links)
  }

  // Parts that are each acceptable can't make a gap that's outside its worst case.
  claim if result is some(figures) {
    worst_case.are_safe(figures.limits, @sheet.dimensions, @sheet.gaps[gap])
  }

  // Acceptable parts never jam in a gap that "fits", and never work in one that "never fits".
  claim if result is some(figures)
      and figures.limits.verdict(@sheet.gaps[gap].need) returns verdict {
    worst_case.can_be_trusted(verdict, @sheet.dimensions, @sheet.gaps[gap])
  }

  :one(links) = @findings[gap] else return none
  figures = Figures.of(@sheet, links)
  proof worst_case.exact_limits_are_safe(figures.limits, @sheet.dimensions, links, @sheet.gaps[gap])
  figures
}

// The indexes of the gaps that have no chain, or competing ones.
pub fn Analysis.flagged(self) -> List<Size> {
  // A suggestion's report leaves these gaps out, so its warning about them must miss none.
  claim every gap in 0..@findings.size { result.has(gap) == (@findings[gap] is not :one(_)) }

  var flagged = List<Size>()
  for gap, finding in @findings {
    if finding is not :one(_) { flagged.push(gap) }
  }

  flagged
}

// The indexes of the dimensions that are in an unflagged gap's chain, in the sheet's order.
pub fn Analysis.dimensions_in_chains(self) -> List<Size> {
  var is_crossed = List.filled(@sheet.dimensions.size, false)
  for finding in @findings {
    :one(links) = finding else continue
    for link in links { is_crossed[link.index] = true }
  }

  List.filled_by(is_crossed.size, index => Size(index)).filter(index => is_crossed[index])
}

pub data Effect { gap: Size, before: Figures, after: Figures }

spec fn shares_a_part(sheet: Sheet, finding: Finding, changes: [Change]) -> Bool {
  finding is :one(links) and any link in links {
    any change in changes {
      sheet.dimensions.get(link.index)?.part.key == sheet.dimensions.get(change.index)?.part.key
    }
  }
}

pub spec fn Analysis.is_accurate(self, effect: Effect, changed: Sheet) -> Bool {
  @findings.get(effect.gap) is some(:one(links))
    and worst_case.are_exact(effect.before.limits, @sheet.dimensions, links)
    and worst_case.are_exact(effect.after.limits, changed.dimensions, links)
}

// Reports on every gap whose chain crosses a part that's changed, even by another dimension.
pub fn Analysis.effects(self, changes: [Change]) -> List<Effect> {
  claim succeeds == tighten.can_apply(@sheet, changes)
  claim if succeeds {
    every gap in 0..@findings.size {
      if shares_a_part(@sheet, @findings[gap], changes) {
        any effect in result { effect.gap == gap }
      }
    }
  }

  claim if succeeds and tighten.apply(@sheet, changes) returns changed {
    every effect in result { @is_accurate(effect, changed) }
  }

  changed = tighten.apply(@sheet, changes)
  parts = Set.of(changes.map(change => @sheet.dimensions[change.index].part.key))
  @effects_where(changed, link => parts.has(@sheet.dimensions[link.index].part.key))
}

// Reports on every unflagged gap. `changed` differs only in its sizes and tolerances.
pub fn Analysis.every_effect(self, changed: Sheet) -> List<Effect> {
  claim every gap in 0..@findings.size {
    (any effect in result { effect.gap == gap }) == (@findings[gap] is :one(_))
  }

  claim every effect in result { @is_accurate(effect, changed) }

  // Harm goes by the estimates too, and counts each gap once.
  claim every effect in result {
    @findings[effect.gap] is :one(links)
      and identical(effect.before, Figures.of(@sheet, links))
      and identical(effect.after, Figures.of(changed, links))
  }

  claim every k in 0..result.size {
    every j in 0..k { result[j].gap < result[k].gap }
  }

  @effects_where(changed, _ => true)
}

// Reports on each unflagged gap that has such a link in its chain, in the sheet's order.
fn Analysis.effects_where(self, changed: Sheet, matters: fn(Link) -> Bool) -> List<Effect> {
  var effects = List<Effect>()
  for gap, finding in @findings {
    :one(links) = finding else continue
    if links.any(link => matters(link)) {
      before = Figures.of(@sheet, links)
      effects.push(Effect { gap, before, after: Figures.of(changed, links) })
    }
  }

  effects
}
