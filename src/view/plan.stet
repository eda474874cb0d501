// The plan for the whole assembly, and what it would do to every gap.
import extra/term_ui as ui
import ../analysis { Analysis }
import ../app { App }
import ../harm
import ../plan { Proposal }
import ../sheet { Dimension, Sheet }
import ../units { length_text }
import ./keys
import ./look { Line, line }
import ./report { Mark }

pub fn show(edit app: App) {
  proposal = app.proposal else return
  keys.list_escape("back")

  look.details("Plan for the whole assembly", 0, app.revision, width => {
    lines(app.analysis.value, proposal.value, width)
  })

  if proposal.plan is not none and ui.is_pressed(:enter, help: "accept") { app.accept_plan() }
}

fn lines(analysis: Analysis, proposal: Proposal, width: Size) -> List<Line> {
  after = proposal.plan?.sheet else analysis.sheet
  (effects, harms) = (analysis.every_effect(after), harm.between(analysis, after))
  unused = report.unused_lines(analysis, analysis.dimensions_in_chains())
  summary_lines(proposal, effects.size, report.mark_for(harms))
    + [line("")]
    + report.harm_lines(analysis, harms)
    + change_lines(analysis, after, width)
    + report.effect_lines(analysis, "Gap", effects, width)
    + (if unused.is_empty() { unused } else { [line("")] + unused })
}

fn summary_lines(proposal: Proposal, unflagged: Size, mark: Mark) -> List<Line> {
  noun = if unflagged == 1 { "gap" } else { "gaps" }
  verb = if proposal.fitting_now == 1 { "fits" } else { "fit" }
  now = "{proposal.fitting_now} of {unflagged} {noun} {verb} now"
  var lines: List<Line> = match proposal.plan {
    some(plan) => [line("{now}, and {plan.gain.fitting} afterwards, for {plan.gain.cost}.")]
    none => [line("{now}."), line("There's nothing to offer. {why_none(proposal)}")]
  }

  if report.mark_cell(mark) is some(shown) { lines[0].push(shown) }
  if proposal.beyond_budget is some(gain) {
    lines.push(line("With no budget, {gain.fitting} would fit for {gain.cost}.", look.flagged))
  }

  if not proposal.is_exhaustive {
    lines.push(line("The search was cut short, so a better plan may exist.", look.flagged))
  }

  lines
}

fn why_none(proposal: Proposal) -> Text {
  limit = if proposal.beyond_budget is none { "" } else { " within the budget" }
  found = if proposal.is_exhaustive { "" } else { " was found that" }
  "No plan{found} makes more gaps fit{limit}."
}

fn change_lines(analysis: Analysis, changed: Sheet, width: Size) -> List<Line> {
  (before, after) = (analysis.sheet.dimensions, changed.dimensions)
  indexes = List.filled_by(before.size, at => Size(at)).filter(at => after[at] != before[at])
  if indexes.is_empty() { return [] }
  report.change_lines(analysis, changed, indexes, width, each => size_text(each, analysis.places))
    + [line("")]
}

fn size_text(dimension: Dimension, places: Size) -> Text {
  "{length_text(dimension.nominal, places)} {dimension.tolerance.text(places)}"
}
