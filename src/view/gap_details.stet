// Explains one gap: its figures and the chain behind them, or why it's flagged.
import extra/tui { Run }
import ../analysis { Analysis, Figures }
import ../chain { Link }
import ../estimate
import ../name { Name }
import ../sheet { Need }
import ../units { length_text }
import ./gauge
import ./look { Line, cell, line }
import ./tables { Column, Row }

const min_gauge_width = 12

const chain_columns = [
  Column { title: "Size", align: :right },
  Column { title: "Tol." },
  Column { title: "Share", align: :right },
  Column { title: "Est.", align: :right },
  Column { title: "" },
]

pub fn lines(analysis: Analysis, index: Size, width: Size) -> List<Line> {
  gap = analysis.sheet.gaps[index]
  match analysis.findings[index] {
    :one(links) =>
      figure_lines(analysis, links, gap.need, width) + chain_lines(analysis, links, width)
    :missing => [
      line("No chain of dimensions joins these surfaces.", look.flagged),
      line("Add the missing dimension, or give surfaces that touch the same name."),
      line(""),
      connections(analysis, gap.from),
      connections(analysis, gap.to),
    ]
    :competing(links, rival) => [
      line("Two chains compete, so the gap's limits aren't defined.", look.flagged),
      line("Remove one of these dimensions, so that only one chain is left."),
      line(""),
      line("Where they differ, one goes by", look.muted),
    ]
      + rival_lines(analysis, links, rival)
      + [line("and the other by", look.muted)]
      + rival_lines(analysis, rival, links)
  }
}

fn figure_lines(analysis: Analysis, links: [Link], need: Need, width: Size) -> List<Line> {
  (figures, places) = (Figures.of(analysis.sheet, links), analysis.places)
  labels = [
    "Needs               {look.need_text(need, places)}",
    "Worst case, exact   {look.limits_text(figures.limits, places)}",
    "Estimate, 99.7%     {figures.estimate.range_text(places)}",
  ]
  label_width = labels.map(label => label.size).max() else panic("there are three")
  var lines: List<Line> = [
    line(labels[0].pad_end(label_width)),
    line(labels[1].pad_end(label_width)),
    line(labels[2].pad_end(label_width), look.estimated),
  ]

  room = width - label_width
  if room >= min_gauge_width {
    bars = gauge.bars(figures, need, room)
    for at, bar in [bars.need, bars.worst_case, bars.estimate] { lines[at] += bar }
  }

  if figures.limits.shift_to_fit(need) is some(shift) and shift != 0 {
    amount = length_text(shift.abs(), places)
    change = if shift > 0 { "Adding {amount} to" } else { "Taking {amount} off" }
    lines.push(line("{change} the nominal gap would make it fit with these tolerances."))
  }

  lines + [line("")]
}

fn chain_lines(analysis: Analysis, links: [Link], width: Size) -> List<Line> {
  (sheet, places) = (analysis.sheet, analysis.places)
  spread = links.sum(link => sheet.dimensions[link.index].tolerance.width())
  variance = links.sum(link => estimate.variance(sheet.dimensions[link.index]))
  rows = links.map(link => {
    dimension = sheet.dimensions[link.index]
    figures: List<Run> = [
      cell(length_text(dimension.nominal, places)),
      cell(dimension.tolerance.text(places)),
      cell(percent(F64(dimension.tolerance.width()), F64(spread))),
      cell("~" + percent(estimate.variance(dimension), variance), look.estimated),
      cell(if sheet.is_bought_in(dimension.part) { "bought in" } else { "" }),
    ]
    Row { name: cell(link_text(analysis, link)), figures }
  })

  tables.lines("Chain", chain_columns, rows, width)
}

fn link_text(analysis: Analysis, link: Link) -> Text {
  "{if link.adds { "+" } else { "-" }} {look.dimension_text(analysis.sheet.dimensions[link.index])}"
}

fn percent(part: F64, whole: F64) -> Text {
  if whole == 0.0 { "0%" } else { "{(100.0 * part / whole).to_fixed(0)}%" }
}

fn rival_lines(analysis: Analysis, links: [Link], other: [Link]) -> List<Line> {
  shared = Set.of(other.map(link => link.index))
  links.filter(link => not shared.has(link.index)).map(link => line(link_text(analysis, link)))
}

fn connections(analysis: Analysis, surface: Name) -> Line {
  others = chain.connected_to(analysis.sheet.dimensions, surface)
  if others.is_empty() { return line("Nothing is connected to {surface}.") }
  line("Connected to {surface}: {others.map(other => other.spelling).join(", ")}.")
}
