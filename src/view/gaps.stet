// The page of gaps: a table of them all, and the details of the one that's selected.
import extra/term_ui as ui
import extra/tui { Style }
import ../analysis { Analysis }
import ../app { App }
import ../estimate
import ./gap_details
import ./look

const columns = [
  ui.TableColumn { title: "Gap" },
  ui.TableColumn { title: "Needs", width: :fit },
  ui.TableColumn { title: "Worst case", width: :fit },
  ui.TableColumn { title: "Verdict", width: :fit },
  ui.TableColumn { title: "Est. misses", width: :fit },
]

const welcome = """
  There are no gaps yet. A gap is the room that the assembly needs between two surfaces.

  Press 2 to enter the parts' dimensions, or a to add a gap.
  """

pub fn show(edit app: App, screen_rows: Size) {
  if ui.is_pressed(:char('a'), help: "add") { app.open_form(:gap(none)) }
  count = app.sheet().gaps.size
  if count == 0 { return look.empty_page("Gaps", welcome) }

  ui.panel("Gaps, in mm", height: look.list_height(count, screen_rows), () => {
    app.selected_gap = ui.table_list("gaps", columns, count, app.selected_gap, (row, column) => {
      (text, style) = cell(app.analysis.value, row, column)
      ui.label(text + " ", style: style)
    })
  })

  gap = app.sheet().gaps.get(app.selected_gap) else return
  look.details("{gap.name}: {gap.from} → {gap.to}", app.selected_gap, app.revision, width => {
    gap_details.lines(app.analysis.value, app.selected_gap, width)
  })

  if look.is_edit_pressed() { app.open_form(:gap(app.selected_gap)) }
  if ui.is_pressed(:char('d'), help: "delete") { app.delete_gap() }
  if ui.is_pressed(:char('s'), help: "suggest") { app.open_suggestions() }
}

fn cell(analysis: Analysis, row: Size, column: Size) -> (Text, Style) {
  gap = analysis.sheet.gaps[row]
  if column == 0 { return (gap.name.spelling, look.plain) }
  if column == 1 {
    return (look.need_text(gap.need, analysis.places), look.plain)
  }

  figures = analysis.figures(row) else {
    flag = if analysis.findings[row] is :missing { "NO CHAIN" } else { "CHAINS COMPETE" }
    return (if column == 3 { flag } else { "" }, look.flagged)
  }

  verdict = figures.limits.verdict(gap.need)
  match column {
    2 => (look.limits_text(figures.limits, analysis.places), look.plain)
    3 => (verdict.label, look.verdict_style(verdict))
    else => (estimate.share_text(figures.estimate.share_missing(gap.need)), look.estimated)
  }
}
