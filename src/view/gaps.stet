// The page of gaps: a table of them all, and the details of the one that's selected.
import unicode
import extra/term_ui as ui
import extra/tui { Run }
import ../analysis { Analysis }
import ../app { App }
import ./gap_details
import ./look { cell }
import ./tables

table Column | title: Str {
  gap        | "Gap"
  needs      | "Needs"
  worst_case | "Worst case"
  verdict    | "Verdict"
  misses     | "Est. misses"
}

// A name that's longer than this may have to wrap.
const min_name_width = 16

const welcome = """
  There are no gaps yet. A gap is the room that the assembly needs between two surfaces.

  Press 2 to enter the parts' dimensions, or a to add a gap.
  """

pub fn show(edit app: App, screen_columns: Size, screen_rows: Size) {
  if ui.is_pressed(:char('a'), help: "add") { app.open_form(:gap(none)) }
  if app.sheet().gaps.is_empty() {
    look.empty_page("Gaps", welcome)
  } else {
    show_gaps(edit app, screen_columns, screen_rows)
  }

  if ui.is_pressed(:char('p'), help: "plan") { app.open_plan() }
}

fn show_gaps(edit app: App, screen_columns: Size, screen_rows: Size) {
  ui.panel("Gaps, in mm", height: look.list_height(screen_rows), () => {
    app.selected_gap = gap_table(app.analysis.value, app.selected_gap, screen_columns - 2)
  })

  gap = app.sheet().gaps[app.selected_gap]
  look.details("{gap.name}: {gap.from} → {gap.to}", app.selected_gap, app.revision, width => {
    gap_details.lines(app.analysis.value, app.selected_gap, width)
  })

  if look.is_edit_pressed() { app.open_form(:gap(app.selected_gap)) }
  if ui.is_pressed(:char('d'), help: "delete") { app.delete_gap() }
  if ui.is_pressed(:char('s'), help: "suggest") { app.open_suggestions() }
}

// Returns the row that's selected.
fn gap_table(analysis: Analysis, selected: Size, width: Int) -> Size {
  // Long figures mustn't crowd out the names, so the columns that matter least give way.
  widths = Column.all.map(column => width_of(analysis, column))
  var shown = copy Column.all[..], name_width = width - widths[1..].sum(each => each + 1)
  for column in [Column.needs, Column.misses] {
    if name_width >= min(widths[0], min_name_width) { break }
    shown.retain(each => each != column)
    name_width += widths[Int(column)] + 1
  }

  columns = shown.map(column => ui.TableColumn {
    title: column.title,
    width: :fixed(if column is :gap { max(name_width, 0) } else { widths[Int(column)] }),
  })

  ui.table_list("gaps", columns, analysis.findings.size, selected, height: :fit, (row, at) => {
    Run { text, style, .. } = gap_cell(analysis, row, shown[at])
    wraps = shown[at] is :gap and name_width >= tables.min_wrap_width
    if wraps { ui.text(text, style: style) } else { ui.label(text, style: style) }
  })
}

// This includes a space after the widest cell.
fn width_of(analysis: Analysis, column: Column) -> Size {
  var width = column.title.size
  for row in 0..analysis.findings.size {
    width = max(width, unicode.display_width(gap_cell(analysis, row, column).text))
  }

  width + 1
}

fn gap_cell(analysis: Analysis, row: Size, column: Column) -> Run {
  gap = analysis.sheet.gaps[row]
  if column is :gap { return cell(gap.name.spelling) }
  if column is :needs { return cell(look.need_text(gap.need, analysis.places)) }

  figures = analysis.figures(row) else {
    flag = if analysis.findings[row] is :missing { "NO CHAIN" } else { "CHAINS COMPETE" }
    return cell(if column is :verdict { flag } else { "" }, look.flagged)
  }

  match column {
    :worst_case => look.worst_case_cell(figures, analysis.places)
    :verdict => look.verdict_cell(figures, gap.need)
    else => look.misses_cell(figures, gap.need)
  }
}
