// The suggestions for one gap, and what the selected one would do to the others.
import extra/term_ui as ui
import ../analysis { Analysis }
import ../app { App }
import ../chain
import ../harm
import ../sheet { Sheet }
import ../suggest { Advice, Suggestion }
import ../tighten { Change }
import ../units { length_text }
import ./keys
import ./look { Line, line }
import ./report { Mark }

const columns = [
  ui.TableColumn { title: "Change" },
  ui.TableColumn { title: "Cost", width: :fit, align: :right },
  ui.TableColumn { title: " Worst case", width: :fit },
  ui.TableColumn { title: "", width: :fit },
]

const mark_column = 3

// With fewer rows, a panel of unused prices would crowd out the details, so they end those instead.
const min_rows_for_panel = 20

pub fn show(edit app: App, screen_rows: Size) {
  advising = app.advising else return
  (analysis, advice) = (app.analysis, advising.advice)
  title = "Suggestions for {app.sheet().gaps[advising.gap].name}"
  remarks = remarks_on(advice.value).join(" ")
  keys.list_escape("back")

  unused = unused_lines(analysis.value, advising.gap)
  count = advice.suggestions.size
  if count == 0 {
    message = "There's nothing to suggest. {remarks}"
    if unused.is_empty() { return look.empty_page(title, message) }
    return ui.component("nothing to suggest", () => {
      ui.panel(title, padding: (2, 1), () => ui.text(message))
      unused_panel(unused, :fill)
    })
  }

  if not remarks.is_empty() { ui.text(remarks, style: look.flagged) }
  ui.panel(title, height: look.list_height(screen_rows - screen_rows / 6), () => {
    selected = app.selected_suggestion
    app.selected_suggestion = ui.table_list(
      "changes",
      columns,
      count,
      selected,
      height: :fit,
      (row, column) => {
        suggestion = advice.suggestions[row]
        if column == mark_column {
          id = "{app.revision} {advising.gap} {row}"
          return show_mark(id, analysis.value, suggestion.changes)
        }

        text = list_text(analysis.value, suggestion, column)
        ui.label(text, align: columns[column].align)
      },
    )
  })

  changes = advice.suggestions[app.selected_suggestion].changes
  has_panel = not unused.is_empty() and screen_rows >= min_rows_for_panel
  look.details("What it does", app.selected_suggestion, app.revision, width => {
    changed = sheet_after(analysis.value, changes)
    report.harm_lines(analysis.value, harm.between(analysis.value, changed))
      + change_lines(analysis.value, changed, changes, width)
      + [line("")]
      + effect_lines(analysis.value, changes, width)
      + (if has_panel { List<Line>() } else { unused })
  })

  if has_panel { unused_panel(unused, :at_most(screen_rows / 4)) }
  if ui.is_pressed(:enter, help: "accept") { app.accept_suggestion() }
}

fn unused_panel(lines: [Line], height: ui.Length) {
  ui.panel("Prices that aren't used", height: height, () => {
    ui.scroll_list("unused", lines.size, height: :fit, at => ui.styled_text(lines[at]))
  })
}

fn unused_lines(analysis: Analysis, gap: Size) -> List<Line> {
  :one(links) = analysis.findings[gap] else panic("a flagged gap has no suggestions")
  report.unused_lines(analysis, chain.indexes_of(links))
}

// Says why there's no cure, if there isn't one.
fn remarks_on(advice: Advice) -> List<Text> {
  var remarks = List<Text>()
  if not advice.is_exhaustive {
    remarks.push("There were too many combinations to try, so a better one may exist.")
  }

  if advice.suggestions.any(suggestion => suggestion.kind is :cure) { return remarks }
  remarks.push(match advice.cure_cost {
    some(cost) => "Making it fit costs {cost}, which is more than the budget has left."
    none => "No priced way to make it fit was found. Add prices, or change a nominal size."
  })

  remarks
}

fn list_text(analysis: Analysis, suggestion: Suggestion, column: Size) -> Text {
  match column {
    0 => summary(analysis, suggestion)
    1 => "{suggestion.cost}"
    _ if suggestion.excess == 0 => " fits"
    else => " {length_text(suggestion.excess, analysis.places)} outside"
  }
}

fn summary(analysis: Analysis, suggestion: Suggestion) -> Text {
  count = suggestion.changes.size.with_noun("change", "changes")
  match suggestion.kind {
    :cure => "Cheapest way to fit: {count}"
    :closest => "Closest that you can afford: {count}"
    :single => {
      change = suggestion.changes[0]
      dimension = analysis.sheet.dimensions[change.index]
      "{change.tolerance.text(analysis.places)} on {look.dimension_text(dimension)}"
    }
  }
}

fn sheet_after(analysis: Analysis, changes: [Change]) -> Sheet {
  tighten.apply(analysis.sheet, changes) catch _ { panic("a suggestion can be applied") }
}

fn read_mark(bytes: [u8]) -> Mark? { Mark.from_name(try bytes.utf8()) }
fn write_mark(mark: Mark, edit bytes: List<u8>) { bytes.extend(mark.name) }

// A mark takes a look at every gap, which is too slow to repeat for each row at each key on a large
// sheet. So it's kept for as long as `id` stands for the same changes to the same sheet.
fn show_mark(id: Str, analysis: Analysis, changes: [Change]) {
  ui.with_state("mark", id, Mark.unknown, read_mark, write_mark, (edit mark) => {
    if mark is :unknown {
      mark = report.mark_for(harm.between(analysis, sheet_after(analysis, changes)))
    }

    if report.mark_cell(mark) is some(shown) { ui.label(shown.text, style: shown.style) }
  })
}

fn change_lines(analysis: Analysis, changed: Sheet, changes: [Change], width: Size) -> List<Line> {
  (indexes, places) = (changes.map(change => change.index), analysis.places)
  report.change_lines(analysis, changed, indexes, width, each => each.tolerance.text(places))
}

fn effect_lines(analysis: Analysis, changes: [Change], width: Size) -> List<Line> {
  effects = analysis.effects(changes) catch _ { panic("a suggestion can be applied") }
  report.effect_lines(analysis, "Gaps on these parts", effects, width)
}
