// The suggestions for one gap, and what the selected one would do to the others.
import extra/term_ui as ui
import ../analysis { Analysis }
import ../app { Advising, App }
import ../chain
import ../harm
import ../sheet { Sheet }
import ../suggest { Advice, Suggestion }
import ../tighten { Change }
import ../units { length_text }
import ./keys
import ./look { Line, line }
import ./report { Mark }

table Column | title: Str    | width: ui.Length | align: ui.Align {
  change     | "Change"      | :fill            | :left
  cost       | "Cost"        | :fit             | :right
  worst_case | " Worst case" | :fit             | :left
  mark       | ""            | :fit             | :left
}

// With fewer rows, a panel of unused prices would crowd out the details, so they end those instead.
const min_rows_for_panel = 20

pub fn show(edit app: App, screen_rows: Size) {
  advising = app.advising else return
  title = "Suggestions for {app.sheet().gaps[advising.gap].name}"
  remarks = remarks_on(advising.advice.value).join(" ")
  unused = unused_lines(app.analysis.value, advising.gap)
  keys.list_escape("back")
  if advising.advice.suggestions.is_empty() { return show_nothing(title, remarks, unused) }

  if not remarks.is_empty() { ui.text(remarks, style: look.flagged) }
  ui.panel(title, height: look.list_height(screen_rows - screen_rows / 6), () => {
    app.selected_suggestion = suggestion_table(app, advising)
  })

  changes = advising.advice.suggestions[app.selected_suggestion].changes
  has_panel = not unused.is_empty() and screen_rows >= min_rows_for_panel
  look.details("What it does", app.selected_suggestion, app.revision, width => {
    lines = detail_lines(app.analysis.value, changes, width)
    if has_panel { lines } else { lines + unused }
  })

  if has_panel { unused_panel(unused, :at_most(screen_rows / 4)) }
  if ui.is_pressed(:enter, help: "accept") { app.accept_suggestion() }
}

fn show_nothing(title: Str, remarks: Str, unused: [Line]) {
  message = "There's nothing to suggest. {remarks}"
  if unused.is_empty() { return look.empty_page(title, message) }
  ui.component("nothing to suggest", () => {
    ui.panel(title, padding: (2, 1), () => ui.text(message))
    unused_panel(unused, :fill)
  })
}

// Says why there's no cure, if there isn't one.
fn remarks_on(advice: Advice) -> List<Text> {
  var remarks = List<Text>()
  if not advice.is_exhaustive {
    remarks.push("There were too many combinations to try, so a better one may exist.")
  }

  if advice.suggestions.any(suggestion => suggestion.kind is :cure) { return remarks }
  remarks.push(match advice.cure_cost {
    some(cost) => "Making it fit costs {cost}, which is more than the budget has left."
    none => "No priced way to make it fit was found. Add prices, or change a nominal size."
  })

  remarks
}

// Returns the row that's selected.
fn suggestion_table(app: App, advising: Advising) -> Size {
  (analysis, suggestions) = (app.analysis.value, advising.advice.suggestions)
  columns = Column.all.map(each => {
    ui.TableColumn { title: each.title, width: each.width, align: each.align }
  })

  selected = app.selected_suggestion
  ui.table_list("changes", columns, suggestions.size, selected, height: :fit, (row, at) => {
    (suggestion, column) = (suggestions[row], Column.all[at])
    text = match column {
      :change => summary(analysis, suggestion)
      :cost => "{suggestion.cost}"
      :worst_case if suggestion.excess == 0 => " fits"
      :worst_case => " {length_text(suggestion.excess, analysis.places)} outside"
      :mark => return show_mark("{app.revision} {advising.gap} {row}", analysis, suggestion.changes)
    }

    ui.label(text, align: column.align)
  })
}

fn summary(analysis: Analysis, suggestion: Suggestion) -> Text {
  count = suggestion.changes.size.with_noun("change", "changes")
  match suggestion.kind {
    :cure => "Cheapest way to fit: {count}"
    :closest => "Closest that you can afford: {count}"
    :single => {
      change = suggestion.changes[0]
      dimension = analysis.sheet.dimensions[change.index]
      "{change.tolerance.text(analysis.places)} on {look.dimension_text(dimension)}"
    }
  }
}

// This has none until its row is first drawn.
data KeptMark { mark: Mark? = none }

fn read_kept(bytes: [u8]) -> KeptMark? { KeptMark { mark: Mark.from_name(try bytes.utf8()) } }
fn write_kept(kept: KeptMark, edit bytes: List<u8>) { bytes.extend(kept.mark?.name else "") }

// A mark takes a look at every gap, which is too slow to repeat for each row at each key on a large
// sheet. So it's kept for as long as `id` stands for the same changes to the same sheet.
fn show_mark(id: Str, analysis: Analysis, changes: [Change]) {
  ui.with_state("mark", id, KeptMark {}, read_kept, write_kept, (edit kept) => {
    mark = kept.mark else report.mark_for(harm.between(analysis, sheet_after(analysis, changes)))
    kept.mark = mark
    if report.mark_cell(mark) is some(shown) { ui.label(shown.text, style: shown.style) }
  })
}

fn sheet_after(analysis: Analysis, changes: [Change]) -> Sheet {
  tighten.apply(analysis.sheet, changes) catch _ { panic("a suggestion can be applied") }
}

// The gaps that are harmed, each change, and then every gap on the parts that change.
fn detail_lines(analysis: Analysis, changes: [Change], width: Size) -> List<Line> {
  changed = sheet_after(analysis, changes)
  effects = analysis.effects(changes) catch _ { panic("a suggestion can be applied") }
  (indexes, places) = (changes.map(change => change.index), analysis.places)
  report.harm_lines(analysis, harm.between(analysis, changed))
    + report.change_lines(analysis, changed, indexes, width, each => each.tolerance.text(places))
    + [line("")]
    + report.effect_lines(analysis, "Gaps on these parts", effects, width)
}

fn unused_panel(lines: [Line], height: ui.Length) {
  ui.panel("Prices that aren't used", height: height, () => {
    ui.scroll_list("unused", lines.size, height: :fit, at => ui.styled_text(lines[at]))
  })
}

fn unused_lines(analysis: Analysis, gap: Size) -> List<Line> {
  :one(links) = analysis.findings[gap] else panic("a flagged gap has no suggestions")
  report.unused_lines(analysis, chain.indexes_of(links))
}
