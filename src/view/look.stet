// The styles, wording and panels that the pages share.
import extra/term_ui as ui
import extra/tui { Run, Style }
import ../analysis { Figures }
import ../estimate
import ../sheet { Dimension, Need }
import ../units { length_text }
import ../worst_case { Limits }

pub const plain = Style {}
pub const muted = Style { dim: true }
pub const good = Style { color: :green }
pub const bad = Style { color: :red, bold: true }
pub const flagged = Style { color: :yellow, bold: true }

// Only estimates are drawn in this style.
pub const estimated = Style { color: :cyan, italic: true }

pub fn limits_text(limits: Limits, places: Size) -> Text {
  "{length_text(limits.low, places)} to {length_text(limits.high, places)}"
}

pub fn need_text(need: Need, places: Size) -> Text {
  match (need.at_least, need.at_most) {
    (some(low), some(high)) => limits_text(Limits { low, high }, places)
    (some(low), none) => "{length_text(low, places)} or more"
    (none, some(high)) => "{length_text(high, places)} or less"
    (none, none) => panic("a need has a limit")
  }
}

pub fn misses_text(figures: Figures, need: Need) -> Text {
  estimate.share_text(figures.estimate.share_missing(need))
}

pub fn dimension_text(dimension: Dimension) -> Text {
  "{dimension.part}: {dimension.from} → {dimension.to}"
}

// One line of a details panel. It wraps if it's too long, so that no digit is cut off.
pub type Line = List<Run>

pub fn line(take text: Text, style: Style = plain) -> Line { [Run { text, style }] }

// One cell of a table.
pub fn cell(take text: Text, style: Style = plain) -> Run { Run { text, style } }

// These are a gap's three figures, in whichever table they're shown.
pub fn worst_case_cell(figures: Figures, places: Size) -> Run {
  cell(limits_text(figures.limits, places))
}

pub fn verdict_cell(figures: Figures, need: Need) -> Run {
  verdict = figures.limits.verdict(need)
  cell(verdict.label, if verdict is :fits { good } else { bad })
}

pub fn misses_cell(figures: Figures, need: Need) -> Run {
  cell(misses_text(figures, need), estimated)
}

// A panel that scrolls once Tab has given it the focus. It starts at the top for another title,
// row or revision, since a row's number alone may come to stand for something else.
pub fn details(title: Str, row: Size, revision: Size, lines_for_width: fn(Size) -> List<Line>) {
  ui.component(
    "{title} {row} {revision}",
    () => ui.panel(title, () => ui.with_size((columns, _) => {
      // The list keeps one column for its scrollbar, even while that isn't shown.
      lines = lines_for_width(max(columns - 1, 0))
      ui.scroll_list("details", lines.size, at => ui.styled_text(lines[at]))
    })),
  )
}

// The height of a panel with a table, which leaves room for the details below it.
pub fn list_height(screen_rows: Size) -> ui.Length { :at_most(max(screen_rows * 2 / 5, 4)) }

pub fn empty_page(title: Str, message: Str) {
  ui.panel(title, height: :fill, padding: (2, 1), () => ui.text(message))
}

pub fn is_edit_pressed() -> Bool {
  ui.is_pressed(:char('e'), help: "edit") or ui.is_pressed(:enter)
}
