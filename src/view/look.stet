// The styles and wording that the pages share.
import extra/tui { Style }
import ../sheet { Need }
import ../units { length_text }
import ../worst_case { Limits, Verdict }

pub const plain = Style {}
pub const good = Style { color: :green }
pub const bad = Style { color: :red, bold: true }
pub const flagged = Style { color: :yellow, bold: true }

// Only estimates are drawn in this style.
pub const estimated = Style { color: :cyan, italic: true }

pub fn verdict_style(verdict: Verdict) -> Style {
  if verdict is :fits { good } else { bad }
}

pub fn limits_text(limits: Limits, places: Size) -> Text {
  "{length_text(limits.low, places)} to {length_text(limits.high, places)}"
}

pub fn need_text(need: Need, places: Size) -> Text {
  match (need.at_least, need.at_most) {
    (some(low), some(high)) => limits_text(Limits { low, high }, places)
    (some(low), none) => "{length_text(low, places)} or more"
    (none, some(high)) => "{length_text(high, places)} or less"
    (none, none) => panic("a need has a limit")
  }
}
