// The state of the interface, and what the user can do to it. There are no ports here.
import ./analysis { Analysis }
import ./sheet { Sheet }

pub type Page = gaps | dimensions

// The state is copied for each key, so whatever is large is frozen.
pub data App {
  analysis: Frozen<Analysis>,
  page: Page = :gaps,
  selected_gap: Size = 0,
  selected_dimension: Size = 0,
}

pub fn App.new(take sheet: Sheet) -> App { App { analysis: Frozen.of(Analysis.new(sheet)) } }

pub fn App.sheet(self) -> read Sheet { @analysis.sheet }
