// The dialog that explains the keys and the figures.
import extra/term_ui as ui
import ../app { App }
import ./keys

const help = """
  1 2 ← →   the pages of gaps and dimensions    ↑ ↓   select a row
  a e d     add, edit or delete a row           tab   scroll the details
  s         suggest changes for this gap        m     set the budget
  p         plan for the whole assembly         u     undo
  b         mark a part as bought in, or not    c     center a tolerance

  Surfaces lie along one axis, and each dimension or gap goes from left to
  right. Where two parts touch, give both surfaces the same name.

  The worst case is exact: parts that are within their tolerances can't
  make a gap outside it. The verdict goes by that alone.

  Estimates begin with ~. They take each size as normal and independent,
  with its limits at three standard deviations, before any inspection.

  In a chain, Share is a dimension's part of the worst-case spread, and
  Est. is its part of the estimated variance.

  A plan makes the most gaps fit, and may move sizes within their leeway.

  Each change is saved at once.
  """

pub fn show(edit app: App) {
  if not app.shows_help { return }
  ui.dialog("help", "Will the Parts Fit", width: :fixed(78), () => {
    ui.text(help)
    keys.list_escape("close")
    if ui.is_pressed(:char('?')) { app.shows_help = false }
    ui.key_help()
  })
}
