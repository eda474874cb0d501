// What's around every page, and the keys that work on all of them.
import extra/term_ui as ui
import ./app { App, Page }
import ./sheet { Sheet }
import ./view/dimensions
import ./view/editor
import ./view/gaps
import ./view/help
import ./view/keys
import ./view/look
import ./view/plan
import ./view/question
import ./view/suggestions

// That's enough for the longest figures on 80 columns, and keeps a long name from filling the page.
const max_notice_rows = 2

// This runs again after every key, so the state may only change inside a handler.
pub fn show(edit app: App) {
  // Only y answers a question with a yes.
  claim before App.say_yes(_) { last ui.is_pressed(:char('y'), _, _) returned true }

  keys.intercept(edit app)
  header(edit app)
  ui.component(app.page.name, () => match app.page {
    :gaps if app.proposal is not none => plan.show(edit app)
    :gaps if app.advising is not none => ui.with_size((_, rows) => suggestions.show(edit app, rows))
    :gaps => ui.with_size((columns, rows) => gaps.show(edit app, columns, rows))
    :dimensions => dimensions.show(edit app)
  })

  if ui.is_pressed(:char('m'), help: "budget") { app.open_form(:budget) }
  if ui.is_pressed(:char('u'), help: "undo") { app.undo() }
  if ui.is_pressed(:char('?'), help: "help") { app.shows_help = true }
  if ui.is_pressed(:char('q'), help: "quit") { ui.quit() }

  if app.save_problem is some(problem) { ui.text("NOT SAVED: {problem}", style: look.bad) }
  if app.notice.is_empty() {
    ui.key_help()
  } else {
    ui.column(height: :at_most(max_notice_rows), () => ui.text(app.notice))
  }

  editor.show(edit app)
  help.show(edit app)
  question.show(edit app)
}

fn header(edit app: App) {
  ui.row(() => {
    var tab: Size = Int(app.page)
    ui.tabs("pages", ["1 Gaps", "2 Dimensions"], edit tab, takes_focus: false)
    app.page = Page.all[tab]
    ui.spacer()
    budget_label(app.sheet())
  })

  if ui.is_pressed(:char('1')) { app.page = :gaps }
  if ui.is_pressed(:char('2')) { app.page = :dimensions }
}

fn budget_label(sheet: Sheet) {
  spent = sheet.spent()
  limit = if sheet.budget is some(budget) { " of {budget}" } else { ", no budget" }
  style = if spent <= (sheet.budget else spent) { look.plain } else { look.bad }
  ui.label("Finer machining: {spent}{limit} ", style: style)
}
