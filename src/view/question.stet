// The dialog that asks before a change that could do harm.
import extra/term_ui as ui
import ../app { App, Warning }
import ../harm { Harm }
import ./look

table title(warning: Warning, shows_plan: Bool) -> Str {
  :harms(_)        | false => "Accept a harmful suggestion?"
  :harms(_)        | true  => "Accept a harmful plan?"
  :made_here(_, _) | _     => "Move a bought-in dimension?"
}

pub fn show(edit app: App) {
  question = app.question else return
  shows_plan = app.proposal is not none
  ui.dialog("question", title(question.warning, shows_plan), width: :fixed(60), () => {
    match question.warning {
      :harms(harms) => harm_counts(harms)
      :made_here(from, to) => {
        ui.text(
          "This dimension would move from {from}, which is bought in, to {to}, which is made here."
        )
        ui.text("Suggestions could then alter it.", style: look.flagged)
      }
    }

    // Enter isn't a key here, so that a double press can't say yes.
    ui.separator()
    ui.label("y yes   n/esc go back", style: look.muted)
    if ui.is_pressed(:char('y')) { app.say_yes() }
    if ui.is_pressed(:char('n')) { app.say_no() }
  })
}

fn harm_counts(harms: [Harm]) {
  ui.text("{harms.size.with_noun("gap is", "gaps are")} harmed:")
  by_verdict = harms.count(each => each.basis is :verdict)
  by_estimate = harms.count(each => each.basis is :estimate)
  if by_verdict > 0 {
    ui.text("{by_verdict} by the verdict, which turns to \"never fits\"", style: look.bad)
  }

  if by_estimate > 0 {
    ui.text("~{by_estimate} by the estimate, which shows more misses", style: look.estimated)
  }
}
