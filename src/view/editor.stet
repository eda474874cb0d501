// The dialog in which a form is filled in.
import extra/term_ui as ui
import ../app { App }
import ../form { Entry, Subject }
import ../name { Name }
import ../sheet { Sheet }
import ./look

table title(subject: Subject) -> Str {
  :dimension(none) => "New dimension"
  :dimension(_)    => "Edit dimension"
  :gap(none)       => "New gap"
  :gap(_)          => "Edit gap"
  :budget          => "Budget"
}

pub fn show(edit app: App) {
  subject = app.form?.subject else return
  ui.dialog("form", title(subject), width: :fixed(76), () => {
    if fields(edit app) {
      app.submit_form()
      if app.form?.problem is some(problem) { ui.focus(problem.field.name) }
    }

    ui.label("enter save   tab/↑↓ other field   ctrl-u clear   esc cancel", style: look.muted)
  })
}

// Returns true when Enter is pressed.
fn fields(edit app: App) -> Bool {
  edit form = app.form else return false
  var is_entered = false, hint = ""
  for edit entry in form.entries {
    has_focus = ui.has_focus(entry.field.name)
    if has_focus { hint = hint_for(app.analysis.sheet, entry) }
    ui.row(gap: 1, () => {
      style = if has_focus { ui.theme().focus } else { look.plain }
      ui.label(entry.field.label, style: style, width: :fixed(10))
      if ui.text_input(entry.field.name, edit entry.typed) { is_entered = true }
      ui.label(remark(app.analysis.sheet, entry), style: look.flagged)
    })
  }

  if ui.has_changed("typed", form.entries.map(entry => entry.typed).join("\n")) {
    form.problem = none
  }

  ui.separator()
  if form.problem is some(problem) {
    ui.text(problem.message, style: look.bad)
  } else {
    ui.label(hint)
  }

  is_entered
}

// The names that the dimensions already use for this kind of field, by their keys.
fn known_names(sheet: Sheet, entry: Entry) -> Map<Text, Text> {
  var names = Map<Text, Text>()
  for dimension in sheet.dimensions {
    if entry.field is :part { names[dimension.part.key] = dimension.part.spelling }
    if entry.field is :from | :to {
      names[dimension.from.key] = dimension.from.spelling
      names[dimension.to.key] = dimension.to.spelling
    }
  }

  names
}

// A misspelled name would break a chain, so one that's new is pointed out.
fn remark(sheet: Sheet, entry: Entry) -> Str {
  if entry.field is not :part | :from | :to { return "" }
  name = Name.of(entry.typed) else return ""
  if entry.field is :part and sheet.is_bought_in(name) { return "bought in" }
  if known_names(sheet, entry).has(name.key) { return "" }
  if entry.field is :part { "new part" } else { "new surface" }
}

fn hint_for(sheet: Sheet, entry: Entry) -> Text {
  name = Name.of(entry.typed) else return entry.field.hint
  similar = known_names(sheet, entry).filter_map((key, spelling) => {
    if key.contains(name.key) and key != name.key { some(spelling) } else { none }
  })

  if similar.is_empty() { entry.field.hint } else { "In use: {similar.join(", ")}" }
}
