// The state of the interface, and what the user can do to it. There are no ports here.
import ./analysis { Analysis }
import ./center
import ./form { Form, Subject }
import ./harm { Harm }
import ./name { Name }
import ./plan { Proposal }
import ./sheet { Sheet, total_cents }
import ./suggest { Advice }
import ./tighten
import ./worst_case

pub type Page = gaps | dimensions

// What a change did, and the sheet as it was before.
data Past { description: Text, sheet: Frozen<Sheet> }

pub data Advising { gap: Size, advice: Frozen<Advice> }

spec fn Advising.is_up_to_date(self, analysis: Analysis) -> Bool {
  analysis.findings.get(@gap) is some(:one(links))
    and analysis.sheet.gaps.get(@gap) is some(gap)
    and every each in @advice.suggestions { each.is_as_shown(analysis.sheet, links, gap.need) }
}

pub type Warning =
  // A suggestion or a plan harms these gaps.
  | harms(List<Harm>)
  // A bought-in part's dimension would move to a part that's made here.
  | made_here(from: Name, to: Name)

// A change that waits for a yes: why it does, and the sheet as it would be.
pub data Question { warning: Warning, sheet: Sheet, description: Text }

// The state is copied for each key, so whatever is large is frozen.
pub type App {
  pub readonly analysis: Frozen<Analysis>,
  // This rises whenever the sheet changes.
  pub readonly revision: Size = 0,
  history: Frozen<List<Past>> = Frozen.of(List<Past>()),
  // This is dropped whenever the sheet changes, since it would be out of date.
  pub readonly advising: Advising? = none,
  // So are these.
  pub readonly proposal: Frozen<Proposal>? = none,
  pub readonly question: Frozen<Question>? = none,
  pub page: Page = :gaps,
  pub selected_gap: Size = 0,
  pub selected_dimension: Size = 0,
  pub selected_suggestion: Size = 0,
  pub form: Form? = none,
  pub shows_help: Bool = false,
  // An Esc has arrived, and may yet turn out to be part of an Alt key.
  pub has_pending_escape: Bool = false,
  // This is shown until the next key.
  pub notice: Text = "",
  // This is shown until a save succeeds.
  pub save_problem: Text? = none,
}
  // The suggestions on the screen are right for the sheet as it is now.
  claim if @advising is some(open) { open.is_up_to_date(@analysis.value) }

  // So is the plan, and it keeps the rules.
  claim if @proposal is some(open) { open.is_as_shown(@analysis.value) }

  // No change can slip past the saving, which goes by the revision.
  claim every method {
    @revision > old @revision
      or (@revision == old @revision and @analysis.sheet == old @analysis.sheet)
  }

  // A question is never left over from another sheet.
  claim every method { @analysis.sheet == old @analysis.sheet or @question is none }

pub fn App.new(take sheet: Sheet) -> App { App { analysis: Frozen.of(Analysis.new(sheet)) } }

pub fn App.sheet(self) -> read Sheet { @analysis.sheet }

fn App.show_sheet(edit self, take sheet: Sheet) {
  @selected_gap = min(@selected_gap, max(sheet.gaps.size - 1, 0))
  @selected_dimension = min(@selected_dimension, max(sheet.dimensions.size - 1, 0))
  @analysis = Frozen.of(Analysis.new(sheet))
  @advising = none
  @proposal = none
  @question = none
  @revision += 1
}

// The earlier sheets, oldest first.
spec fn App.undo_list(self) -> [Sheet] { @history.map(past => past.sheet.value) }

// Every change goes through here, so that it can be undone.
fn App.change_to(edit self, take sheet: Sheet, description: Str) {
  claim @sheet() == old sheet
  claim if @sheet() != old @sheet() { @undo_list() == old @undo_list() + [old @sheet()] }

  if sheet == @sheet() { return }

  past = Past { description, sheet: Frozen.of(@sheet()) }
  @history.edit_value(history => history.push(past))
  @show_sheet(sheet)
  @notice = "{description}. Press u to undo."
}

pub fn App.undo(edit self) {
  claim if (old @undo_list()).is_empty() {
    @sheet() == old @sheet()
  } else {
    @undo_list() + [@sheet()] == old @undo_list()
  }

  past = @history.edit_value(history => history.pop()) else {
    @notice = "There's nothing to undo."
    return
  }

  @show_sheet(past.sheet.value)
  @notice = "Undone: {past.description}."
}

pub fn App.delete_gap(edit self) {
  var sheet = copy @sheet()
  gap = sheet.gaps.remove(@selected_gap)
  @change_to(sheet, "Deleted {gap.name}")
}

pub fn App.delete_dimension(edit self) {
  var sheet = copy @sheet()
  dimension = sheet.dimensions.remove(@selected_dimension)
  @change_to(sheet, "Deleted a dimension of {dimension.part}")
}

pub fn App.toggle_bought_in(edit self) {
  // It's the selected dimension's part whose mark changes, and no other's.
  claim every other: Name {
    (@sheet().is_bought_in(other) != (old @sheet()).is_bought_in(other))
      == (other.key == (old @sheet()).dimensions[old @selected_dimension].part.key)
  }

  var sheet = copy @sheet()
  part = @sheet().dimensions[@selected_dimension].part
  sheet.toggle_bought_in(part)
  source = if sheet.is_bought_in(part) { "bought in" } else { "made here" }
  @change_to(sheet, "Marked {part} as {source}")
}

pub fn App.center_dimension(edit self) {
  spec at = old @selected_dimension
  spec was = (old @sheet()).dimensions[at]

  // The selected dimension is centered if it can be, and stays selected. Nothing else changes.
  claim if center.can_center(was) { center.is_centered(@sheet().dimensions[at]) }
  claim center.loses_nothing(was, @sheet().dimensions[at]) and @selected_dimension == at
  claim @sheet() == Sheet { ..old @sheet(), dimensions: @sheet().dimensions }
  claim @sheet().dimensions == (old @sheet()).dimensions.with_item_at(at, @sheet().dimensions[at])

  // It's one step for undo, or none if there was nothing to do.
  claim if center.is_centered(was) or not center.can_center(was) {
    @sheet() == old @sheet() and @undo_list() == old @undo_list()
  } else {
    @undo_list() == old @undo_list() + [old @sheet()]
  }

  before = @sheet().dimensions[@selected_dimension]
  after = center.centered(before) catch refusal {
    @notice = "It can't be centered: {refusal.reason}."
    return
  }

  if after == before {
    @notice = "It's centered already."
    return
  }

  var sheet = copy @sheet()
  sheet.dimensions[@selected_dimension] = after
  description = center.description_of(before, after, sheet.places())
  @change_to(sheet, description)
}

pub fn App.open_form(edit self, subject: Subject) { @form = Form.new(@sheet(), subject) }

// The form stays open if something in it is wrong, or while there's a question about it.
pub fn App.submit_form(edit self) {
  require @question is none

  // Entering a form never takes a dimension from bought in to made here.
  claim every at, dimension in (old @sheet()).dimensions {
    if (old @sheet()).is_bought_in(dimension.part) {
      @sheet().is_bought_in(@sheet().dimensions[at].part)
    }
  }

  // It asks only about a move to an existing part that's made here, and then keeps all as it was.
  claim if @question is some(question) {
    @sheet() == old @sheet()
      and @form == old @form
      and @form?.subject is some(:dimension(some(at)))
      and @sheet().is_bought_in(@sheet().dimensions[at].part)
      and @sheet().has_part(question.sheet.dimensions[at].part)
      and not @sheet().is_bought_in(question.sheet.dimensions[at].part)
  }

  edit open = @form else return
  sheet = open.applied_to(@analysis.sheet) catch problem {
    open.problem = problem
    return
  }

  subject = open.subject
  description = form.description_of(subject)
  if warning_about(subject, @sheet(), sheet) is some(warning) {
    @question = Frozen.of(Question { warning, sheet, description })
    return
  }

  @form = none
  if subject is :budget {
    @change_budget(sheet, description)
  } else {
    @change_to(sheet, description)
    @select_added_row(subject)
  }
}

// A form is only asked about if it takes a dimension from bought in to made here.
fn warning_about(subject: Subject, before: Sheet, after: Sheet) -> Warning? {
  :dimension(some(index)) = subject else return none
  (from, to) = (before.dimensions[index].part, after.dimensions[index].part)
  if before.is_bought_in(from) and not after.is_bought_in(to) { :made_here(from, to) } else { none }
}

// A new budget leaves the suggestions or the plan open, worked out again to show what it buys.
fn App.change_budget(edit self, take sheet: Sheet, description: Str) {
  (had_suggestions, had_plan) = (@advising is not none, @proposal is not none)
  @change_to(sheet, description)
  if had_suggestions { @open_suggestions() }
  if had_plan { @open_plan() }
}

fn App.select_added_row(edit self, subject: Subject) {
  if subject is :dimension(none) { @selected_dimension = @sheet().dimensions.size - 1 }
  if subject is :gap(none) { @selected_gap = @sheet().gaps.size - 1 }
}

pub fn App.open_suggestions(edit self) {
  // A gap that has its chain and doesn't fit gets all of the advice for it.
  claim if @analysis.findings[@selected_gap] is :one(links) {
    need = @sheet().gaps[@selected_gap].need
    suggest.excess_after([], @sheet(), links, need) == 0
      or (@advising is some(open)
        and open.gap == @selected_gap
        and open.advice.value == suggest.advise(@sheet(), links, need))
  }

  gap = @sheet().gaps[@selected_gap]
  :one(links) = @analysis.findings[@selected_gap] else {
    @notice = "{gap.name} is flagged. It needs exactly one chain first."
    return
  }

  if worst_case.limits(@sheet().dimensions, links).verdict(gap.need) is :fits {
    @notice = "{gap.name} already fits in the worst case."
    return
  }

  advice = suggest.advise(@sheet(), links, gap.need)
  @advising = Advising { gap: @selected_gap, advice: Frozen.of(advice) }
  @selected_suggestion = 0
}

// Whether the sheet was changed at once only if that harmed no gap. Otherwise it's as it was
// before, and there's a question that has every harm.
spec fn App.warns_of_every_harm(self, before: Analysis) -> Bool {
  harms = harm.between(before, @question?.sheet else @sheet())
  if @question is some(question) {
    @sheet() == before.sheet
      and not harms.is_empty()
      and question.warning is :harms(listed)
      and identical(listed, harms)
  } else {
    harms.is_empty()
  }
}

// A suggestion that harms a gap is only asked about.
pub fn App.accept_suggestion(edit self) {
  require @question is none

  claim if old @advising is not none { @warns_of_every_harm((old @analysis).value) }

  // The sheet gets the selected changes and no others, for the cost and with the result shown. If
  // there's a question, that's the sheet that a yes gives.
  claim if old @advising is some(open) {
    (before, after) = (old @sheet(), @question?.sheet else @sheet())
    chosen = open.advice.suggestions[old @selected_suggestion]
    after == Sheet { ..before, dimensions: after.dimensions }
      and after.dimensions == tighten.tightened(before.dimensions, chosen.changes)
      and total_cents(after.dimensions) == total_cents(before.dimensions) + chosen.cost.units
      and (old @analysis).findings[open.gap] is :one(links)
      and chosen.excess.units == worst_case.outside(
        worst_case.lowest(after.dimensions, links),
        worst_case.highest(after.dimensions, links),
        after.gaps[open.gap].need,
      )
  }

  open = @advising else return
  suggestion = open.advice.suggestions[@selected_suggestion]
  sheet = tighten.apply(@sheet(), suggestion.changes) catch _ {
    // A suggestion that's on offer is never refused.
    prove false
    panic("a suggestion can be applied")
  }

  count = suggestion.changes.size.with_noun("tolerance", "tolerances")
  @change_or_ask(sheet, "Tightened {count} for {suggestion.cost}")
}

pub fn App.open_plan(edit self) { @proposal = Frozen.of(plan.propose(@analysis.value)) }

// A plan that harms a gap is only asked about.
pub fn App.accept_plan(edit self) {
  require @question is none

  claim if (old @proposal)?.plan is not none { @warns_of_every_harm((old @analysis).value) }

  // The sheet, or the one that a yes gives, is the one that was shown. It's one step for undo.
  claim (@question?.sheet else @sheet()) == ((old @proposal)?.plan?.sheet else old @sheet())
  claim if @sheet() != old @sheet() { @undo_list() == old @undo_list() + [old @sheet()] }

  offered = @proposal?.plan else return
  @change_or_ask(offered.sheet, "Accepted the plan for {offered.gain.cost}")
}

fn App.change_or_ask(edit self, take sheet: Sheet, description: Str) {
  harms = harm.between(@analysis.value, sheet)
  if harms.is_empty() {
    @change_to(sheet, description)
  } else {
    @question = Frozen.of(Question { warning: :harms(harms), sheet, description })
  }
}

pub fn App.say_yes(edit self) {
  // It makes just the change that was asked about, as one step for undo.
  claim @sheet() == ((old @question)?.sheet else old @sheet()) and @question is none
  claim if @sheet() != old @sheet() { @undo_list() == old @undo_list() + [old @sheet()] }

  question = @question.take() else return
  @form = none
  @change_to(question.sheet, question.description)
}

pub fn App.say_no(edit self) {
  claim @sheet() == old @sheet() and @form == old @form and @question is none

  @question = none
}

// Closes whatever is in front, as Esc does.
pub fn App.go_back(edit self) {
  claim @sheet() == old @sheet() and @question is none
  claim if old @question is not none { @form == old @form }

  @notice.clear()
  if @question is not none {
    @say_no()
  } else if @shows_help {
    @shows_help = false
  } else if @form is not none {
    @form = none
  } else if @page is :gaps {
    if @proposal is not none { @proposal = none } else { @advising = none }
  }
}
