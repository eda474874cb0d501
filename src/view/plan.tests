import ../plan { Gain, Plan }

fn summary(proposal: Proposal) -> List<Text> {
  summary_lines(proposal, 9, :harmless).map(runs => runs.map(run => run.text).join(""))
}

test "the page says that a better plan may exist just if the search was cut short" {
  offered = each(none, some(Plan { sheet: Sheet {}, gain: Gain { fitting: 3, cost: 1 } }))
  is_exhaustive = each(false, true)
  lines = summary(Proposal { fitting_now: 2, plan: offered, beyond_budget: none, is_exhaustive })
  expect lines.has("The search was cut short, so a better plan may exist.") == not is_exhaustive
  expect lines.any(text => text.contains("No plan makes")) == (is_exhaustive and offered is none)
}
