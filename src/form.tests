import ./samples { dimension, gap, steam_valve, valve_with_leeway }

// Fills in a blank form from texts with a | between them.
fn entered(subject: Subject, texts: Str) -> Sheet {
  var form = Form.new(Sheet {}, subject)
  for at, text in texts.split('|').list() { form.entries[at].typed = text }
  form.applied_to(Sheet {})
}

test "a dimension, a gap and a budget are read" {
  expect entered(:dimension(none), "body|a|b|12.5|+0.1/0| +0.05/0 = 1.2, 0=9,").dimensions
    == [dimension("body a b 12.5 +0.1/0 +0.05/0=1.20 0=9")]
  expect entered(:gap(none), "a to b|a|b||-0.01").gaps == [gap("a", "b", none, -0.01)]
  expect entered(:budget, "4.5").budget == 4.50 and entered(:budget, " ").budget is none
}

fn wrong_field(subject: Subject, texts: Str) -> Field? {
  _ = entered(subject, texts) catch problem { return problem.field }
  none
}

test wrong_field {
  :dimension(none), ""                           => :part
  :dimension(none), "body|a|A|1|0"               => :to
  :dimension(none), "body|a|b|1,5|0"             => :size
  :dimension(none), "body|a|b|1"                 => :tolerance
  :dimension(none), "body|a|b|1|1|0.5=1,50"      => :prices
  :dimension(none), "body|a|b|1|1|0.5=-1"        => :prices
  :dimension(none), "body|a|b|1|1||1 to 1"       => none
  :dimension(none), "body|a|b|-1|1|| -2  to -1 " => none
  :dimension(none), "body|a|b|1|1||0 - 2"        => :leeway
  :dimension(none), "body|a|b|1|1||0 to"         => :leeway
  :dimension(none), "body|a|b|1|1||0 to 2 to 3"  => :leeway
  :dimension(none), "body|a|b|1|1||0 to 1000001" => :leeway
  :gap(none), "play|a|b"                         => :at_least
  :gap(none), "play|a|b|2|1"                     => :at_least
  :gap(none), "play|a|b|1|x"                     => :at_most
  :gap(none), "play|a|b|1|1"                     => none
  :budget, "-1"                                  => :budget
}

test "a form that's opened and entered changes nothing" {
  valve = each(steam_valve(), valve_with_leeway())
  subjects = List.filled_by(valve.dimensions.size, index => Subject.dimension(index))
    + List.filled_by(valve.gaps.size, index => Subject.gap(index))
    + [:budget]
  for subject in subjects { expect Form.new(valve, subject).applied_to(valve) == valve }
}
