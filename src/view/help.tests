import ./driver { escape, valve_after }

test "the help fits on a small terminal, and Esc closes it" {
  expect valve_after("?").contains("Each change is saved at once.")
  expect valve_after("?").contains("p plan for the whole assembly")
  expect valve_after("?").contains("│ escape close")
  expect valve_after("?{escape}") == valve_after("")
}

test "? closes the help too" { expect valve_after("??") == valve_after("") }
