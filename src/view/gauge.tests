import ../keyboard { down }
import ./driver { valve_after }

// The bar at the end of a row in the details of one of the valve's gaps.
fn bar_after(label: Str, gap: Size) -> Text {
  row = valve_after(down.repeat(gap)).cut_text("│{label}").1 else panic("the details are shown")
  row.lines()[0].replace("│", "").replace("┃", "").words().last() else panic("it has figures")
}

// A bar with each stretch of one character cut down to just one.
fn outline(drawn: Str) -> Text {
  var chars = drawn.char_list()
  chars.dedup()
  chars.map(c => "{c}").join("")
}

test "a need's bar is closed at each limit, and a worst case's is shaded where it sticks out" {
  (gap, need, worst_case) = each((0, "├─┤", "░█░"), (1, "├─", "░█"), (2, "├─┤", "█"))
  expect outline(bar_after("Needs", gap)) == need
  expect outline(bar_after("Worst case, exact", gap)) == worst_case
}
