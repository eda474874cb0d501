import ../keyboard { alt, backspace, left, to_start }
import ./driver { escape, valve_after }

test "Alt keys move and delete by words in a form" {
  (pressed, field) = each(
    (alt("b"), "one Xtwo"),
    (alt(left), "one Xtwo"),
    (to_start + alt("f"), "oneX two"),
    (to_start + "\x1b[1;3C", "oneX two"),  // That's how some terminals send Alt-→.
    (to_start + alt("d"), "X two"),
    (alt(backspace), "one X"),
  )
  expect valve_after("2aone two{pressed}X").contains("Part {field} new part")
}

test "Esc leaves the suggestions or the plan open while another page is in front" {
  key = each("s", "p")
  expect valve_after("{key}2{escape}1") == valve_after(key)
}
