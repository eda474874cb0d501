import ../app { App }
import ../keyboard { page_down }
import ../samples { dimension, gap }
import ../sheet { Sheet }
import ./driver { escape, type_into }

// Each gap's details, and each suggestion's, are too long for the screen.
fn long_stack() -> Sheet {
  Sheet {
    dimensions: List.filled_by(20, at => dimension("pin {at} {at + 1} 10 0.1 0.05=1")),
    gaps: List.filled_by(8, at => gap("{at}", "20", units.Length(199 - 10 * at), none)),
  }
}

test "scrolling one gap's details doesn't hide the top of a suggestion's, or the next gap's" {
  (key, top) = each(("s", "pin: 0 → 1 ±0.10 ±0.05"), ("d", "Worst case, exact 188.10 to 191.90"))
  var app = App.new(long_stack())
  expect type_into(edit app, "\t{page_down}{key}").contains(top)
}

fn details_on(screen: Str) -> Text { screen.split_text("╭").last() else panic("there's a panel") }

test "whenever the details show something new, they start from the top" {
  (page, key) = (each("", "s", "2"), each("s", "d", "u", "b", "1", "2", "\r", escape))
  var before = App.new(long_stack())
  _ = type_into(edit before, "m99\r{page}")

  var after = copy before
  screen = type_into(edit after, "\t{page_down}{key}")
  is_new = (after.revision, after.page, after.advising is none)
    != (before.revision, before.page, before.advising is none)
  if is_new {
    expect details_on(screen) == details_on(type_into(edit after, ""))
  }
}
