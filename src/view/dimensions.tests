import ../keyboard { clear, down }
import ../samples { only }
import ./driver { screen_after, valve_after }

test "a dimension shows its limits, its prices and the gaps that it's in" {
  screen = valve_after("2" + down.repeat(2))
  expect screen.contains("stem groove start groove end 2.20 +0.10/0 1 price")
  expect screen.contains("gasket body face bonnet face 1.50 ±0.05 bought in")
  expect screen.contains("Limits 5.92 to 6.08")
  expect screen.contains("Prices ±0.04 for 0.90, ±0.02 for 2.40")
  expect screen.contains("Subtracts from Seat lift, Knob clearance")
}

test "b marks all of a part as bought in" {
  screen = valve_after("2{down.repeat(2)}b")
  expect screen.contains("bonnet bonnet face bonnet top 12.00 ±0.10 bought in")
  expect screen.contains("Marked bonnet as bought in. Press u to undo.")
}

test "a price says if it's in use, or can't be reached by tightening" {
  expect valve_after("s\r2").contains("±0.05 for 1.20 (in use), ±0.02 for 3.80")
  expect valve_after("2e{down.repeat(4)}{clear}+0.1/0\r")
    .contains("±0.05 for 1.20 (outside these limits)")
}

// The prices in a dimension's details, without the border or the scrollbar.
fn listed_prices(screen: Str) -> List<Text> {
  details = screen.cut_text("│Prices").1 else panic("the details are shown")
  words = details.cut_text("│Adds to").0.replace("│", " ").replace("┃", " ").words().list()
  words.join(" ").split_text(", ").map(price => Text(price))
}

test "of several prices for the present tolerance, only the first of the lowest is in use" {
  screen = screen_after(only("stem a b 10 0.05 0.05=0.90 0.05=0.20 0.05=0.20"), "2")
  expect listed_prices(screen)
    == ["±0.05 for 0.90 (not used)", "±0.05 for 0.20 (in use)", "±0.05 for 0.20 (not used)"]
  expect screen.contains("Finer machining: 0.20,")
}

test "the prices that are marked as in use come to what's spent" (drawn: List<(u8, u8)>) {
  tolerances = ["0.05", "0.02", "+0.1/0"]
  offers = drawn.first_items(6).map(((which, price)) => "{tolerances[which % 3]}={price % 3}")
  screen = screen_after(only("stem a b 10 0.05 {offers.join(" ")}"), "2", (250, 24))
  prices = listed_prices(screen)
  in_use = prices.filter(price => price.ends_with("(in use)"))
  spent = in_use.first()?.words().get(2) else "0.00"
  expect in_use.size == min(prices.count(price => price.starts_with("±0.05")), 1)
  expect screen.contains("Finer machining: {spent},")

  // It's the first that's listed for that tolerance and amount, and the rest say that they aren't.
  counted = prices.find_where(price => price.starts_with("±0.05 for {spent}"))
  for at, price in prices {
    expect price.ends_with("(in use)") == (at == counted)
    expect price.ends_with("(not used)") == (price.starts_with("±0.05") and at != counted)
  }
}
