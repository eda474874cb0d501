import ./samples { dimension, dimensions, gap, named, tolerance }

// The gap from a to c is 11.8 to 12.2, and sticks out at both ends.
fn stack() -> Analysis {
  Analysis.new(Sheet {
    dimensions: dimensions([
      "stem a b 10 0.1 0.02=1 0=3, 9.5 to 10.5",
      "cap b c 2 0.1, 1 to 3",
      "seal c d 1 0.1 0=1, 0 to 2",
      "nut d e 1 0.1",
    ]),
    gaps: [gap("a", "c", 11.9, 12.1), gap("a", "nowhere", 0, none)],
    bought_in: [named("Seal")],
    budget: 2,
  })
}

fn move(index: Size, nominal: Length) -> Move { Move { index, nominal } }
fn change(index: Size, text: Str) -> Change { Change { index, tolerance: tolerance(text) } }

test "a tolerance and its price go with the new size" {
  after = apply(stack(), [change(0, "0.02")], [move(0, 10.5), move(1, 1.5)])
  expect after.dimensions[0] == dimension("stem a b 10.5 0.02 0.02=1 0=3, 9.5 to 10.5")
  expect after.dimensions[1].nominal == 1.5 and after.spent() == 1
}

test "a size that's fixed or bought in isn't moved, and none leaves its leeway" {
  refused = each(move(0, 10.500001), move(0, 9.499999), move(2, 1.5), move(3, 1.5))
  expect apply(stack(), [], [refused]) fails Refusal.not_movable
}

test "neither end of a gap may go further out, even if the other comes in by more" {
  expect apply(stack(), [change(0, "0.02")], [move(1, each(1.92, 2.08))]) succeeds
  expect apply(
    stack(),
    [change(0, "0.02")],
    [move(1, each(1.919999, 2.080001))],
  ) fails Refusal.gap_gets_worse
}

test "tolerances follow the rules for a suggestion" {
  expect apply(stack(), [change(0, "0")], []) fails tighten.Refusal.over_budget
  expect apply(stack(), [change(2, "0")], []) fails tighten.Refusal.not_allowed
}
