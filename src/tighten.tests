import ./samples { dimensions, named, tolerance }

fn priced() -> Sheet {
  Sheet {
    dimensions: dimensions([
      "body a b 10 0.1 0.05=2 0.05=1.50 0.02=4 0.2=0",
      "seal a c 2 0.1 0.05=0.10",
      "stem c d 7 0.1 0.05=1",
    ]),
    bought_in: [named("Seal")],
    budget: 4,
  }
}

fn change(index: Size, text: Str) -> Change { Change { index, tolerance: tolerance(text) } }

test "a change costs its lowest price, and a second one replaces that" {
  once = apply(priced(), [change(0, "0.05")])
  expect priced().spent() == 0 and once.spent() == 1.50
  expect once.dimensions[0].tolerance == tolerance("0.05")
  expect apply(once, [change(0, "0.02")]).spent() == 4
}

test "a bought-in part is refused, even if it has prices" {
  expect apply(priced(), [change(0, "0.05"), change(1, "0.05")]) fails Refusal.not_allowed
}

test "a tolerance that's coarser or has no price is refused" {
  refused = each(change(0, "0.2"), change(0, "0.03"), change(3, "0.05"))
  expect apply(priced(), [refused]) fails Refusal.not_allowed
}

test "what's already spent counts against the budget" {
  once = apply(priced(), [change(2, "0.05")])
  expect apply(once, [change(0, "0.02")]) fails Refusal.over_budget
  expect apply(Sheet { ..once, budget: none }, [change(0, "0.02")]).spent() == 5
}
