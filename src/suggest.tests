import random
import ./samples { dimension, dimensions, named }
import ./units { Length, Price }

// The gap is 0.3 ± 0.25.
const links = [
  Link { index: 0, adds: true },
  Link { index: 1, adds: false },
  Link { index: 2, adds: false },
]

fn valve(budget: Price?) -> Sheet {
  Sheet {
    dimensions: dimensions([
      "body a b 30 0.1 0.05=2 0.02=5",
      "seal a c 2 0.05 0=0.01",
      "stem c d 27.7 0.1 0.05=0.50 0.02=1.50",
    ]),
    bought_in: [named("seal")],
    budget,
  }
}

fn summary(budget: Price?, at_least: Length) -> List<Text> {
  advice = advise(valve(budget), links, Need { at_least, at_most: none })
  advice.suggestions.map(each => {
    changes = each.changes.map(change => "{change.index}:{change.tolerance.text()}").join(" ")
    "{each.kind.name} {changes} {each.cost}"
  })
}

test "the cheapest cure comes first, and then single changes by value for money" {
  expect summary(2.50, 0.15) == [
    "cure 0:±0.05 2:±0.05 2.50",
    "single 2:±0.05 0.50",
    "single 2:±0.02 1.50",
    "single 0:±0.05 2.00",
  ]
}

test "if the cure is too dear, it says what it costs, and what comes closest" {
  expect summary(2.49, 0.15)[0] == "closest 2:±0.02 1.50"
  expect advise(valve(0), links, Need { at_least: 0.15, at_most: none }).cure_cost == 2.50
}

test "a bought-in part isn't used, even if that's the only cure" {
  expect advise(valve(none), links, Need { at_least: 0.25, at_most: none }).cure_cost is none
  expect summary(none, 0.25)[0] == "closest 0:±0.02 2:±0.02 6.50"
}

test "nothing is suggested for a gap that fits, or one whose nominal size is wrong" {
  expect summary(none, each(0.05, 0.31, 5)).is_empty()
}

fn random_sheet(edit rng: random.Rng) -> Sheet {
  var sheet = Sheet { budget: if rng.below(4) == 0 { none } else { Price(rng.below(12)) } }
  for index, nominal in [10, 4, 6] {
    var line = "part{index} a b {nominal} +0.{rng.below(6) + 2}/-0.{rng.below(6) + 2}"
    for _ in 0..rng.below(4) {
      line.add(" +0.{rng.below(4)}/-0.{rng.below(4)}={rng.below(6)}")
    }

    sheet.dimensions.push(dimension(line))
    if rng.below(4) == 0 { sheet.bought_in.push(named("part{index}")) }
  }

  sheet
}

// Every sheet that could be had by finer machining of the workshop's own parts.
fn every_outcome(sheet: Sheet) -> List<Sheet> {
  var outcomes: List<Sheet> = [sheet]
  for index, drawn in sheet.dimensions {
    if sheet.bought_in.has(drawn.part) { continue }
    (lower, upper) = (drawn.tolerance.lower, drawn.tolerance.upper)
    for before in copy outcomes {
      for offer in drawn.offers {
        if offer.tolerance.lower < lower or offer.tolerance.upper > upper { continue }
        var after = copy before
        after.dimensions[index].tolerance = offer.tolerance
        outcomes.push(after)
      }
    }
  }

  outcomes
}

test "suggestions can be accepted and do as they say, and no cure is cheaper" {
  var rng = random.new(1), kinds = Set<Text>()
  for _ in 0..400 {
    sheet = random_sheet(edit rng)
    need = Need {
      at_least: Length(Mm.units(-100_000 * rng.below(15))),
      at_most: Length(Mm.units(100_000 * rng.below(15))),
    }

    if worst_case.limits(sheet.dimensions, links).verdict(need) is :fits { continue }

    advice = advise(sheet, links, need)
    for each in advice.suggestions {
      kinds.add(each.kind.name)
      after = tighten.apply(sheet, each.changes)
      expect after.spent() == sheet.spent() + each.cost
      expect worst_case.limits(after.dimensions, links).excess(need).total() == each.excess
    }

    cheapest = every_outcome(sheet)
      .filter(after => worst_case.limits(after.dimensions, links).verdict(need) is :fits)
      .map(after => after.spent())
      .min()
    expect advice.cure_cost == cheapest.map(cost => cost - sheet.spent())
    is_affordable = cheapest is some(cost) and cost <= (sheet.budget else 1000)
    expect is_affordable == (advice.suggestions.first()?.kind == :cure)
  }

  expect kinds.size == 3
}
