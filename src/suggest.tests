import random
import ./samples { dimension, dimensions, named }
import ./units { Length, Price }

// The gap is 0.3 ± 0.25.
const links = [
  Link { index: 0, adds: true },
  Link { index: 1, adds: false },
  Link { index: 2, adds: false },
]

fn valve(budget: Price?) -> Sheet {
  Sheet {
    dimensions: dimensions([
      "body a b 30 0.1 0.05=2 0.02=5",
      "seal a c 2 0.05 0=0.01",
      "stem c d 27.7 0.1 0.05=0.50 0.02=1.50",
    ]),
    bought_in: [named("seal")],
    budget,
  }
}

fn summary(budget: Price?, at_least: Length) -> List<Text> {
  advice = advise(valve(budget), links, Need { at_least, at_most: none })
  advice.suggestions.map(each => {
    changes = each.changes.map(change => "{change.index}:{change.tolerance.text()}").join(" ")
    "{each.kind.name} {changes} {each.cost}"
  })
}

test "the cheapest cure comes first, and then single changes by value for money" {
  expect summary(2.50, 0.15) == [
    "cure 0:±0.05 2:±0.05 2.50",
    "single 2:±0.05 0.50",
    "single 2:±0.02 1.50",
    "single 0:±0.05 2.00",
  ]
}

test "if the cure is too dear, it says what it costs, and what comes closest" {
  expect summary(2.49, 0.15)[0] == "closest 2:±0.02 1.50"
  expect advise(valve(0), links, Need { at_least: 0.15, at_most: none }).cure_cost == 2.50
}

test "a bought-in part isn't used, even if that's the only cure" {
  expect advise(valve(none), links, Need { at_least: 0.25, at_most: none }).cure_cost is none
  expect summary(none, 0.25)[0] == "closest 0:±0.02 2:±0.02 6.50"
}

test "nothing is suggested for a gap that fits, or one whose nominal size is wrong" {
  expect summary(none, each(0.05, 0.31, 5)).is_empty()
}

test "a change that would move the middle out of the need doesn't hide those that come closest" {
  // At 1.00 or less, the lopsided tolerance beats ±0.05 in all but where it leaves the middle.
  lopsided = "-0.02/-0.04={each(3, 1, 0.5)}"
  sheet = Sheet {
    dimensions: dimensions([
      "body seat face 20 0.1 0.05=1 {lopsided}",
      "stem tip face 19 0.1 0.05=1",
    ]),
  }

  first = advise(sheet, links[..2], Need { at_least: 0.98, at_most: none }).suggestions[0]
  expect (first.kind, first.cost, first.excess) == (:closest, 2, 0.08)
  expect first.changes.map(change => change.tolerance.text()) == ["±0.05", "±0.05"]
}

fn random_sheet(edit rng: random.Rng) -> Sheet {
  var sheet = Sheet { budget: if rng.below(4) == 0 { none } else { Price(rng.below(12)) } }
  for index, nominal in [10, 4, 6] {
    var line = "part{index} a b {nominal} +0.{rng.below(6) + 2}/-0.{rng.below(6) + 2}"
    for _ in 0..rng.below(4) {
      line.add(" +0.{rng.below(4)}/-0.{rng.below(4)}={rng.below(6)}")
    }

    sheet.dimensions.push(dimension(line))
    if rng.below(4) == 0 { sheet.bought_in.push(named("part{index}")) }
  }

  sheet
}

// Every sheet that could be had by finer machining of the workshop's own parts.
fn every_tightening(sheet: Sheet) -> List<Sheet> {
  var sheets: List<Sheet> = [sheet]
  for index, drawn in sheet.dimensions {
    if sheet.bought_in.has(drawn.part) { continue }
    (lower, upper) = (drawn.tolerance.lower, drawn.tolerance.upper)
    for before in copy sheets {
      for offer in drawn.offers {
        if offer.tolerance.lower < lower or offer.tolerance.upper > upper { continue }
        var after = copy before
        after.dimensions[index].tolerance = offer.tolerance
        sheets.push(after)
      }
    }
  }

  sheets
}

fn most_to_spend(sheet: Sheet) -> Money { max(sheet.spent(), sheet.budget else 1000) }

test "suggestions can be accepted and do as they say, and no cure is cheaper" {
  var rng = random.new(1), kinds = Set<Text>()
  for _ in 0..400 {
    sheet = random_sheet(edit rng)
    need = Need {
      at_least: Length(Mm.units(-100_000 * rng.below(15))),
      at_most: Length(Mm.units(100_000 * rng.below(15))),
    }

    if worst_case.limits(sheet.dimensions, links).verdict(need) is :fits { continue }

    advice = advise(sheet, links, need)
    for each in advice.suggestions {
      kinds.add(each.kind.name)
      after = tighten.apply(sheet, each.changes)
      expect after.spent() == sheet.spent() + each.cost
      expect worst_case.limits(after.dimensions, links).excess(need).total() == each.excess
    }

    cheapest = every_tightening(sheet)
      .filter(after => worst_case.limits(after.dimensions, links).verdict(need) is :fits)
      .map(after => after.spent())
      .min()
    expect advice.cure_cost == cheapest.map(cost => cost - sheet.spent())
    is_affordable = cheapest is some(cost) and cost <= most_to_spend(sheet)
    expect is_affordable == (advice.suggestions.first()?.kind == :cure)
  }

  expect kinds.size == 3
}

// Sizes are in tenths, so that ties are common. An offer can lie anywhere in the tolerance, or be
// the present one, which makes others cost less than nothing.
fn lopsided_sheet(edit rng: random.Rng, count: Size) -> Sheet {
  deviations = ["-0.4", "-0.3", "-0.2", "-0.1", "0", "+0.1", "+0.2", "+0.3"]
  var sheet = Sheet { budget: if rng.below(3) == 0 { none } else { Price(rng.below(12)) } }
  for index in 0..count {
    var line = "part{index} a b 0 0.3"
    for _ in 0..rng.below(4) {
      ends = List.filled_by(2, _ => deviations[rng.below(deviations.size)])
      line.add(" {ends.join("/")}={rng.below(5)}")
    }

    if rng.below(5) == 0 { line.add(" 0.3={rng.below(5)}") }
    sheet.dimensions.push(dimension(line))
    if rng.below(8) == 0 { sheet.bought_in.push(named("part{index}")) }
  }

  sheet
}

fn random_need(edit rng: random.Rng) -> Need {
  low = Length(Mm.units(50_000 * (rng.below(17) - 10)))
  match rng.below(3) {
    0 => Need { at_least: low, at_most: none }
    1 => Need { at_least: none, at_most: -low }
    else => Need { at_least: low, at_most: Length(low + Mm.units(50_000 * rng.below(9))) }
  }
}

// What `after` leaves outside and what it costs, or none if the rules say not to suggest it.
fn rating(sheet: Sheet, after: Sheet, chain: [Link], need: Need) -> (Mm, Money)? {
  outside = [sheet, after].map(each => {
    found = worst_case.limits(each.dimensions, chain)
    max((need.at_least else found.low) - found.low, 0)
      + max(found.high - (need.at_most else found.high), 0)
  })

  found = worst_case.limits(after.dimensions, chain)
  middle = (found.low + found.high).div(2, :down)  // The sizes here halve exactly.
  if middle < (need.at_least else middle) or middle > (need.at_most else middle) { return none }
  if outside[1] >= outside[0] or after.spent() > most_to_spend(sheet) { return none }
  (outside[1], after.spent() - sheet.spent())
}

fn count_changed(sheet: Sheet, after: Sheet) -> Size {
  after.dimensions.count(each => not sheet.dimensions.has(each))
}

test "suggestions agree with trying every combination, for lopsided tolerances" (seed: u32) {
  var rng = random.new(seed)
  for _ in 0..30 {
    count = 1 + rng.below(5)
    (sheet, need) = (lopsided_sheet(edit rng, count), random_need(edit rng))
    chain = List.filled_by(count, index => Link { index, adds: rng.below(2) == 0 })
    (advice, sheets) = (advise(sheet, chain, need), every_tightening(sheet))
    expect advice.is_exhaustive

    // The first comes closest, and is the cheapest of those that do.
    best = sheets.filter_map(after => rating(sheet, after, chain, need)).min()
    expect advice.suggestions.first().map(first => (first.excess, first.cost)) == best
    if advice.suggestions.first() is some(first) {
      expect first.kind == if first.excess == 0 { :cure } else { :closest }
    }

    offered = advice.suggestions.map(each => tighten.apply(sheet, each.changes))
    for at, each in advice.suggestions {
      expect rating(sheet, offered[at], chain, need) == (each.excess, each.cost)
      expect offered.count(other => other == offered[at]) == 1
    }

    // Every single change that helps is there too, with the best value for money first.
    for after in sheets {
      if count_changed(sheet, after) == 1 and rating(sheet, after, chain, need) is not none {
        expect offered.has(after)
      }
    }

    excess = worst_case.limits(sheet.dimensions, chain).excess(need).total()
    for at in 2..advice.suggestions.size {
      (earlier, later) = (advice.suggestions[at - 1], advice.suggestions[at])
      expect earlier.kind is :single and later.kind is :single
      expect max(earlier.cost.units, 0) * (excess - later.excess).units
        <= max(later.cost.units, 0) * (excess - earlier.excess).units
    }
  }
}

test "a dozen dimensions with lopsided tolerances are searched in full" {
  var rng = random.new(1)
  chain = List.filled_by(12, index => Link { index, adds: true })
  for at_least in [0, 60_000, 120_000].map(nanometers => Length(Mm.units(nanometers))) {
    var sheet = Sheet { budget: 24 }
    for index in 0..chain.size {
      var line = "part{index} a b 0 0.1"
      for _ in 0..3 {
        (upper, lower) = (rng.below(100).zero_pad(3), rng.below(100).zero_pad(3))
        line.add(" +0.{upper}/-0.{lower}={Money.units(rng.below(500))}")
      }

      sheet.dimensions.push(dimension(line))
    }

    advice = advise(sheet, chain, Need { at_least, at_most: Length(at_least + 0.01) })
    expect advice.is_exhaustive and advice.suggestions[0].kind is :closest
  }
}

test "a small budget is well spent, even if the whole chain has too many combinations" {
  // The pins' tolerances and prices double, so no combination beats another.
  var sheet = Sheet { budget: 3 }
  for at in 0..20 {
    sheet.dimensions.push(dimension("pin a b 0 {1 << at} 0={1 << at}"))
  }

  chain = List.filled_by(20, index => Link { index, adds: true })
  first = advise(sheet, chain, Need { at_least: 0, at_most: none }).suggestions[0]
  expect (first.kind, first.cost) == (:closest, 3)
  expect first.changes.map(change => change.index) == [0, 1]
}

test "of two changes that cost nothing or save money, the one that does more comes first" {
  (slight, great) = each(("0.09=0", "0.02=0"), ("0.1=2 0.09=1.50", "0.1=2 0.02=1"))
  sheet = Sheet { dimensions: dimensions(["body a b 10 0.1 {slight}", "stem a c 9 0.1 {great}"]) }
  advice = advise(sheet, links[..2], Need { at_least: 0.99, at_most: none })
  expect advice.suggestions[1..].map(single => single.changes[0].index) == [1, 0]
}

test "no suggestion is listed above one that's as good in every way, and better in one" (
  seed: u32,
) {
  var rng = random.new(seed)
  for _ in 0..30 {
    chain = List.filled_by(4, index => Link { index, adds: rng.below(2) == 0 })
    (sheet, need) = (lopsided_sheet(edit rng, chain.size), random_need(edit rng))
    listed = advise(sheet, chain, need).suggestions
    for at, later in listed {
      for earlier in listed[..at] {
        is_tie = later.cost == earlier.cost and later.excess == earlier.excess
        expect is_tie or earlier.cost < later.cost or earlier.excess < later.excess
      }
    }
  }
}
