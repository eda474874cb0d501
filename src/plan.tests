import random
import ./chain { Link }
import ./samples {
  dimension, dimensions, gap, gap_named, named, steam_valve, stem_under_cap, valve_with_leeway,
}
import ./sheet { Dimension, Need }
import ./units { Length, Mm, Price, length_text }

// The dimensions that the plan changes, and then what it gains.
fn planned(sheet: Sheet) -> List<Text> {
  plan = propose(Analysis.new(sheet)).plan else return []
  var lines = List<Text>()
  for at, after in plan.sheet.dimensions {
    if after != sheet.dimensions[at] {
      lines.push("{at}: {length_text(after.nominal)} {after.tolerance.text()}")
    }
  }

  lines + ["{plan.gain.fitting} fit for {plan.gain.cost}"]
}

test "one plan cures the valve for less than one gap at a time may" {
  expect planned(steam_valve())
    == ["0: 32 ±0.05", "2: 6 ±0.04", "3: 12 ±0.05", "4: 23 ±0.05", "3 fit for 3.40"]
}

test "a size is redrawn where that saves money, and by no more than it has to be" {
  expect planned(valve_with_leeway())
    == ["0: 32 ±0.05", "2: 6 ±0.04", "4: 23 ±0.05", "5: 18.34 ±0.1", "3 fit for 2.70"]
  expect planned(Sheet { ..valve_with_leeway(), budget: 0 }) == ["5: 18.38 ±0.1", "2 fit for 0.00"]
}

test "one size makes up for another, unless it's bought in or the leeway is too small" {
  expect planned(stem_under_cap("9.5 to 10.5"))
    == ["0: 10.2 ±0.05", "1: 4.8 ±0.05", "2 fit for 0.00"]
  expect planned(Sheet { ..stem_under_cap("9.5 to 10.5"), bought_in: [named("cap")] }).is_empty()
  expect planned(stem_under_cap("9.5 to 10.19")).is_empty()
}

test "no gap is taken further out, even to cure two others" {
  var sheet = Sheet {
    dimensions: dimensions(["stem a b 10 0.1, 9 to 11"]),
    gaps: [
      gap_named("Lift", 10, none),
      gap_named("Reach", 10, none),
      gap_named("Room", none, 10.05),
    ],
  }

  expect planned(sheet).is_empty()
  sheet.dimensions[0] = dimension("stem a b 10 0.1 0.02=1, 9 to 11")
  expect planned(sheet) == ["0: 10.02 ±0.02", "3 fit for 1.00"]
}

test "a saving in one chain pays for a cure in another, but isn't a plan by itself" {
  var sheet = Sheet {
    dimensions: dimensions([
      "stem a b 10 0.1 0=2",
      "cap c d 5 0.1 0.1=3 0.05=1",
      "pin e f 1 0.1 0=1",
    ]),
    gaps: [
      gap("a", "b", 10, none),
      gap("c", "d", 0, none),
      gap("a", "b", 10, 10),
      gap("e", "f", 1, none),
    ],
    budget: 0,
  }

  expect planned(sheet) == ["0: 10 ±0", "1: 5 ±0.05", "3 fit for 0.00"]
  sheet.gaps = [sheet.gaps[1]]
  expect planned(sheet).is_empty()
}

test "a sheet with no gaps, or only flagged ones, has no plan" {
  expect planned(each(Sheet {}, Sheet { ..steam_valve(), gaps: steam_valve().gaps[3..] }))
    .is_empty()
}

test "the largest and finest lengths are planned exactly" {
  sheet = Sheet {
    dimensions: dimensions(["rod a b -1000000 0.000001, -1000000 to 1000000"]),
    gaps: [gap("a", "b", 999999.999998, 1000000)],
  }

  expect planned(sheet) == ["0: 999999.999999 ±0.000001", "1 fit for 0.00"]
}

// A branching assembly in whole millimeters, with gaps near their limits. The last dimension may
// close a loop.
fn random_sheet(edit rng: random.Rng) -> Sheet {
  var sheet = Sheet { budget: if rng.below(2) == 0 { none } else { Price(rng.below(5)) } }
  for at in 0..5 {
    new = if at == 4 and rng.below(4) == 0 { 4 } else { at + 1 }
    var surfaces = [rng.below(new), new]
    rng.shuffle(edit surfaces)
    drawn = "+{rng.below(4)}/-{rng.below(4)}"
    prices = List.filled_by(rng.below(3), _ => "+{rng.below(3)}/-{rng.below(2)}={rng.below(4)}")
    paid = if rng.below(6) == 0 { "{drawn}=2" } else { "" }
    leeway = if rng.below(3) == 0 { "" } else { ", {10 - rng.below(3)} to {10 + rng.below(3)}" }
    sheet.dimensions.push(
      dimension("part{at} {surfaces[0]} {surfaces[1]} 10 {drawn} {prices.join(" ")} {paid}{leeway}")
    )

    if rng.below(8) == 0 { sheet.bought_in.push(named("part{at}")) }
  }

  for _ in 0..2 + rng.below(5) {
    from = rng.below(6)
    sheet.gaps.push(gap("{from}", "{(from + 1 + rng.below(5)) % 6}", 0, none))
  }

  analysis = Analysis.new(sheet)
  for at in 0..sheet.gaps.size {
    limits = analysis.figures(at)?.limits else continue
    low = Length(limits.low + Mm(rng.below(7) - 3))
    high = Length(max(limits.high - Mm(rng.below(7) - 3), low))
    ends = rng.below(3)
    sheet.gaps[at].need = Need {
      at_least: if ends == 0 { none } else { low },
      at_most: if ends == 1 { none } else { high },
    }
  }

  sheet
}

// The rest is a slow model of the plan's rules in README.md and NOTES.md, which tries every plan.

// A dimension as a plan might leave it.
data Variant { low: Mm, high: Mm, cost: Money, moved: Mm, is_tightened: Bool }

fn variant(before: Dimension, nominal: Mm, tolerance: units.Tolerance) -> Variant {
  Variant {
    low: nominal + tolerance.lower,
    high: nominal + tolerance.upper,
    cost: (before.price_of(tolerance) else 0) - (before.price_of(before.tolerance) else 0),
    moved: (nominal - before.nominal).abs(),
    is_tightened: tolerance != before.tolerance,
  }
}

// The first is the dimension as it is.
fn variants_of(analysis: Analysis, index: Size) -> List<Variant> {
  drawn = analysis.sheet.dimensions[index]
  var variants: List<Variant> = [variant(drawn, drawn.nominal, drawn.tolerance)]
  is_in_chain =
    analysis.findings.any(each => each is :one(links) and links.any(link => link.index == index))
  if not is_in_chain or analysis.sheet.bought_in.has(drawn.part) { return variants }

  for tolerance in [drawn.tolerance] + drawn.offers.map(offer => offer.tolerance) {
    if tolerance.lower < drawn.tolerance.lower or tolerance.upper > drawn.tolerance.upper {
      continue
    }

    var size: Mm = drawn.leeway?.smallest else drawn.nominal
    while size <= (drawn.leeway?.largest else drawn.nominal) {
      variants.push_unique(variant(drawn, size, tolerance))
      size += 1
    }
  }

  variants
}

// How far the gap is under its need, and how far over.
fn excess_of(variants: [Variant], links: [Link], need: Need) -> (Mm, Mm) {
  var low: Mm = 0, high: Mm = 0
  for link in links {
    low += if link.adds { variants[link.index].low } else { -variants[link.index].high }
    high += if link.adds { variants[link.index].high } else { -variants[link.index].low }
  }

  (max((need.at_least else low) - low, 0), max(high - (need.at_most else high), 0))
}

// The least is best: minus the gaps that fit, the cost, the distance moved and the new tolerances.
type Rank = (Int, Money, Mm, Int)

// Returns none if some gap is taken further out.
fn rank(analysis: Analysis, now: [Variant], after: [Variant]) -> Rank? {
  var fitting = 0
  for at, finding in analysis.findings {
    :one(links) = finding else continue
    need = analysis.sheet.gaps[at].need
    (was, turns_to) = (excess_of(now, links, need), excess_of(after, links, need))
    if turns_to.0 > was.0 or turns_to.1 > was.1 { return none }
    if turns_to == (0, 0) { fitting += 1 }
  }

  (cost, moved) = (after.sum(each => each.cost), after.sum(each => each.moved))
  (-fitting, cost, moved, after.count(each => each.is_tightened))
}

fn every_rank(analysis: Analysis, options: [List<Variant>]) -> List<Rank> {
  now = options.map(variants => variants[0])
  var plans: List<List<Variant>> = [[]]
  for variants in options {
    plans = plans.flat_map(plan => variants.map(each => plan + [each]))
  }

  plans.filter_map(plan => rank(analysis, now, plan))
}

fn agrees_with_model(sheet: Sheet) -> Proposal {
  analysis = Analysis.new(sheet)
  options = List.filled_by(sheet.dimensions.size, index => variants_of(analysis, index))
  ranks = every_rank(analysis, options)
  unlimited = ranks.min() else panic("changing nothing is a plan")
  best = ranks
      .filter(each => each.1 <= 0 or sheet.spent() + each.1 <= (sheet.budget else 1_000_000))
      .min()
    else panic("changing nothing adds no cost")

  proposal = propose(analysis)
  expect proposal.is_exhaustive and proposal.fitting_now == -ranks[0].0
  expect proposal.beyond_budget.map(gain => (-gain.fitting, gain.cost))
    == if unlimited.0 < best.0 { some((unlimited.0, unlimited.1)) } else { none }
  expect (proposal.plan is not none) == (best.0 < ranks[0].0)
  if proposal.plan is some(plan) {
    after = List.filled_by(options.size, at => {
      variant(
        sheet.dimensions[at],
        plan.sheet.dimensions[at].nominal,
        plan.sheet.dimensions[at].tolerance,
      )
    })

    for at, each in after { expect options[at].has(each) }
    expect rank(analysis, options.map(variants => variants[0]), after) == best
    expect (-plan.gain.fitting, plan.gain.cost) == (best.0, best.1)
  }

  proposal
}

test "the plan is the best of them all, with a budget or without" {
  var rng = random.new(1), kinds = Set<(Bool, Bool)>()
  for _ in 0..400 {
    proposal = agrees_with_model(random_sheet(edit rng))
    kinds.add((proposal.plan is none, proposal.beyond_budget is none))
  }

  expect kinds.size == 4
}

test "the plan is the best on any small sheet, and the same each time" (seed: u32) {
  var rng = random.new(seed)
  sheet = random_sheet(edit rng)
  expect agrees_with_model(sheet) == propose(Analysis.new(sheet))
}

// Dimensions end to end with lopsided prices, and overlapping gaps that are tight, loose or both.
fn tangle(edit rng: random.Rng, dimension_count: Size, gap_count: Size) -> Sheet {
  var sheet = Sheet { budget: if rng.below(2) == 0 { none } else { Price(rng.below(20)) } }
  for at in 0..dimension_count {
    prices = List.filled_by(2, _ => "+0.0{rng.below(9)}/-0.0{rng.below(9)}={rng.below(6)}")
    sheet.dimensions.push(dimension("pin {at} {at + 1} 10 0.1 {prices.join(" ")}, 9.97 to 10.03"))
  }

  for _ in 0..gap_count {
    first = rng.below(dimension_count)
    count = 1 + rng.below(dimension_count - first)
    low = Length(Mm.units(count * (9_890_000 + 10_000 * rng.below(9))))
    high = Length(Mm.units(count * (10_110_000 - 10_000 * rng.below(9))))
    sheet.gaps.push(gap("{first}", "{first + count}", low, high))
  }

  sheet
}

const no_effort = Effort { steps_left: 0 }

test "six gaps and ten made-here dimensions are never cut short, whatever else there is" {
  var rng = random.new(each(1, 2, 3))
  var sheet = tangle(edit rng, 10, 6)
  for at in 20..40 {
    sheet.dimensions.push(dimension("spare {at} {at + 1} 1 0.1 0=1, 0 to 2"))
    sheet.gaps.push(gap("0", "{at}", 0, none))
  }

  expect propose(Analysis.new(sheet), no_effort).is_exhaustive
}

test "a search that's cut short says so, and its figures are still true" (seed: u32) {
  var rng = random.new(seed)
  sheet = tangle(edit rng, 5, 8)
  whole = propose(Analysis.new(sheet))
  partial = propose(Analysis.new(sheet), Effort { steps_left: 100 << rng.below(10) })
  expect whole.is_exhaustive
  if partial.is_exhaustive { expect partial.plan?.gain == whole.plan?.gain }

  fitting = partial.plan?.gain.fitting else partial.fitting_now
  expect fitting <= (whole.plan?.gain.fitting else whole.fitting_now)
  if partial.plan is some(plan) {
    expect plan.gain.fitting > partial.fitting_now
    expect propose(Analysis.new(plan.sheet), no_effort).fitting_now == plan.gain.fitting
  }

  if partial.beyond_budget is some(gain) {
    expect gain.fitting > fitting and gain.cost > (sheet.budget_left() else panic("it has one"))
  }
}

test "with no effort to spend, a large sheet has no plan and says that one may exist" {
  var rng = random.new(1)
  var sheet = tangle(edit rng, 11, 5)
  sheet.gaps.push(gap("0", "11", 109, none))
  proposal = propose(Analysis.new(sheet), no_effort)
  expect proposal.plan is none and not proposal.is_exhaustive
}
