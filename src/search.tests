import random
import ./units { Tolerance }

fn upgrade(index: Size, cost: Int, raises_low: Int, lowers_high: Int) -> Upgrade {
  Upgrade {
    change: Change { index, tolerance: Tolerance { lower: 0, upper: 0 } },
    cost: Money(cost),
    raises_low: Mm(raises_low),
    lowers_high: Mm(lowers_high),
  }
}

fn random_choices(edit rng: random.Rng, count: Size) -> List<List<Upgrade>> {
  List.filled_by(count, index => List.filled_by(rng.below(4), _ => {
    upgrade(index, rng.below(12) - 1, rng.below(8), rng.below(8))
  }))
}

fn cost_and_excess(upgrades: [Upgrade], excess: Excess) -> (Money, Mm, Mm) {
  (
    upgrades.sum(each => each.cost),
    max(excess.under - upgrades.sum(each => each.raises_low), 0),
    max(excess.over - upgrades.sum(each => each.lowers_high), 0),
  )
}

test "the best value for money isn't always part of the cheapest cure" {
  choices = [[upgrade(0, 3, 4, 0)], [upgrade(1, 5, 5, 0)]].map(each => copy each[..])
  found = best_combinations(choices, Excess { under: 5, over: 0 })
  expect found.best.map(combination => found.upgrades(combination)) == [[], choices[0], choices[1]]
}

test "no combination of upgrades beats those that are found" {
  var rng = random.new(1)
  for _ in 0..200 {
    choices = random_choices(edit rng, rng.below(6))
    excess = Excess { under: Mm(rng.below(20)), over: Mm(rng.below(20)) }
    found = best_combinations(choices, excess)
    expect found.is_exhaustive

    var every_way: List<List<Upgrade>> = [[]]
    for upgrades in choices {
      every_way += every_way.flat_map(taken => upgrades.map(each => taken + [each]))
    }

    for combination in found.best {
      taken = found.upgrades(combination)
      expect every_way.has(taken)
      expect cost_and_excess(taken, excess)
        == (combination.cost, combination.excess.under, combination.excess.over)
    }

    for taken in every_way {
      (cost, under, over) = cost_and_excess(taken, excess)
      expect found.best.any(combination => {
        combination.cost <= cost
          and combination.excess.under <= under
          and combination.excess.over <= over
      })
    }
  }
}

test "a search that's cut short says so, and its combinations still add up" {
  var rng = random.new(2)
  excess = Excess { under: 40, over: 40 }
  found = best_combinations(random_choices(edit rng, 30), excess, max_combinations: 300)
  expect not found.is_exhaustive and found.best.size <= 10
  expect found.best.any(combination => combination.excess.total() == 0)
  for combination in found.best {
    expect cost_and_excess(found.upgrades(combination), excess)
      == (combination.cost, combination.excess.under, combination.excess.over)
  }
}

fn drift_of(upgrades: [Upgrade]) -> Mm { upgrades.sum(each => each.raises_low - each.lowers_high) }

test "a search that's cut short says so, and still keeps to its bounds" {
  var rng = random.new(3), cut_short = 0
  for _ in 0..100 {
    (choices, excess) = (random_choices(edit rng, 8), Excess { under: 25, over: 25 })
    bounds = Bounds { max_cost: 20, min_drift: -1, max_drift: 1 }
    (full, short) = (closest(choices, excess, bounds), closest(choices, excess, bounds, 8 * 4))
    expect full.is_exhaustive

    taken = short.closest else []
    (cost, under, over) = cost_and_excess(taken, excess)
    expect cost <= 20 and -1 <= drift_of(taken) <= 1

    (best_cost, best_under, best_over) = cost_and_excess(full.closest else [], excess)
    if (under + over, cost) != (best_under + best_over, best_cost) {
      expect not short.is_exhaustive
      cut_short += 1
    }
  }

  expect cut_short > 0
}

test "if there's room for all that's affordable, the best of it is found" (seed: u32) {
  var rng = random.new(seed)
  choices = List.filled_by(12, index => List.filled_by(1 + rng.below(3), _ => {
    upgrade(index, 1 + rng.below(60), rng.below(100), rng.below(100))
  }))

  (excess, budget) = (Excess { under: 900, over: 900 }, Money(rng.below(15)))

  var affordable: List<List<Upgrade>> = [[]]
  for upgrades in choices {
    affordable += affordable.flat_map(taken => upgrades.map(each => taken + [each]))
    affordable.retain(taken => taken.sum(each => each.cost) <= budget)
  }

  bounds = Bounds { max_cost: budget, min_drift: none, max_drift: none }
  found = closest(choices, excess, bounds, affordable.size * choices.size)
  best = affordable.map(taken => rank_of(taken, excess)).min()
  expect found.closest.map(taken => rank_of(taken, excess)) == best
}

fn rank_of(upgrades: [Upgrade], excess: Excess) -> (Mm, Money) {
  (cost, under, over) = cost_and_excess(upgrades, excess)
  (under + over, cost)
}

test "long price lists don't multiply the combinations that are held at once" {
  // Each price is just what it gains, so no combination beats another.
  choices = [1, 30, 900].map(step => {
    List.filled_by(29, at => upgrade(0, step * (at + 1), step * (at + 1), 0))
  })

  found = best_combinations(choices, Excess { under: 30_000, over: 0 }, max_combinations: 3000)
  expect found.best.size * 29 <= 3000
}
