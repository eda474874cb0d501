import ./samples { dimensions, named }
import ./units { Length, Tolerance }

test "a subtracted dimension is at its largest when the gap is smallest" {
  drawn = dimensions(["body a b 30 +0.1/0", "stem a c 29.7 +0.02/-0.05"])
  links = [Link { index: 1, adds: false }, Link { index: 0, adds: true }]
  expect limits(drawn, links) == Limits { low: 0.28, high: 0.45 }
}

test "a gap that's exactly at its limit fits, and one a nanometer past it doesn't" {
  // In floats, 0.1 + 0.2 is more than 0.3.
  drawn = dimensions(["a a b 0.1 0", "b b c 0.2 0"])
  found = limits(drawn, [Link { index: 0, adds: true }, Link { index: 1, adds: true }])
  expect found.verdict(Need { at_least: 0.3, at_most: 0.3 }) is :fits
  expect found.verdict(Need { at_least: none, at_most: 0.299999 }) is :never_fits
}

fn judge(low: Mm, high: Mm) -> (Verdict, Mm, Mm?) {
  (found, need) = (Limits { low, high }, Need { at_least: 1, at_most: 2 })
  (found.verdict(need), found.excess(need).total(), found.shift_to_fit(need))
}

test judge {
  1, 2        => (:fits, 0, 0)
  0.999999, 2 => (:tight, 0.000001, none)
  0.5, 1      => (:tight, 0.5, 0.5)
  2, 2.1      => (:loose, 0.1, -0.1)
  0.5, 2.25   => (:either, 0.75, none)
  0, 0.9      => (:never_fits, 1, 1)
  2.1, 4      => (:never_fits, 2, none)
}

data Drawn { nominal: Length, tolerance: Tolerance, adds: Bool }
type ShortChain = List<Drawn> where it.size <= 6

test "the limits are the extremes of every combination of extreme parts" (drawn: ShortChain) {
  var sizes: List<Mm> = [0]
  for each in drawn {
    extremes = [each.nominal + each.tolerance.lower, each.nominal + each.tolerance.upper]
    sizes = sizes.flat_map(size => extremes.map(x => if each.adds { size + x } else { size - x }))
  }

  chain_dimensions = drawn.map(each => Dimension {
    part: named("part"),
    from: named("a"),
    to: named("b"),
    nominal: each.nominal,
    tolerance: each.tolerance,
  })

  links = List.filled_by(drawn.size, index => Link { index, adds: drawn[index].adds })
  found = limits(chain_dimensions, links)
  expect sizes.min() == found.low and sizes.max() == found.high
}
