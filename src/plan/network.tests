import random

fn slide(from: Size, to: Size, shrinks: Mm, grows: Mm) -> Slide {
  Slide { span: Span { from, to }, shrinks, grows }
}

fn Network.solve_fully(edit self, limits: [Mm]) -> Conflict? {
  var left = effort.unlimited
  @solve(limits, edit left)
}

test "one size makes up for another's move, and a conflict says what's short" {
  limited = [Span { from: 1, to: 0 }, Span { from: 0, to: 2 }]
  var network = Network.new(3, [slide(0, 1, 0.5, 0.5), slide(1, 2, 0.3, 0.5)], limited)
  expect network.solve_fully([-0.2, 0]) is none
  expect (network.move_of(0), network.move_of(1), network.distance_moved()) == (0.2, -0.2, 0.4)

  conflict = network.solve_fully([-0.4, 0]) else panic("the second can't shrink by that much")
  expect conflict.limits.sorted() == [0, 1] and conflict.shortfall == 0.1
  expect network.solve_fully([0, 0]) is none and network.distance_moved() == 0
}

// Every way to shift the nodes by whole millimeters, with the distance that it moves the sizes. The
// slide at each index leads from an earlier node to the next new one.
fn every_shifting(slides: [Slide]) -> List<(List<Mm>, Mm)> {
  var found: List<(List<Mm>, Mm)> = [([0], 0)]
  for each in slides {
    found = found.flat_map(((shifts, distance)) => {
      List
        .filled_by(5, at => Mm(at - 2))
        .filter(move => -each.shrinks <= move <= each.grows)
        .map(move => (shifts + [shifts[each.span.from] + move], distance + move.abs()))
    })
  }

  found
}

fn keeps(shifts: [Mm], span: Span, limit: Mm) -> Bool {
  shifts[span.to] - shifts[span.from] <= limit
}

test "the moves are the least that keep the limits, whatever was solved before" (seed: u32) {
  var rng = random.new(seed)
  slides = List.filled_by(5, at => {
    slide(rng.below(at + 1), at + 1, Mm(rng.below(3)), Mm(rng.below(3)))
  })

  limited = List.filled_by(1 + rng.below(6), _ => Span { from: rng.below(6), to: rng.below(6) })
  shiftings = every_shifting(slides)
  var network = Network.new(6, slides, limited)
  for _ in 0..12 {
    limits = limited.map(_ => Mm(rng.below(6) - 2))
    if network.solve_fully(limits) is some(conflict) {
      // However the sizes move, those limits are broken by at least the shortfall between them.
      for (shifts, _) in shiftings {
        over =
          conflict.limits.sum(at => shifts[limited[at].to] - shifts[limited[at].from] - limits[at])
        expect over >= conflict.shortfall > 0
      }

      continue
    }

    least = shiftings
      .filter(((shifts, _)) => every at, span in limited { keeps(shifts, span, limits[at]) })
      .map(((_, distance)) => distance)
      .min()
    expect network.distance_moved() == least
    for at, span in limited { expect keeps(network.shifts, span, limits[at]) }
    for at, each in slides { expect -each.shrinks <= network.move_of(at) <= each.grows }
  }
}
