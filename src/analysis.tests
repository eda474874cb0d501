import ./samples { dimensions, gap, tolerance }

fn analysis() -> Analysis {
  Analysis.new(Sheet {
    dimensions: dimensions([
      "body a b 30 0.1 0.02=5",
      "BODY b c 5 0.1",
      "stem a d 29 0.1",
      "cap x y 1 0",
      "cap x y 1 0",
    ]),
    gaps: [
      gap("d", "b", 0, none),
      gap("a", "d", 0, none),
      gap("b", "c", 0, none),
      gap("x", "y", 0, none),
      gap("a", "x", 0, none),
      gap("c", "a", 0, none),
    ],
  })
}

test "a flagged gap has no figures" {
  expect analysis().flagged() == [3, 4]
  expect analysis().figures(each(3, 4)) is none
  expect analysis().figures(0)?.limits == Limits { low: 0.8, high: 1.2 }
}

test "a dimension that's in several chains is listed once, and one in a flagged gap's isn't" {
  expect analysis().dimensions_in_chains() == [0, 1, 2]
}

test "a change is reported for each gap that shares its part, even one that it doesn't move" {
  effects = analysis().effects([Change { index: 0, tolerance: tolerance("0.02") }])
  expect effects.map(each => (each.gap, each.before.limits, each.after.limits)) == [
    (0, Limits { low: 0.8, high: 1.2 }, Limits { low: 0.88, high: 1.12 }),
    (2, Limits { low: 4.9, high: 5.1 }, Limits { low: 4.9, high: 5.1 }),
    (5, Limits { low: -35.2, high: -34.8 }, Limits { low: -35.12, high: -34.88 }),
  ]
  expect effects[0].after.estimate.deviation < effects[0].before.estimate.deviation
}
