import ./samples { dimension, gap }
import ./sheet { Sheet }
import ./units { Mm }

fn pin(sizes: Str) -> Dimension { dimension("pin a b {sizes}") }

test "the size becomes the middle of the limits, and each tolerance keeps its width" {
  (before, after) = each(
    ("2.2 +0.1/0 +0.05/0=0.50", "2.25 0.05 0.025=0.50"),
    ("6 -0.01/-0.03", "5.98 0.01"),
    ("-3 +0.05/-0.02", "-2.985 0.035"),
    ("1 +0.1/+0.1 -0.2/-0.2=1", "1.1 0 0=1"),
    ("1 +0.000003/+0.000001", "1.000002 0.000001"),
    ("0 +1000000/+1000000", "1000000 0"),
    ("-1000000 1000000", "-1000000 1000000"),
    ("10 0.1 0.3=0 0/-0.1=2 +0.1/0=2 0.01=1", "10 0.1 0.3=0 0.05=2 0.05=2 0.01=1"),
  )
  expect centered(pin(before)) == pin(after)
}

test "both ends of a leeway move as far as the size does" {
  (before, after) = each(
    ("2.2 +0.2/0, 2.1 to 2.3", "2.3 0.1, 2.2 to 2.4"),
    ("2.2 0/-0.2, 2.1 to 2.3", "2.1 0.1, 2 to 2.2"),
    ("2.2 +0.2/0, 2.1 to 2.299999", "2.3 0.1, 2.2 to 2.399999"),
    ("2.2 0/-0.2, 2.100001 to 2.3", "2.1 0.1, 2.000001 to 2.2"),
    ("2.2 +0.2/0, 2.2 to 2.2", "2.3 0.1, 2.3 to 2.3"),
    ("0 +0.2/0, -1000000 to 999999.9", "0.1 0.1, -999999.9 to 1000000"),
    ("0 0/-0.2, -999999.9 to 1000000", "-0.1 0.1, -1000000 to 999999.9"),
  )
  expect centered(pin(before)) == pin(after)
}

test "a leeway that would pass a kilometer either way is refused" {
  sizes = each("0 +0.2/0, 0 to 999999.900001", "0 0/-0.2, -999999.900001 to 0")
  expect centered(pin(sizes)) fails Refusal.leeway_too_large
}

test "what's too fine or too large for a sheet is refused, and not rounded" {
  expect centered(pin("1 +0.000001/0")) fails Refusal.middle_too_fine
  expect centered(pin("1 +0.1/0 0.01=1 0/-0.000003=2")) fails Refusal.price_too_fine
  expect centered(pin(each("1000000 +0.000002/0", "-1000000 0/-2"))) fails Refusal.too_large
}

test "no gap's worst case or estimate changes" (nominal: i32, lower: i32, half_width: u16) {
  low = Mm.units(lower)
  before = Dimension {
    ..pin("0 0"),
    nominal: Mm.units(nominal),
    tolerance: Tolerance { lower: low, upper: low + Mm.units(half_width) * 2 },
  }

  // The pin adds to one gap, and subtracts from the other.
  gaps = [gap("a", "c", 0, none), gap("c", "a", 0, none)]
  cap = dimension("cap b c 5 +0.1/0")
  was = Analysis.new(Sheet { dimensions: [before, cap], gaps })
  now = Analysis.new(Sheet { dimensions: [centered(before), cap], gaps })
  for at in 0..gaps.size {
    expect was.figures(at) is not none and now.figures(at) == was.figures(at)
  }
}
