test read_tolerance {
  "0.05"          => Tolerance { lower: -0.05, upper: 0.05 }
  " ± 0.05 "      => Tolerance { lower: -0.05, upper: 0.05 }
  "+/-0.05"       => Tolerance { lower: -0.05, upper: 0.05 }
  "+-.05"         => Tolerance { lower: -0.05, upper: 0.05 }
  "0"             => Tolerance { lower: 0, upper: 0 }
  "+0.05/-0.02"   => Tolerance { lower: -0.02, upper: 0.05 }
  "-0.02 / +0.05" => Tolerance { lower: -0.02, upper: 0.05 }
  "0/-0.1"        => Tolerance { lower: -0.1, upper: 0 }
  "+0.03/+0.01"   => Tolerance { lower: 0.01, upper: 0.03 }
}

test "a tolerance that's unclear is refused" {
  typed = each("", "+0.05", "-0.05", "±-1", "0.05/0.02", "+1/", "+1/-1/0", "0,05", "0.0000001")
  expect read_tolerance(typed) fails Misread.tolerance
}

test "a length or a price is refused, and not rounded" {
  expect read_length("0.000001") == 0.000001 and read_length("-1000000") == -1_000_000
  expect read_length(each("0.0000015", "1000000.000001", "1,5", "", "ten")) fails Misread.length
  expect read_price(" 1.5 ") == 1.50
  expect read_price(each("1.005", "-1", "1000000000.01")) fails Misread.price
}

test length_text {
  12, 0     => "12"
  100, 2    => "100.00"
  -0.5, 3   => "-0.500"
  0, 2      => "0.00"
  0.0125, 2 => "0.0125"
}

test "a tolerance is written as on a drawing" {
  expect Tolerance { lower: -0.1, upper: 0.1 }.text(2) == "±0.10"
  expect Tolerance { lower: 0, upper: 0.1 }.text(2) == "+0.10/0"
}

test "what's shown reads back exactly" (length: Length, tolerance: Tolerance) {
  places = each(0, 2, 6)
  expect read_length(length_text(length, places)) == length
  expect read_tolerance(tolerance.text(places)) == tolerance
}

test "a finer tolerance has to lie inside the other" {
  drawn = read_tolerance("+0.1/0")
  expect read_tolerance("+0.05/0").is_finer_than(drawn)
  expect not read_tolerance("0.01").is_finer_than(drawn) and not drawn.is_finer_than(drawn)
}
