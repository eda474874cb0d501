import random
import ./samples { dimensions }

const links = [Link { index: 0, adds: true }, Link { index: 1, adds: false }]

test "tolerances add as the root of their squares, about their middles" {
  found = of(dimensions(["body a b 10 +0.6/0", "stem a c 9 0.4"]), links)
  expect found.range_text(2) == "~0.80 to ~1.80"
  expect share_text(found.share_missing(Need { at_least: 0.8, at_most: 1.8 })) == "~0.27%"
  expect share_text(found.share_missing(Need { at_least: none, at_most: 1.3 })) == "~50%"
}

test "a gap that doesn't vary always fits or never does" {
  found = of(dimensions(["body a b 0.3 0", "stem a c 0.1 0"]), links)
  expect found.share_missing(Need { at_least: 0.2, at_most: 0.2 }) == 0.0
  expect found.share_missing(Need { at_least: 0.200001, at_most: none }) == 1.0
}

test "the share that misses agrees with assembling random parts" {
  var rng = random.new(1), misses = 0
  for _ in 0..40_000 {
    size = (10.3 + 0.1 * rng.normal()) - (9.0 + 0.05 * rng.normal())
    if size < 1.2 or size > 1.5 { misses += 1 }
  }

  found = of(dimensions(["body a b 10 +0.6/0", "stem a c 9 0.15"]), links)
  expected = found.share_missing(Need { at_least: 1.2, at_most: 1.5 })
  expect (F64(misses) / 40_000.0 - expected).abs() < 0.005
}

test share_text {
  0.0       => "~0 ppm"
  0.0000634 => "~63 ppm"
  0.0455    => "~4.55%"
  1.0       => "~100%"
}

test shown_ppm {
  0.0000004 => 0
  0.0000634 => 63
  0.0000996 => 100
  0.000149  => 100
  0.000151  => 200
  0.09999   => 100_000
  0.104     => 100_000
  0.106     => 110_000
  1.0       => 1_000_000
}

test "a larger share is never shown as a smaller one" (first: u32, second: u32) {
  scale = F64(u32.max_value()) * each(1.0, 8.0, 5000.0)
  (low, high) = (F64(min(first, second)) / scale, F64(max(first, second)) / scale)
  expect shown_ppm(low) <= shown_ppm(high)
}
