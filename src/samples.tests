// Short ways to write a sheet in a test.
import json
import ./name { Name }
import ./sheet { Dimension, Gap, Need, Offer, Sheet }
import ./units { Leeway, Length, Tolerance }

pub fn named(text: Str) -> Name { Name.of(text) else panic("a test's name is blank") }

pub fn tolerance(text: Str) -> Tolerance {
  units.read_tolerance(text) catch _ { panic("that's no tolerance") }
}

fn offer(text: Str) -> Offer {
  (finer, price) = text.cut('=')
  Offer {
    tolerance: tolerance(finer),
    price: units.read_price(price else "") catch _ { panic("that's no price") },
  }
}

pub fn leeway(text: Str) -> Leeway {
  units.read_leeway(text) catch _ { panic("that's no leeway") }
}

// Reads a part, two surfaces, a nominal size, a tolerance, any offers and any leeway, as in
// "body a b 10 0.1 0.05=1.50, 9.5 to 10.5".
pub fn dimension(line: Str) -> Dimension {
  (drawn, sizes) = line.cut(',')
  words = drawn.words().list()
  Dimension {
    part: named(words[0]),
    from: named(words[1]),
    to: named(words[2]),
    nominal: units.read_length(words[3]) catch _ { panic("that's no length") },
    tolerance: tolerance(words[4]),
    offers: words[5..].map(word => offer(word)),
    leeway: sizes.map(text => leeway(text)),
  }
}

pub fn dimensions(lines: [Str]) -> List<Dimension> { lines.map(line => dimension(line)) }

// A sheet with just this dimension.
pub fn only(line: Str) -> Sheet { Sheet { dimensions: [dimension(line)] } }

pub fn gap(from: Str, to: Str, at_least: Length?, at_most: Length?) -> Gap {
  Gap {
    name: named("{from} to {to}"),
    from: named(from),
    to: named(to),
    need: Need { at_least, at_most },
  }
}

pub const steam_valve_json: [u8] = embed "../examples/steam-valve.json"

pub fn steam_valve() -> Sheet {
  json.decode_saved<Sheet>(steam_valve_json) catch _ { panic("the example doesn't load") }
}

// The stem's stop → knob seat, which is 18.3, may be redrawn.
pub fn valve_with_leeway() -> Sheet {
  var valve = steam_valve()
  valve.dimensions[5].leeway = leeway("18.2 to 18.5")
  valve
}

// A gap from a to b.
pub fn gap_named(name: Str, at_least: Length?, at_most: Length?) -> Gap {
  Gap { ..gap("a", "b", at_least, at_most), name: named(name) }
}

// The cure for Lift harms Lift by the estimate, and Reach by the verdict.
pub fn lopsided_stem() -> Sheet {
  Sheet {
    dimensions: dimensions(["stem a b 10 0.1 -0.085/-0.095=1"]),
    gaps: [gap_named("Lift", 9.91, none), gap_named("Reach", 9.95, none)],
  }
}

// The cure for Play harms each of the other gaps, by the estimate.
pub fn one_sided_groove(others: [Text]) -> Sheet {
  Sheet {
    dimensions: dimensions(["groove a b 2.2 +0.2/0 +0.1/0=0.50"]),
    gaps: [gap_named("Play", none, 2.30)] + others.map(name => gap_named(name, 2.25, none)),
  }
}

pub fn thirty_rooms() -> Sheet { one_sided_groove(List.filled_by(30, at => "Room {at + 1}")) }

// The stem is 10 +0.2/0, and its gap needs 9.9 to 10.1.
pub fn one_sided_stem(prices: Str) -> Sheet {
  Sheet {
    dimensions: dimensions(["stem a b 10 +0.2/0 {prices}"]),
    gaps: [gap("a", "b", 9.9, 10.1)],
  }
}

// The first dimension is the O-ring's.
pub fn stem_and_seals() -> Sheet {
  Sheet {
    dimensions: dimensions(["O-ring a b 2 0.1", "gasket b c 1 0.1", "stem c d 10 0.1"]),
    bought_in: [named("O-ring"), named("gasket")],
  }
}

// The cure for Lift raises its estimated misses, but makes it fit.
pub fn stem_and_cap() -> Sheet {
  Sheet {
    dimensions: dimensions(["stem a b 10 0.1 -0.07/-0.09=1", "cap b c 5 0.1"]),
    gaps: [Gap { ..gap("a", "c", 14.81, none), name: named("Lift") }],
  }
}

// Lift needs a longer stem, and Length then needs a shorter cap.
pub fn stem_under_cap(stem_leeway: Str) -> Sheet {
  Sheet {
    dimensions: dimensions(["stem a b 10 0.05, {stem_leeway}", "cap b c 5 0.05, 4.5 to 5.5"]),
    gaps: [
      gap_named("Lift", 10.15, none),
      Gap { ..gap("a", "c", 14.90, 15.10), name: named("Length") },
    ],
  }
}
