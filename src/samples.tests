// Short ways to write a sheet in a test.
import json
import ./name { Name }
import ./sheet { Dimension, Gap, Need, Offer, Sheet }
import ./units { Length, Tolerance }

pub fn named(text: Str) -> Name { Name.of(text) else panic("a test's name is blank") }

pub fn tolerance(text: Str) -> Tolerance {
  units.read_tolerance(text) catch _ { panic("that's no tolerance") }
}

fn offer(text: Str) -> Offer {
  (finer, price) = text.cut('=')
  Offer {
    tolerance: tolerance(finer),
    price: units.read_price(price else "") catch _ { panic("that's no price") },
  }
}

// Reads a part, two surfaces, a nominal size, a tolerance and any offers, as in
// "body a b 10 0.1 0.05=1.50".
pub fn dimension(line: Str) -> Dimension {
  words = line.words().list()
  Dimension {
    part: named(words[0]),
    from: named(words[1]),
    to: named(words[2]),
    nominal: units.read_length(words[3]) catch _ { panic("that's no length") },
    tolerance: tolerance(words[4]),
    offers: words[5..].map(word => offer(word)),
  }
}

pub fn dimensions(lines: [Str]) -> List<Dimension> { lines.map(line => dimension(line)) }

pub fn gap(from: Str, to: Str, at_least: Length?, at_most: Length?) -> Gap {
  Gap {
    name: named("{from} to {to}"),
    from: named(from),
    to: named(to),
    need: Need { at_least, at_most },
  }
}

pub const steam_valve_json: [u8] = embed "../examples/steam-valve.json"

pub fn steam_valve() -> Sheet {
  json.decode_saved<Sheet>(steam_valve_json) catch _ { panic("the example doesn't load") }
}
