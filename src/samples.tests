// Short ways to write a sheet in a test.
import ./name { Name }
import ./sheet { Dimension, Gap, Need }
import ./units { Length }

pub fn named(text: Str) -> Name { Name.of(text) else panic("a test's name is blank") }

// Reads a part, two surfaces, a nominal size and a tolerance, as in "body a b 10 0.1".
pub fn dimension(line: Str) -> Dimension {
  [part, from, to, nominal, tolerance] = line.words().list() else panic("it takes five words")
  Dimension {
    part: named(part),
    from: named(from),
    to: named(to),
    nominal: units.read_length(nominal) catch _ { panic("that's no length") },
    tolerance: units.read_tolerance(tolerance) catch _ { panic("that's no tolerance") },
  }
}

pub fn dimensions(lines: [Str]) -> List<Dimension> { lines.map(line => dimension(line)) }

pub fn gap(from: Str, to: Str, at_least: Length?, at_most: Length?) -> Gap {
  Gap {
    name: named("{from} to {to}"),
    from: named(from),
    to: named(to),
    need: Need { at_least, at_most },
  }
}
