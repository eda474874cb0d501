// The name of a surface, a part or a gap.
import unicode

// Names with the same `key` mean the same thing, so compare those, and show the `spelling`.
pub type Name { pub readonly spelling: Text, pub readonly key: Text }

pub Name is Shown, FromText {
  misfit = "must be a name that isn't blank"

  fn text(self) -> Text { @spelling }
  fn read(text: Str) -> Name? { Name.of(text) }
}

// Returns none if it's blank. Case and extra spaces don't count, so that a slip of the finger
// doesn't break a chain, or make a second part that isn't marked as bought in.
pub fn Name.of(typed: Str) -> Name? {
  spelling = unicode.words(typed).list().join(" ")
  if spelling.is_empty() { return none }
  Name { spelling, key: unicode.name_key(spelling) }
}

test "case and extra spaces don't make another name" {
  expect Name.of("  Valve   Seat ")?.spelling == "Valve Seat"
  expect Name.of("  Valve   Seat ")?.key == Name.of("valve seat")?.key
  expect Name.of("valve seat")?.key != Name.of("valve seal")?.key
  expect Name.of(" \t") is none
}
