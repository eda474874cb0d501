// Lengths, tolerances and prices, and how they're typed and shown. All of them are exact decimals.

pub type Mm = Decimal(6)

// A length that was entered. The limit of a kilometer leaves room to add up millions of them.
pub type Length = Mm where -1_000_000 <= it <= 1_000_000

pub type Money = Decimal(2)
pub type Price = Money where 0 <= it <= 1_000_000_000

// How far a dimension may be from its nominal size. Both can be on one side, as for a press fit.
pub data Tolerance { lower: Length, upper: Length }
  where lower <= upper, "the lower deviation is above the upper one"

// The nominal sizes that the designer would accept, including both ends.
pub data Leeway { smallest: Length, largest: Length }
  where smallest <= largest, "a leeway's smallest size is above its largest"

pub table Misread | message: Str {
  length          | "Type millimeters, as in 12.5, with up to 6 decimals and up to 1000000."
  tolerance       | "Type 0.05 for ±0.05, or both deviations with signs, as in +0.05/-0.02."
  price           | "Type an amount, as in 1.50, with up to 2 decimals and up to 1000000000."
  leeway          | "Type the smallest size and then the largest, as in 18.2 to 18.5."
}

// A number with too many decimals is refused, and never rounded.
pub fn read_length(typed: Str) -> Length {
  number = Mm.read(typed.trim()) else fail Misread.length
  Length.of(number) else fail Misread.length
}

pub fn read_price(typed: Str) -> Price {
  number = Money.read(typed.trim()) else fail Misread.price
  Price.of(number) else fail Misread.price
}

pub fn read_leeway(typed: Str) -> Leeway {
  [first, "to", second] = typed.words().list() else fail Misread.leeway
  (smallest, largest) = (read_length(first), read_length(second))
  if smallest > largest { fail Misread.leeway }
  Leeway { smallest, largest }
}

fn has_sign(text: Str) -> Bool { text.starts_with("+") or text.starts_with("-") }

// What could be read in two ways is refused, such as a lone "+0.05", or "0.05/0.02".
pub fn read_tolerance(typed: Str) -> Tolerance {
  text = typed.trim()
  unmarked = text.strip_prefix("±") else text.strip_prefix("+/-") else text.strip_prefix("+-")
  if unmarked is some(amount) { return read_even_tolerance(amount.trim()) }

  (before, after) = text.cut('/')
  second_text = after else return read_even_tolerance(text)
  (first, second) = (read_deviation(before.trim()), read_deviation(second_text.trim()))
  Tolerance { lower: min(first, second), upper: max(first, second) }
}

fn read_even_tolerance(text: Str) -> Tolerance {
  amount = read_length(text) catch _ { fail Misread.tolerance }
  if has_sign(text) { fail Misread.tolerance }
  Tolerance { lower: -amount, upper: amount }
}

fn read_deviation(text: Str) -> Length {
  deviation = read_length(text) catch _ { fail Misread.tolerance }
  if deviation != 0 and not has_sign(text) { fail Misread.tolerance }
  deviation
}

pub fn Tolerance.width(self) -> Mm { @upper - @lower }

// Returns whether this allows only sizes that `other` allows too, and not all of them.
pub fn Tolerance.is_finer_than(self, other: Tolerance) -> Bool {
  other.lower <= @lower and @upper <= other.upper and self != other
}

// Returns whether this is narrower than `other`, and yet allows a size that `other` doesn't.
pub fn Tolerance.is_narrower_but_outside(self, other: Tolerance) -> Bool {
  @width() < other.width() and not @is_finer_than(other)
}

// The number of decimals that it takes to write a length exactly.
pub fn places_needed(length: Mm) -> Size {
  (_, decimals) = length.text().without_trailing_zeros().cut('.')
  decimals?.size else 0
}

// Writes a length with at least this many decimals, and with more if it has more.
pub fn length_text(length: Mm, places: Size = 0) -> Text {
  shortest = length.text().without_trailing_zeros()
  needed = places_needed(length)
  if needed >= places { return shortest }
  shortest + (if needed == 0 { "." } else { "" }) + "0".repeat(places - needed)
}

fn deviation_text(deviation: Mm, places: Size) -> Text {
  if deviation == 0 { return "0" }
  (if deviation > 0 { "+" } else { "" }) + length_text(deviation, places)
}

pub fn Tolerance.text(self, places: Size = 0) -> Text {
  if @lower == -@upper { return "±{length_text(@upper, places)}" }
  "{deviation_text(@upper, places)}/{deviation_text(@lower, places)}"
}

pub fn Leeway.text(self, places: Size = 0) -> Text {
  "{length_text(@smallest, places)} to {length_text(@largest, places)}"
}
