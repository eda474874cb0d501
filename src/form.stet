// What's being typed about a dimension, a gap or the budget, and how that's read into a sheet.
import ./name { Name }
import ./sheet { Dimension, Gap, Need, Offer, Sheet }
import ./units { Length, Misread, length_text }

// The index is none for one that's new.
pub type Subject = dimension(Size?) | gap(Size?) | budget

// What saving the form did, for the message and for undo.
pub table description_of(subject: Subject) -> Str {
  :dimension(none) => "Added a dimension"
  :dimension(_)    => "Changed a dimension"
  :gap(none)       => "Added a gap"
  :gap(_)          => "Changed a gap"
  :budget          => "Changed the budget"
}

pub table Field | label: Str  | hint: Str {
  part          | "Part"      | "The part that has this dimension."
  title         | "Name"      | "What you call this gap."
  from          | "From"      | "The surface on the left. Surfaces that touch share one name."
  to            | "To"        | "The surface on the right."
  size          | "Size"      | "The nominal distance in mm, as in 12.5."
  tolerance     | "Tolerance" | "As in 0.05 for ±0.05, or +0.05/-0.02."
  prices        | "Prices"    | "Optional. Finer tolerances and their extra cost: 0.05=1.20, 0.02=3"
  leeway        | "Leeway"    | "Optional. The nominal sizes that a plan may choose, as in 18.2 to 18.5."
  at_least      | "At least"  | "The smallest gap that works, in mm. Blank for no limit."
  at_most       | "At most"   | "The largest gap that works, in mm. Blank for no limit."
  budget        | "Budget"    | "The most for finer machining in one assembly. Blank for no limit."
}

pub data Entry { field: Field, typed: Text }
pub data Problem { field: Field, message: Text }
pub data Form { subject: Subject, entries: List<Entry>, problem: Problem? = none }

// Starts with what the sheet has now.
pub fn Form.new(sheet: Sheet, subject: Subject) -> Form {
  filled: List<(Field, Text)> = match subject {
    :dimension(index) => dimension_entries(index.map(at => sheet.dimensions[at]))
    :gap(index) => gap_entries(index.map(at => sheet.gaps[at]))
    :budget => [(:budget, sheet.budget.map(budget => "{budget}") else "")]
  }

  Form { subject, entries: filled.map(((field, typed)) => Entry { field, typed }) }
}

fn dimension_entries(dimension: Dimension?) -> List<(Field, Text)> {
  [
    (:part, dimension?.part.spelling else ""),
    (:from, dimension?.from.spelling else ""),
    (:to, dimension?.to.spelling else ""),
    (:size, optional_length_text(dimension?.nominal)),
    (:tolerance, dimension?.tolerance.text() else ""),
    (:prices, dimension.map(each => offers_text(each.offers)) else ""),
    (:leeway, dimension?.leeway?.text() else ""),
  ]
}

fn gap_entries(gap: Gap?) -> List<(Field, Text)> {
  [
    (:title, gap?.name.spelling else ""),
    (:from, gap?.from.spelling else ""),
    (:to, gap?.to.spelling else ""),
    (:at_least, optional_length_text(gap?.need.at_least)),
    (:at_most, optional_length_text(gap?.need.at_most)),
  ]
}

fn optional_length_text(length: Length?) -> Text { length.map(each => length_text(each)) else "" }

fn offers_text(offers: [Offer]) -> Text {
  offers.map(offer => "{offer.tolerance.text()}={offer.price}").join(", ")
}

// Fails with the first field that's wrong.
pub fn Form.applied_to(self, take sheet: Sheet) -> Sheet {
  // Nothing that's typed into a form takes a part's bought-in mark away.
  claim if succeeds {
    every part in (old sheet).bought_in { result.is_bought_in(part) }
  }

  match @subject {
    :dimension(some(index)) => sheet.replace_dimension(index, @read_dimension())
    :dimension(none) => sheet.dimensions.push(@read_dimension())
    :gap(some(index)) => sheet.gaps[index] = @read_gap()
    :gap(none) => sheet.gaps.push(@read_gap())
    :budget => sheet.budget = @read_optional(:budget, typed => units.read_price(typed))
  }

  sheet
}

fn Form.read_dimension(self) -> Dimension {
  part = @read_name(:part)
  (from, to) = @read_surfaces()
  nominal = @read(:size, typed => units.read_length(typed))
  tolerance = @read(:tolerance, typed => units.read_tolerance(typed))
  offers = @read_offers()
  leeway = @read_optional(:leeway, typed => units.read_leeway(typed))
  if not sheet.is_within(nominal, leeway) {
    fail Problem { field: :leeway, message: "The size must lie within its leeway." }
  }

  Dimension { part, from, to, nominal, tolerance, offers, leeway }
}

fn Form.read_offers(self) -> List<Offer> {
  var offers = List<Offer>()
  for item in @typed(:prices).split(',') {
    if item.is_blank() { continue }
    (finer, some(price)) = item.cut('=') else fail Problem {
      field: :prices,
      message: "Type a tolerance, = and a price for each, as in 0.05=1.20, 0.02=3.",
    }

    offers.push(@read(:prices, _ => {
      Offer { tolerance: units.read_tolerance(finer), price: units.read_price(price) }
    }))
  }

  offers
}

fn Form.read_gap(self) -> Gap {
  name = @read_name(:title)
  (from, to) = @read_surfaces()
  at_least = @read_optional(:at_least, typed => units.read_length(typed))
  at_most = @read_optional(:at_most, typed => units.read_length(typed))
  if not sheet.are_valid_limits(at_least, at_most) {
    fail Problem { field: :at_least, message: "Give one limit, or two with the smaller first." }
  }

  Gap { name, from, to, need: Need { at_least, at_most } }
}

fn Form.read_surfaces(self) -> (Name, Name) {
  (from, to) = (@read_name(:from), @read_name(:to))
  if from.key == to.key {
    fail Problem { field: :to, message: "Name two different surfaces." }
  }

  (from, to)
}

fn Form.typed(self, field: Field) -> Str {
  entry = @entries.first_where(each => each.field == field) else panic("the form has that field")
  entry.typed
}

fn Form.read_name(self, field: Field) -> Name {
  Name.of(@typed(field)) else fail Problem { field, message: "Type a name." }
}

fn Form.read<T: Owned>(self, field: Field, reader: fn(Str) -> T fails Misread) -> T {
  reader(@typed(field)) catch misread { fail Problem { field, message: misread.message } }
}

fn Form.read_optional<T: Owned>(self, field: Field, reader: fn(Str) -> T fails Misread) -> T? {
  if @typed(field).is_blank() { return none }
  @read(field, typed => reader(typed))
}
