// Measurements, such as "5-10 cm" and "over 2 m", as sets of values.
//
// A count's value is the count itself. Any other number is an even number of steps, so "over 5 cm"
// can begin one step above 5 cm and still leave out nothing that anyone could write.
import ./values { Span, Value, Values, largest }
import ./words

type Number = Decimal(6)

pub table Length | symbol: Str | steps_per_millionth: Int {
  millimetre     | "mm"        | 10
  centimetre     | "cm"        | 100
  metre          | "m"         | 10_000
  inch           | "in"        | 254
  foot           | "ft"        | 3048
}

// An `other` unit, such as g or %, isn't converted to anything.
pub type Unit = count | length(Length) | other(Text)

pub fn length_named(word: Str) -> Length? {
  match word {
    "mm" | "millimetre" | "millimeter" => :millimetre
    "cm" | "centimetre" | "centimeter" => :centimetre
    "m" | "metre" | "meter" => :metre
    "in" | "inch" => :inch
    "ft" | "foot" | "feet" => :foot
    else => none
  }
}

// Returns the unit that `word` names, if it measures the same thing as this one.
fn Unit.relative_named(self, word: Str) -> Unit? {
  match self {
    :count => none
    :length(_) => :length(try length_named(word))
    :other(name) => if words.texts(name) == [Text(word)] { self } else { none }
  }
}

fn Unit.steps_per_millionth(self) -> Int {
  if self is :length(length) { length.steps_per_millionth } else { 2 }
}

fn Unit.value_of(self, digits: Str) -> Value? {
  steps = if self is :count {
    try digits.to_int()
  } else {
    try (try Number.read("0{digits}")).units.checked_mul(@steps_per_millionth())
  }

  // `largest` stands for "no upper limit".
  if 0 <= steps < largest { steps } else { none }
}

// An amount with its numbers taken out, such as "# to #", and those numbers.
data Shape { parts: List<Text> = [], numbers: List<Value> = [] }

table comparison(word: Str) -> Str {
  "under" or "below" or "less" or "fewer" or "shorter" or "narrower" or "smaller" => "<"
  "over" or "above" or "more" or "longer" or "taller" or "higher" or "wider" => ">"
  "greater" or "larger" or "bigger" => ">"
  "but"                             => "and"
  else                              => word
}

pub fn is_comparison(word: Str) -> Bool { comparison(word) is "<" | ">" | "≤" | "≥" }

fn Shape.values(self) -> Values? {
  low = try @numbers.first()
  high = try @numbers.last()
  if low > high { return none }

  match @parts.join(" ") {
    "#" | "# to #" | "from # to #" | "between # and #" | "between # to #" =>
      Values.between(low, high)
    "< #" => Values.between(0, high - 1)
    "> #" => Values.between(low + 1, largest)
    "to #" | "up to #" | "at most #" | "≤ #" | "< = #" | "# or <" => Values.between(0, high)
    "at least #" | "≥ #" | "> = #" | "# or >" | "# +" => Values.between(low, largest)
    "> # to #" | "> # and up to #" => Values.between(low + 1, high)
    "# to < #" | "at least # and < #" => Values.between(low, high - 1)
    "> # to < #" | "> # and < #" => Values.between(low + 1, high - 1)
    else => none
  }
}

// A list of alternatives. `lengths` has each one's number in order, if it's a single length.
pub data Amount { listed: Values, lengths: List<Value?> }

pub fn Amount.values(self) -> Values { with_between(@listed, @lengths) }

// "2 or 3 m" includes 2.5 m.
pub fn with_between(take listed: Values, lengths: [Value?]) -> Values {
  var all = listed
  for at in 1..lengths.size {
    if lengths[at - 1] is some(one) and lengths[at] is some(other) {
      all = all.union(Values.between(min(one, other), max(one, other)))
    }
  }

  all
}

// Reads words such as "under 5 or 8 to 10 cm". A number takes the next unit that's written after
// it. If there's none, it's in `unit`, unless `needs_unit` is set.
pub fn read(written: [Text], unit: Unit, needs_unit: Bool) -> Amount? {
  var current: Unit? = if needs_unit and unit is not :count { none } else { unit }
  var shape = Shape {}, total = Values {}, next_number: Value? = none
  var lengths = List<Value?>()
  for word in reverse written {
    if unit.relative_named(word) is some(named) {
      (current, next_number) = (named, none)
    } else if words.is_number(word) {
      shape.numbers.insert(0, try (try current).value_of(word))
      shape.parts.insert(0, "#")
    } else if word == "or" and not shape.numbers.is_empty() {
      total = total.union(try shape.values_before(next_number))
      lengths.insert(0, shape.single_length(unit))
      next_number = if shape.parts == ["#"] and unit is not :count {
        shape.numbers[0]
      } else {
        none
      }

      shape = Shape {}
    } else if word != "than" {
      shape.parts.insert(0, comparison(word))
    }
  }

  total = total.union(try shape.values_before(next_number))
  lengths.insert(0, shape.single_length(unit))
  Amount { listed: total, lengths }
}

fn Shape.single_length(self, unit: Unit) -> Value? {
  if unit is :length(_) and @parts == ["#"] { @numbers[0] } else { none }
}

// "Up to 2 or 3 m" includes 2.5 m. `next` is the number after the "or", if the two share a unit.
fn Shape.values_before(self, next: Value?) -> Values? {
  own = try @values()
  is_upper_limit =
    @numbers.size == 1 and @parts[0] != "#" and not own.overlaps(Values.only(largest))
  if is_upper_limit and next is some(limit) { own.union(Values.between(0, limit)) } else { own }
}

// Returns a number with few digits, near the middle, that's at least `low` and is below `limit`.
pub fn round_number(low: Value, limit: Value, unit: Unit) -> Value? {
  middle = low + (limit - low) / 2
  var step = if unit is :count { 1 } else { unit.steps_per_millionth() }, best: Value? = none
  loop {
    below = middle - middle % step
    if below >= low and below < limit {
      best = below
    } else if below < low and step < limit - below {
      best = below + step
    } else {
      return best
    }

    if step > limit / 10 { return best }
    step *= 10
  }
}

// Writes the values in the words that `read` takes. Two single lengths would read back as a range.
pub fn show(amounts: Values, unit: Unit) -> Text {
  ranges = amounts.spans.sorted_by(span => span.low).map(span => show_span(span, unit))
  ranges.join(" or ")
}

fn show_span(span: Span, unit: Unit) -> Text {
  is_over = unit is not :count and span.low % 2 == 1
  is_under = unit is not :count and span.high % 2 == 1 and span.high < largest
  low = show_number(if is_over { span.low - 1 } else { span.low }, unit)
  high = show_number(if is_under { span.high + 1 } else { span.high }, unit)
  symbol = match unit {
    :count => ""
    :length(length) => " {length.symbol}"
    :other(name) => " {name}"
  }

  from = if is_over { "over {low}" } else { low }
  to = if is_under { "under {high}" } else { high }
  if span.high == largest {
    return if is_over { from + symbol } else { "{low}{symbol} or more" }
  }

  if span.low == span.high { return low + symbol }
  if span.low == 0 {
    return if is_under { to + symbol } else { "up to {high}{symbol}" }
  }

  if is_over or is_under { "{from} to {to}{symbol}" } else { "{low}–{high}{symbol}" }
}

fn show_number(value: Int, unit: Unit) -> Text {
  if unit is :count { return "{value}" }
  Number.units(value / unit.steps_per_millionth()).text().without_trailing_zeros()
}
