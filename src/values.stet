// Sets of the values that a trait can take.
//
// Every value is a whole number from 0 up. A state such as "opposite" is its position among its
// trait's states, and a measurement is a count of very small steps. So one kind of set serves for
// a plant's record and for what a choice states, whatever the trait.

pub const largest = Int.max_value()

pub type Value = Int where 0 <= it

// Both ends are included.
pub data Span { low: Value, high: Value } where low <= high

// The spans are in no particular order. The operations here never make two of them overlap, which
// keeps a set small however many others it's combined with.
pub data Values { spans: List<Span> = [] }

pub spec fn Values.has(self, value: Int) -> Bool {
  any span in @spans { span.low <= value <= span.high }
}

// The set is empty if `low` is above `high`.
pub fn Values.between(low: Value, high: Int) -> Values {
  claim every value: Int { result.has(value) == (low <= value <= high) }

  if low <= high { Values { spans: [Span { low, high }] } } else { Values {} }
}

pub fn Values.only(value: Value) -> Values { Values.between(value, value) }

pub fn Values.is_empty(self) -> Bool {
  claim result == every value: Int { not @has(value) }

  prove if @spans.size > 0 { @has(@spans[0].low) }
  @spans.is_empty()
}

pub fn Values.overlaps(self, other: Values) -> Bool {
  claim result == any value: Int { @has(value) and other.has(value) }

  for mine in @spans {
    for theirs in other.spans {
      low = max(mine.low, theirs.low)
      if low <= min(mine.high, theirs.high) {
        prove @has(low) and other.has(low)
        return true
      }
    }
  }

  false
}

pub fn Values.intersection(self, other: Values) -> Values {
  claim every value: Int { result.has(value) == (@has(value) and other.has(value)) }

  var common = Values {}
  for mine in @spans {
    for theirs in other.spans {
      low = max(mine.low, theirs.low)
      high = min(mine.high, theirs.high)
      if low <= high { common.spans.push(Span { low, high }) }
    }
  }

  common
}

pub fn Values.complement(self) -> Values {
  claim every value: Value { result.has(value) != @has(value) }

  var rest = Values.between(0, largest)
  for span in @spans {
    var outside = Values.between(0, span.low - 1)
    if span.high < largest {
      outside.spans.push(Span { low: span.high + 1, high: largest })
    }

    rest = rest.intersection(outside)
  }

  rest
}

pub fn Values.without(self, other: Values) -> Values {
  claim every value: Value { result.has(value) == (@has(value) and not other.has(value)) }

  @intersection(other.complement())
}

// Spans that touch are joined, and the result's spans are in order.
pub fn Values.union(self, other: Values) -> Values {
  claim every value: Value { result.has(value) == (@has(value) or other.has(value)) }

  @complement().intersection(other.complement()).complement()
}
