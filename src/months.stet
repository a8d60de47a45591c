// Months, such as "June to October" and "Nov-Feb", as sets of values. January is 0.
import ./values { Values }
import ./vocabulary
import ./words { Word }

pub type Month = Int where 0 <= it <= 11

const names: [Str; 12] = [
  "january", "february", "march", "april", "may", "june", "july", "august", "september",
  "october", "november", "december",
]

pub fn year() -> Values { Values.between(0, 11) }

pub fn named(word: Str) -> Month? {
  spelling: Str = if word == "sept" { "sep" } else { word }
  Month.of(try names.find_where(name => spelling == name or spelling == name[..3]))
}

pub fn range(first: Month, last: Month) -> Values {
  // Going round the calendar from the first month, these are met no later than the last.
  claim every month: Month {
    result.has(month) == ((month - first + 12) % 12 <= (last - first + 12) % 12)
  }

  claim every value: Int {
    if result.has(value) { value < 12 }
  }

  if first <= last {
    Values.between(first, last)
  } else {
    Values.between(0, last).union(Values.between(first, 11))
  }
}

// Returns the words' texts, with "to" for the dash in "June-October" but not in "June-flowering".
pub fn texts(written: [Word]) -> List<Text> {
  var found = List<Text>()
  for at, word in written {
    if word.follows_dash
        and at > 0
        and named(written[at - 1].text) is not none
        and (named(word.text) is not none or vocabulary.is_hedge(word.text)) {
      found.push("to")
    }

    found.push(word.text)
  }

  found
}

// Reads words such as "march or june to oct". The "or" may be left out, unless `needs_or` is set.
pub fn read(written: [Text], needs_or: Bool) -> Values? {
  claim if result is some(read) {
    every value: Int {
      if read.has(value) { value < 12 }
    }
  }

  var found = Values {}, previous: Month? = none, joint: Str? = none
  for word in written {
    if word is "or" | "nor" | "to" {
      if previous is none or joint is not none { return none }
      joint = word
      continue
    }

    month = try named(word)
    if needs_or and previous is not none and joint is none { return none }
    found = found.union(range(if joint is some("to") { try previous } else { month }, month))
    (previous, joint) = (month, none)
  }

  if previous is none or joint is not none { none } else { found }
}

// Writes the months in the words that `read` takes. A run of three or more is a range, which has
// the place in the calendar of its first month.
pub fn show(shown: Values) -> Text {
  if year().without(shown).is_empty() { return "{names[0]} to {names[11]}" }

  var parts = List<Text>()
  for month in 0..12 {
    if not shown.overlaps(Values.only(month)) { continue }

    (before, after) = (run_size(shown, month, -1) - 1, run_size(shown, month, 1) - 1)
    if before + after < 2 {
      parts.push(names[month])
    } else if before == 0 {
      parts.push("{names[month]} to {names[(month + after) % 12]}")
    }
  }

  parts.join(" or ")
}

// Counts the months in a row that are in the set, going from this one by steps of 1 or -1.
fn run_size(set: Values, month: Month, step: Int) -> Int {
  var size = 0
  while size < 12 and set.overlaps(Values.only((month + step * size).floor_mod(12))) { size += 1 }
  size
}
