// Reads one cell of a species file, as the values that its plant can have.
import ./amounts { Unit }
import ./cell_states
import ./months
import ./species { Recorded, Trait, absent, present }
import ./species_file { Mistake }
import ./values { Values }
import ./vocabulary
import ./words

// A cell that says something about its plant, which is a position among the plants.
pub data Cell { plant: Size, line: Int, text: Text }

pub fn read(column_trait: Trait, cell: Cell) -> Recorded {
  claim if succeeds { column_trait.can_have_all(result) }

  // A flora's "-5 m" is up to 5 m, but "-20 C" is below zero, and no value is.
  if column_trait.kind is not :measured(:count | :length(_)) and has_minus(cell.text) {
    fail Mistake {
      line: cell.line,
      message: "{column_trait.name} is “{cell.text}”, but a number can't be negative",
    }
  }

  listed = if column_trait.kind is :states(_) | :months { cell_states.split(cell.text) } else { [] }
  (found, expected): (Values?, Str) = match column_trait.kind {
    :presence => (read_presence(cell.text), "yes or no, like others in its column")
    :months => (read_months(cell.text), "months such as June-October, like others in its column")
    :measured(:count) => {
      (
        read_amounts(cell.text, :count),
        "a count such as 4-5, or a heading with a unit such as (cm)",
      )
    }
    :measured(unit) => (read_amounts(cell.text, unit), "a number or a range such as 1.5-3")
    :states(states) => (cell_states.values_of(states, listed), "plain words such as white/pink")
  }

  if found is not none and cell_states.mixes_denial(listed, column_trait.kind) {
    fail Mistake {
      line: cell.line,
      message: "{column_trait.name} is “{cell.text}”, but a denial has to be of one state, with nothing else in its cell",
    }
  }

  named = column_trait.with_kinds(found else Values {})
  is_denied = found is not none and listed.any(one => one.is_denied)

  recorded = if found is not none and cell_states.gives_only_exception(cell.text, listed) {
    column_trait.other_than(Values {})
  } else if is_denied {
    column_trait.other_than(named)
  } else {
    named
  }

  Recorded.of(recorded) else fail Mistake {
    line: cell.line,
    message: "{column_trait.name} is “{cell.text}”, but expected {expected}",
  }
}

// Does the cell, or one of its alternatives, begin with a dash and a number?
fn has_minus(text: Str) -> Bool {
  words.split(text).split_where(word => word.text is "," | ";" | "or").any(alternative => {
    alternative.first() is some(first) and words.is_dash(text[first.start..first.end])
  })
}

pub fn is_amount(text: Str) -> Bool {
  read_amounts(text, :count) is not none or read_amounts(text, :length(:metre)) is not none
}

fn read_amounts(text: Str, unit: Unit) -> Values? {
  // The mark would otherwise be dropped, and 6' be taken for 6 of the heading's unit.
  written = alternatives(text.replace("'", " ft ").replace("’", " ft "))
  (try amounts.read(written, unit, needs_unit: false)).values()
}

// In a cell, a comma or a semicolon means "or".
fn alternatives(text: Str) -> List<Text> {
  words.texts(text.trim_suffix(".")).map(word => if word is "," | ";" { "or" } else { word })
}

pub fn says_yes(text: Str) -> Bool {
  cell_states.split(text)
    .any(one => not one.is_denied and one.words.size == 1 and vocabulary.is_yes(one.words[0].text))
}

pub fn read_presence(text: Str) -> Values? {
  claim if result is some(read) {
    every value: Int {
      if read.has(value) { value <= present }
    }
  }

  written = text.lower_ascii().replace("not present", "absent").replace("never present", "absent")
  var found = Values {}, is_hedged = false
  for word in alternatives(written) {
    match word {
      _ if vocabulary.is_yes(word) => found = found.union(Values.only(present))
      _ if vocabulary.is_no(word) => found = found.union(Values.only(absent))
      _ if vocabulary.is_hedge(word) => is_hedged = true
      else => if word is not "or" | "and" { return none }
    }
  }

  // Thorns that are "rarely present" are absent the rest of the time.
  if is_hedged and not found.is_empty() { Values.between(absent, present) } else { found }
}

// Returns the months that the cell names, whether or not it denies them.
pub fn read_months(text: Str) -> Values? {
  written = months.texts(words.split(text)).filter(word => not vocabulary.is_cell_denial(word))
  months.read(
    written.filter(word => word is not "," | ";" | "or" | "and" and not vocabulary.is_hedge(word)),
    needs_or: false,
  )
}
