// Reads one cell of a species file, as the values that its plant can have.
import ./amounts { Unit }
import ./cell_states { CellState }
import ./months
import ./species { Recorded, Trait, absent, present }
import ./species_file { Mistake }
import ./values { Values }
import ./vocabulary
import ./words { Word }

// `plant` is a position among the plants.
pub data Cell { plant: Size, line: Int, text: Text, words: List<Word> }

pub fn Cell.new(plant: Size, line: Int, text: Str) -> Cell {
  Cell { plant, line, text, words: words.split(text) }
}

pub fn read(column_trait: Trait, cell: Cell) -> Recorded {
  claim if succeeds { column_trait.can_have_all(result) }

  // A flora's "-5 m" is up to 5 m, but "-20 C" is below zero, and no value is.
  if column_trait.kind is not :measured(:count | :length(_)) and cell.has_minus() {
    fail Mistake {
      line: cell.line,
      message: "{column_trait.name} is “{cell.text}”, but a number can't be negative",
    }
  }

  listed = if column_trait.kind is :states(_) | :months { cell.states() } else { [] }
  (found, expected): (Values?, Str) = match column_trait.kind {
    :presence => (cell.read_presence(), "yes or no, like others in its column")
    :months => (cell.read_months(), "months such as June-October, like others in its column")
    :measured(:count) => {
      (cell.read_amounts(:count), "a count such as 4-5, or a heading with a unit such as (cm)")
    }
    :measured(unit) => (cell.read_amounts(unit), "a number or a range such as 1.5-3")
    :states(states) => (cell_states.values_of(states, listed), "plain words such as white/pink")
  }

  if found is not none and cell_states.mixes_denial(listed, column_trait.kind) {
    fail Mistake {
      line: cell.line,
      message: "{column_trait.name} is “{cell.text}”, but a denial has to be of one state, with nothing else in its cell",
    }
  }

  named = column_trait.with_kinds(found else Values {})
  is_denied = found is not none and listed.any(one => one.is_denied)

  recorded = if found is not none and cell_states.gives_only_exception(cell.text, listed) {
    column_trait.other_than(Values {})
  } else if is_denied {
    column_trait.other_than(named)
  } else {
    named
  }

  Recorded.of(recorded) else fail Mistake {
    line: cell.line,
    message: "{column_trait.name} is “{cell.text}”, but expected {expected}",
  }
}

// Does the cell, or one of its alternatives, begin with a dash and a number?
fn Cell.has_minus(self) -> Bool {
  @words.split_where(word => vocabulary.separates(word.text, :numbers)).any(alternative => {
    alternative.first() is some(first) and words.is_dash(@text[first.start..first.end])
  })
}

pub fn Cell.is_amount(self) -> Bool {
  @read_amounts(:count) is not none or @read_amounts(:length(:metre)) is not none
}

fn Cell.read_amounts(self, unit: Unit) -> Values? {
  // The mark would otherwise be dropped, and 6' be taken for 6 of the heading's unit.
  text = @text.replace("'", " ft ").replace("’", " ft ")
  written: List<Text> = words.texts(text.trim_suffix("."))
    .map(word => if vocabulary.separates(word, :numbers) { "or" } else { word })
  (try amounts.read(written, unit, needs_unit: false)).values()
}

pub fn Cell.states(self) -> List<CellState> { cell_states.split(@text, @words) }

pub fn Cell.says_yes(self) -> Bool {
  @states()
    .any(state => not state.is_denied and state.words is [word] and vocabulary.is_yes(word.text))
}

pub fn Cell.read_presence(self) -> Values? {
  claim if result is some(read) {
    every value: Int {
      if read.has(value) { value <= present }
    }
  }

  written = @text.lower_ascii().replace("not present", "absent").replace("never present", "absent")
  var found = Values {}, is_hedged = false
  for word in words.texts(written.trim_suffix(".")) {
    match word {
      _ if vocabulary.is_yes(word) => found = found.union(Values.only(present))
      _ if vocabulary.is_no(word) => found = found.union(Values.only(absent))
      _ if vocabulary.is_hedge(word) => is_hedged = true
      else => if not vocabulary.separates(word, :yes_or_no) { return none }
    }
  }

  // Thorns that are "rarely present" are absent the rest of the time.
  if is_hedged and not found.is_empty() { Values.between(absent, present) } else { found }
}

// Returns the months that the cell names, whether or not it denies them.
pub fn Cell.read_months(self) -> Values? {
  written = months.texts(@words)
    .filter(word => not vocabulary.is_cell_denial(word) and not vocabulary.separates(word, :months))
  months.read(written, needs_or: false)
}
