// Reads one cell of a species file, as the values that its plant can have.
import ./amounts { Unit }
import ./cell_states { CellState }
import ./months
import ./species { Kind, Recorded, Trait, absent, present }
import ./values { Values }
import ./vocabulary
import ./words { Word }

// `plant` is a position among the plants.
pub data Cell { plant: Size, line: Int, text: Text, words: List<Word> }

pub fn Cell.new(plant: Size, line: Int, text: Str) -> Cell {
  Cell { plant, line, text, words: words.split(text) }
}

// Why a cell can't be read.
pub type Refusal = negative | unexpected(Kind) | mixed_denial

pub fn Refusal.why(self) -> Text {
  match self {
    :negative => "a number can't be negative"
    :unexpected(kind) => "expected {expected(kind)}"
    :mixed_denial => "a denial has to be of one state, with nothing else in its cell"
  }
}

fn expected(kind: Kind) -> Str {
  match kind {
    :presence => "yes or no, like others in its column"
    :months => "months such as June-October, like others in its column"
    :measured(:count) => "a count such as 4-5, or a heading with a unit such as (cm)"
    :measured(_) => "a number or a range such as 1.5-3"
    :states(_) => "plain words such as white/pink"
  }
}

pub fn Cell.read(self, column_trait: Trait) -> Recorded fails Refusal {
  claim if succeeds { column_trait.can_have_all(result) }

  kind = column_trait.kind
  listed = if kind is :states(_) | :months { @states() } else { [] }
  named = @named_values(kind, listed) else Values {}
  if @refusal(kind, listed, named) is some(refusal) { fail refusal }

  Recorded.of(allowed(column_trait, listed, named))
    else panic("a cell that names a value, and denies one at most, allows some")
}

// Returns the values that the cell names, whether or not it denies them.
fn Cell.named_values(self, kind: Kind, listed: [CellState]) -> Values? {
  match kind {
    :presence => @read_presence()
    :months => @read_months()
    :measured(unit) => @read_amounts(unit)
    :states(states) => cell_states.values_of(states, listed)
  }
}

// Returns all that the plant can be, given the values that its cell names.
fn allowed(column_trait: Trait, listed: [CellState], named: Values) -> Values {
  if cell_states.gives_only_exception(listed) { return column_trait.other_than(Values {}) }

  meant = column_trait.with_kinds(named)
  if listed.any(state => state.is_denied) { column_trait.other_than(meant) } else { meant }
}

fn Cell.refusal(self, kind: Kind, listed: [CellState], named: Values) -> Refusal? {
  // A flora's "-5 m" is up to 5 m, but "-20 C" is below zero, and no value is.
  if kind is not :measured(:count | :length(_)) and @has_minus() { return :negative }
  if named.is_empty() { return :unexpected(kind) }
  if cell_states.mixes_denial(listed, kind) { :mixed_denial } else { none }
}

// Does the cell, or one of its alternatives, begin with a dash and a number?
fn Cell.has_minus(self) -> Bool {
  @words.split_where(word => vocabulary.separates(word.text, :numbers)).any(alternative => {
    alternative.first() is some(first) and words.is_dash(@text[first.start..first.end])
  })
}

pub fn Cell.is_amount(self) -> Bool {
  @read_amounts(:count) is not none or @read_amounts(:length(:metre)) is not none
}

fn Cell.read_amounts(self, unit: Unit) -> Values? {
  // The mark would otherwise be dropped, and 6' be taken for 6 of the heading's unit.
  text = @text.replace("'", " ft ").replace("’", " ft ")
  written: List<Text> = words.texts(text.trim_suffix("."))
    .map(word => if vocabulary.separates(word, :numbers) { "or" } else { word })
  (try amounts.read(written, unit, needs_unit: false)).values()
}

pub fn Cell.states(self) -> List<CellState> { cell_states.split(@text, @words) }

pub fn Cell.says_yes(self) -> Bool {
  @states()
    .any(state => not state.is_denied and state.words is [word] and vocabulary.is_yes(word.text))
}

pub fn Cell.read_presence(self) -> Values? {
  claim if result is some(read) {
    every value: Int {
      if read.has(value) { value <= present }
    }
  }

  written = @text.lower_ascii().replace("not present", "absent").replace("never present", "absent")
  var found = Values {}, is_hedged = false
  for word in words.texts(written.trim_suffix(".")) {
    match word {
      _ if vocabulary.is_yes(word) => found = found.union(Values.only(present))
      _ if vocabulary.is_no(word) => found = found.union(Values.only(absent))
      _ if vocabulary.is_hedge(word) => is_hedged = true
      else => if not vocabulary.separates(word, :yes_or_no) { return none }
    }
  }

  // Thorns that are "rarely present" are absent the rest of the time.
  if is_hedged and not found.is_empty() { Values.between(absent, present) } else { found }
}

// Returns the months that the cell names, whether or not it denies them.
pub fn Cell.read_months(self) -> Values? {
  written = months.texts(@words)
    .filter(word => not vocabulary.is_cell_denial(word) and not vocabulary.separates(word, :months))
  months.read(written, needs_or: false)
}
