// The traits that a species file describes, and each plant's record of them.
import unicode
import ./amounts { Unit }
import ./months
import ./values { Value, Values, largest }

// A position in `Species.traits`.
pub type TraitId = Size

pub data State {
  name: Text,
  words: List<Text>,
  // The states that are kinds of this one, as "finely toothed" is of "toothed". A state's own value
  // stands for the specimens that have it, but have none of those kinds.
  kinds: Values = Values {},
  // No cell names it, except to deny it.
  is_only_denied: Bool = false,
  // Some cell denies it, so that cell's plant may have a state that no cell names.
  is_ever_denied: Bool = false,
  // Each of the words for no names it, as in a column of "none", "absent" and "curved".
  means_no: Bool = false,
}

pub type Kind =
  // Such as a colour. A value is a position in the list, and any higher one is some other state.
  | states(List<State>)
  // Such as thorns, whose values are `absent` and `present`.
  | presence
  // Such as when it flowers. There are no values but the twelve months.
  | months
  | measured(Unit)

pub const absent = 0
pub const present = 1

// `words` are the words of the name that matter, with the part of the plant first.
pub data Trait { name: Text, words: List<Text>, kind: Kind }

// All that a plant's specimens can be, for one trait.
pub type Recorded = Values where it.spans.size > 0

// A trait that's unknown for this plant isn't in its record.
pub data Plant { name: Text, record: Map<TraitId, Recorded> }

pub type Species { pub readonly traits: List<Trait>, pub readonly plants: List<Plant> }
  claim every plant in @plants { is_record_of(plant, @traits) }

// The record has only these traits, and only values that they can have. So a statement and its
// opposite cover all of it.
pub spec fn is_record_of(plant: Plant, traits: [Trait]) -> Bool {
  every trait_id, recorded in plant.record {
    trait_id < traits.size and traits[trait_id].can_have_all(recorded)
  }
}

pub spec fn Trait.can_have(self, value: Int) -> Bool {
  match @kind {
    :presence => value == absent or value == present
    :months => 0 <= value < 12
    :states(_) | :measured(_) => 0 <= value <= largest
  }
}

pub spec fn Trait.can_have_all(self, given: Values) -> Bool {
  every value: Int {
    if given.has(value) { @can_have(value) }
  }
}

pub fn Species.new(take traits: List<Trait>, take plants: List<Plant>) -> Species {
  proved require every plant in plants { is_record_of(plant, traits) }

  Species { traits, plants }
}

pub fn name_key(name: Str) -> Text { unicode.name_key(name) }

// Returns the states that are kinds of these.
pub fn kinds_of(states: [State], general: Values) -> Values {
  claim every value: Value {
    result.has(value) == any at, state in states { general.has(at) and state.kinds.has(value) }
  }

  var kinds = Values {}
  for at, state in states {
    if not state.kinds.is_empty() and general.overlaps(Values.only(at)) {
      kinds = kinds.union(state.kinds)
    }
  }

  kinds
}

// Returns all that's meant by naming these values, in a cell or in a description.
pub fn Trait.with_kinds(self, named: Values) -> Values {
  if @kind is :states(states) { named.union(kinds_of(states, named)) } else { named }
}

// Returns the values that the trait can have, apart from these.
pub fn Trait.other_than(self, excluded: Values) -> Values {
  claim every value: Int {
    result.has(value) == (@can_have(value) and not excluded.has(value))
  }

  match @kind {
    :presence => Values.between(absent, present).without(excluded)
    :months => months.year().without(excluded)
    :states(_) | :measured(_) => excluded.complement()
  }
}

// Writes the values as in "white or pink", or "5–10 cm".
pub fn Trait.show(self, shown: Values) -> Text {
  if shown.is_empty() { return "impossible" }
  if @kind is not :months and @other_than(shown).is_empty() { return "of any kind" }

  match @kind {
    :presence => if shown.overlaps(Values.only(present)) { "present" } else { "absent" }
    :months => months.show(shown)
    :measured(unit) => amounts.show(shown, unit)
    :states(states) if shown.overlaps(Values.only(largest)) => {
      "not {state_names(states, shown.complement())}"
    }
    :states(states) => {
      excepted = kinds_of(states, shown).without(shown)
      names = state_names(states, shown)
      if excepted.is_empty() { names } else { "{names} but not {state_names(states, excepted)}" }
    }
  }
}

// Writes the values with the trait's name, as in "flower colour white or pink".
pub fn Trait.describe(self, shown: Values) -> Text { "{@name} {@show(shown)}" }

// A state's kinds go without saying.
fn state_names(states: [State], shown: Values) -> Text {
  general = shown.without(kinds_of(states, shown))
  var names = List<Text>()
  for value, state in states {
    if general.overlaps(Values.only(value)) { names.push(state.name) }
  }

  names.join(" or ")
}
