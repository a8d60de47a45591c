// What a path's statements add up to, and which plants that leaves possible.
import ./species { Plant, TraitId }
import ./values { Values }

// Says that a specimen's value for one trait is among these.
pub data Statement { trait_id: TraitId, allowed: Values }

pub spec fn all_allow(statements: [Statement], trait_id: Int, value: Int) -> Bool {
  every statement in statements {
    statement.trait_id != trait_id or statement.allowed.has(value)
  }
}

// Each trait that's in the plant's record has a recorded value that every statement allows.
pub spec fn could_be(plant: Plant, statements: [Statement]) -> Bool {
  every trait_id, recorded in plant.record {
    any value: Int {
      recorded.has(value) and all_allow(statements, trait_id, value)
    }
  }
}

// The statements don't contradict each other.
pub spec fn can_all_hold(statements: [Statement]) -> Bool {
  every trait_id: TraitId {
    any value: Int { all_allow(statements, trait_id, value) }
  }
}

// The values that are left for each trait that's been stated.
pub data Profile { allowed: Map<TraitId, Values> = Map() }

pub spec fn Profile.allows(self, trait_id: TraitId, value: Int) -> Bool {
  if @allowed.get(trait_id) is some(allowed) { allowed.has(value) } else { true }
}

pub fn gather(statements: [Statement]) -> Profile {
  claim every trait_id: TraitId, value: Int {
    result.allows(trait_id, value) == all_allow(statements, trait_id, value)
  }

  var gathered = Profile {}
  for statement in statements {
    gathered.allowed[statement.trait_id] = gathered.narrow(statement.trait_id, statement.allowed)
  }

  gathered
}

// Returns those of the values that this profile allows for the trait.
pub fn Profile.narrow(self, trait_id: TraitId, given: Values) -> Values {
  claim every value: Int {
    result.has(value) == (given.has(value) and @allows(trait_id, value))
  }

  if @allowed.get(trait_id) is some(allowed) { allowed.intersection(given) } else { given }
}

// Returns a trait whose statements contradict each other, if there is one.
pub fn Profile.impossible_trait(self) -> TraitId? {
  claim (result is none) == every trait_id: TraitId {
    any value: Int { @allows(trait_id, value) }
  }

  for trait_id, allowed in @allowed {
    if allowed.is_empty() { return trait_id }
  }

  none
}

// Returns a trait that rules the plant out, if there is one.
pub fn Profile.conflict(self, plant: Plant) -> TraitId? {
  claim (result is none) == every trait_id, recorded in plant.record {
    any value: Int { recorded.has(value) and @allows(trait_id, value) }
  }

  // Only a trait that's both stated and known can rule a plant out.
  claim if result is some(trait_id) { @allowed.has(trait_id) and plant.record.has(trait_id) }

  for trait_id, allowed in @allowed {
    if plant.record.get(trait_id) is some(recorded) and not recorded.overlaps(allowed) {
      return trait_id
    }
  }

  prove every _, recorded in plant.record { recorded.has(recorded.spans[0].low) }
  none
}

pub fn Profile.admits_any(self, plants: [Plant]) -> Bool {
  plants.any(plant => @conflict(plant) is none)
}

// Returns the positions of the plants that the statements don't rule out.
pub fn possible_plants(plants: [Plant], statements: [Statement]) -> List<Size> {
  claim every at, plant in plants { result.has(at) == could_be(plant, statements) }
  claim every at in result { at < plants.size }

  gathered = gather(statements)
  var possible = List<Size>()
  for at, plant in plants {
    if gathered.conflict(plant) is none { possible.push(at) }
  }

  possible
}

// A real plant is never struck off: if one of its specimens fits every statement about the traits
// that are known, the plant is listed, whatever is said about the others.
pub proof fn a_fitting_specimen_keeps_its_plant(
  plants: [Plant],
  at: Size,
  specimen: [Int],
  statements: [Statement],
) {
  require at < plants.size
  require every trait_id, recorded in plants[at].record {
    trait_id < specimen.size and recorded.has(specimen[trait_id])
  }

  require every statement in statements {
    if plants[at].record.has(statement.trait_id) {
      statement.allowed.has(specimen[statement.trait_id])
    }
  }

  claim possible_plants(plants, statements).has(at)
}

// Plants about which nothing known is stated stay possible, even if the statements contradict each
// other.
pub proof fn unknown_traits_rule_out_nothing(plants: [Plant], at: Size, statements: [Statement]) {
  require at < plants.size
  require every statement in statements { not plants[at].record.has(statement.trait_id) }
  claim possible_plants(plants, statements).has(at)

  prove every trait_id, recorded in plants[at].record {
    recorded.has(recorded.spans[0].low) and all_allow(statements, trait_id, recorded.spans[0].low)
  }
}
