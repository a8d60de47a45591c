// What a path's statements add up to, and which plants that leaves possible.
import ./species { Plant, Recorded, TraitId }
import ./specimen { Condition, Either, Record, Specimen, lowest_specimen }
import ./values { Value, Values, largest }

// Says that a specimen's value for one trait is among these, or else that it meets one of the other
// conditions. Only the opposite of a description of several traits has any of those.
pub data Statement { trait_id: TraitId, allowed: Values, or_else: List<Condition> = [] }

pub fn Statement.conditions(self) -> Either {
  claim every one: Specimen { one.meets(result) == @fits(one) }
  claim every one: Specimen, record: Record {
    one.may_meet(record, result) == (@fits(one) or not @is_known(record))
  }

  [Condition { trait_id: @trait_id, allowed: @allowed }] + @or_else
}

pub spec fn Statement.fits(self, one: Specimen) -> Bool {
  @allowed.has(one.value(@trait_id))
    or any condition in @or_else { condition.allowed.has(one.value(condition.trait_id)) }
}

// The record has every trait that it speaks of.
pub spec fn Statement.is_known(self, record: Record) -> Bool {
  record.has(@trait_id) and every condition in @or_else { record.has(condition.trait_id) }
}

pub spec fn is_known_to_fail(plant: Plant, one: Specimen, statements: [Statement]) -> Bool {
  any statement in statements { statement.is_known(plant.record) and not statement.fits(one) }
}

// The specimen is one that the plant's record allows, and the statements don't rule it out.
pub spec fn gets_past(plant: Plant, one: Specimen, statements: [Statement]) -> Bool {
  one.is_of(plant.record) and not is_known_to_fail(plant, one, statements)
}

pub spec fn could_be(plant: Plant, statements: [Statement]) -> Bool {
  any one: Specimen { gets_past(plant, one, statements) }
}

// The statements don't contradict each other.
pub spec fn can_all_hold(statements: [Statement]) -> Bool {
  any one: Specimen {
    every statement in statements { statement.fits(one) }
  }
}

// This goes by the statements that are about the one trait alone.
pub spec fn all_allow(statements: [Statement], trait_id: Int, value: Int) -> Bool {
  every statement in statements {
    statement.trait_id != trait_id or statement.or_else.size > 0 or statement.allowed.has(value)
  }
}

pub data Profile {
  // The values that are left for each trait that's been stated by itself.
  allowed: Map<TraitId, Values> = Map(),
  // The statements about several traits.
  eithers: List<Either> = [],
}

pub spec fn Profile.allows(self, trait_id: TraitId, value: Int) -> Bool {
  if @allowed.get(trait_id) is some(allowed) { allowed.has(value) } else { true }
}

pub spec fn Profile.allows_known(self, record: Record, one: Specimen) -> Bool {
  every trait_id, _ in record { @allows(trait_id, one.value(trait_id)) }
}

// The specimen is one that the record allows, and it's not known to fail the profile.
pub spec fn Profile.lets_past(self, record: Record, one: Specimen) -> Bool {
  one.is_of(record) and @allows_known(record, one) and one.may_meet_all(record, @eithers)
}

pub spec fn Profile.fits(self, one: Specimen) -> Bool {
  (every trait_id, allowed in @allowed { allowed.has(one.value(trait_id)) })
    and every either in @eithers { one.meets(either) }
}

pub fn gather(statements: [Statement]) -> Profile {
  claim every plant: Plant, one: Specimen {
    result.lets_past(plant.record, one) == gets_past(plant, one, statements)
  }

  claim every one: Specimen {
    result.fits(one) == every statement in statements { statement.fits(one) }
  }

  claim every trait_id: TraitId, value: Int {
    result.allows(trait_id, value) == all_allow(statements, trait_id, value)
  }

  var gathered = Profile {}
  for done, statement in statements {
    invariant every trait_id: TraitId, value: Int {
      gathered.allows(trait_id, value) == all_allow(statements[..done], trait_id, value)
    }

    invariant every record: Record, one: Specimen {
      one.may_meet_all(record, gathered.eithers) == every earlier in statements[..done] {
        earlier.or_else.is_empty() or earlier.fits(one) or not earlier.is_known(record)
      }
    }

    invariant every one: Specimen {
      (every either in gathered.eithers { one.meets(either) })
        == every earlier in statements[..done] { earlier.or_else.is_empty() or earlier.fits(one) }
    }

    if statement.or_else.is_empty() {
      gathered.allowed[statement.trait_id] = gathered.narrow(statement.trait_id, statement.allowed)
    } else {
      gathered.eithers.push(statement.conditions())
    }
  }

  gathered
}

// Returns those of the values that this profile allows for the trait.
pub fn Profile.narrow(self, trait_id: TraitId, given: Values) -> Values {
  claim every value: Int {
    result.has(value) == (given.has(value) and @allows(trait_id, value))
  }

  if @allowed.get(trait_id) is some(allowed) { allowed.intersection(given) } else { given }
}

// Returns a trait whose statements contradict each other, if there is one.
pub fn Profile.impossible_trait(self) -> TraitId? {
  claim (result is none) == every trait_id: TraitId {
    any value: Int { @allows(trait_id, value) }
  }

  for trait_id, allowed in @allowed {
    if allowed.is_empty() { return trait_id }
  }

  none
}

// Returns a trait that rules the plant out by itself, if there is one.
pub fn Profile.conflict(self, plant: Plant) -> TraitId? {
  claim (result is none) == every trait_id, recorded in plant.record {
    any value: Int { recorded.has(value) and @allows(trait_id, value) }
  }

  // Only a trait that's both stated and known can rule a plant out.
  claim if result is some(trait_id) { @allowed.has(trait_id) and plant.record.has(trait_id) }

  for trait_id, allowed in @allowed {
    if plant.record.get(trait_id) is some(recorded) and not recorded.overlaps(allowed) {
      return trait_id
    }
  }

  prove every _, recorded in plant.record { recorded.has(recorded.spans[0].low) }
  none
}

pub fn Profile.admits(self, plant: Plant) -> Bool {
  claim result == any one: Specimen { @lets_past(plant.record, one) }

  if @conflict(plant) is not none { return false }

  spec witness = @some_allowed(plant.record)
  prove witness.is_of(plant.record) and @allows_known(plant.record, witness)
  @eithers.is_empty() or specimen.can_meet(@narrow_record(plant), @eithers)
}

// Each trait has a recorded value that's allowed, if there is one.
spec fn Profile.some_allowed(self, record: Record) -> Specimen {
  opaque

  claim every trait_id, recorded in record {
    every value: Int {
      if recorded.has(value) and @allows(trait_id, value) {
        recorded.has(result.value(trait_id)) and @allows(trait_id, result.value(trait_id))
      }
    }
  }

  var lows = SpecMap<TraitId, Value>()
  for trait_id, recorded in record {
    allowed = @allowed.get(trait_id) else recorded
    lows = lows.with_entry(trait_id, common_value(recorded, allowed))
  }

  Specimen { values: lows }
}

spec fn common_value(a: Values, b: Values) -> Value {
  opaque

  claim every value: Int {
    if a.has(value) and b.has(value) { a.has(result) and b.has(result) }
  }

  for mine in a.spans {
    for theirs in b.spans {
      low = max(mine.low, theirs.low)
      if low <= min(mine.high, theirs.high) { return low }
    }
  }

  0
}

// Returns what's left of a record that has no conflict.
fn Profile.narrow_record(self, plant: Plant) -> Record {
  claim every trait_id: TraitId { result.has(trait_id) == plant.record.has(trait_id) }
  claim every trait_id, recorded in plant.record {
    every value: Int {
      result[trait_id].has(value) == (recorded.has(value) and @allows(trait_id, value))
    }
  }

  claim every one: Specimen {
    one.is_of(result) == (one.is_of(plant.record) and @allows_known(plant.record, one))
  }

  claim every one: Specimen {
    one.may_meet_all(result, @eithers) == one.may_meet_all(plant.record, @eithers)
  }

  var left = copy plant.record
  for trait_id, allowed in @allowed {
    invariant every known: TraitId { left.has(known) == plant.record.has(known) }
    invariant every known, recorded in plant.record {
      every value: Int {
        left[known].has(value)
          == (recorded.has(value) and (_rest.has(known) or @allows(known, value)))
      }
    }

    if plant.record.get(trait_id) is some(recorded) {
      left[trait_id] = Recorded(allowed.intersection(recorded))
    }
  }

  left
}

pub fn Profile.admits_any(self, plants: [Plant]) -> Bool { plants.any(plant => @admits(plant)) }

// Returns the traits that have been stated.
pub fn Profile.traits(self) -> Set<TraitId> {
  claim every trait_id, _ in @allowed { result.has(trait_id) }
  claim every either in @eithers {
    every condition in either { result.has(condition.trait_id) }
  }

  var stated = Set.of(@allowed.keys())
  for either in @eithers {
    for condition in either { stated.add(condition.trait_id) }
  }

  stated
}

// Returns those of a possible plant's recorded values for the trait that some specimen can still
// have.
pub fn Profile.values_left(self, plant: Plant, trait_id: TraitId) -> Values {
  require plant.record.has(trait_id)
  claim every one: Specimen {
    if @lets_past(plant.record, one) { result.has(one.value(trait_id)) }
  }

  var left = @narrow(trait_id, plant.record[trait_id])
  if @eithers.is_empty() { return left }

  // No condition tells apart two values of the same part.
  var parts: List<Values> = [left]
  for either in @eithers {
    for condition in either {
      if condition.trait_id == trait_id { parts = cut(parts, condition.allowed) }
    }
  }

  if parts.size == 1 { return left }

  record = @narrow_record(plant)
  for part in parts {
    if not specimen.can_meet_within(record, trait_id, part, @eithers) { left = left.without(part) }
  }

  left
}

fn cut(parts: [Values], allowed: Values) -> List<Values> {
  pieces = parts.flat_map(part => [part.intersection(allowed), part.without(allowed)])
  pieces.filter(piece => not piece.is_empty())
}

// Could anything at all be as it says?
pub fn Profile.can_hold(self) -> Bool {
  claim result == any one: Specimen { @fits(one) }

  var record = Record()
  for trait_id in @traits() { record[trait_id] = Recorded(Values.between(0, largest)) }

  prove every one: Specimen { @lets_past(record, one) == @fits(one) }
  @admits(Plant { name: "", record })
}

// Do the statements plainly rule out none of the plant's specimens? If so, the plant is possible
// after them just if it was before, which saves a search.
pub fn all_pass(plant: Plant, statements: [Statement]) -> Bool {
  claim if result {
    every one: Specimen {
      not (one.is_of(plant.record) and is_known_to_fail(plant, one, statements))
    }
  }

  claim if result {
    every before: List<Statement> {
      could_be(plant, before + statements) == could_be(plant, before)
    }
  }

  statements.all(statement => {
    specimen.is_sure(plant.record, statement.trait_id, statement.allowed)
      or statement.or_else.any(
        other => specimen.is_sure(plant.record, other.trait_id, other.allowed)
      )
  })
}

// Returns the positions of the plants that the statements don't rule out.
pub fn possible_plants(plants: [Plant], statements: [Statement]) -> List<Size> {
  claim every at, plant in plants { result.has(at) == could_be(plant, statements) }
  claim every at in result { at < plants.size }

  gathered = gather(statements)
  var possible = List<Size>()
  for at, plant in plants {
    if gathered.admits(plant) { possible.push(at) }
  }

  possible
}

// A real plant is never struck off: if one of its specimens fits every statement about the traits
// that are known, the plant is listed, whatever is said about the others.
pub proof fn a_fitting_specimen_keeps_its_plant(
  plants: [Plant],
  at: Size,
  one: Specimen,
  statements: [Statement],
) {
  require at < plants.size and one.is_of(plants[at].record)
  require every statement in statements {
    if statement.is_known(plants[at].record) { statement.fits(one) }
  }

  claim possible_plants(plants, statements).has(at)
}

// A plant stays possible if each statement speaks of a trait that's unknown for it, even if the
// statements contradict each other.
pub proof fn unknown_traits_rule_out_nothing(plants: [Plant], at: Size, statements: [Statement]) {
  require at < plants.size
  require every statement in statements { not statement.is_known(plants[at].record) }
  claim possible_plants(plants, statements).has(at)

  prove gets_past(plants[at], lowest_specimen(plants[at].record), statements)
}
