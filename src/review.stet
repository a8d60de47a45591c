// Follows every path through a key, and flags what would mislead a volunteer.
part review_rules

import ./contrast { Fork, Gap, Sides }
import ./key { Choice, Key, way_to }
import ./profile { Statement, can_all_hold, could_be }
import ./reading { Reading }
import ./species { Plant, Species, TraitId }
import ./term_phrase { Definition }
import ./terms { Glossary }

// Plants are positions in `Species.plants`.
pub type Flag =
  // The choice ends at this plant, whose record contradicts the path.
  | contradicts_record(Size)
  // The choice ends at a name that isn't in the species file.
  | unknown_plant
  // The choice ends at one plant, but its path doesn't rule out these others.
  | also_possible(List<Size>)
  // Nothing can be as both this choice and the path to it say. It has the trait, if one is enough.
  | contradicts_path(TraitId?)
  | fits_no_plant
  | no_description
  | leads_nowhere

pub type PairFlag = overlap | left_out(List<Size>) | gap(Gap) | unattached

// What's known about one choice.
pub data Finding { possible: List<Size>, flags: List<Flag> }

pub data Review {
  glossary: Glossary,
  // These have an item for each of the key's choices.
  readings: List<Reading>,
  findings: List<Finding>,
  // This has one for each pair.
  pair_flags: List<List<PairFlag>>,
  // The plants that no choice ends at.
  without_ending: List<Size>,
}

pub fn Review.new(reviewed: Key, flora: Species) -> Review {
  claim result.is_right_for(reviewed, flora.plants)
  claim result.glossary == Glossary.new(reviewed.terms, flora.traits)
  claim every at, choice in reviewed.choices {
    if at % 2 == 0 or not reading.refers_above(choice.text) {
      result.readings[at] == reading.read(choice.text, flora.traits, result.glossary.definitions)
    }
  }

  claim every at, choice in reviewed.choices {
    known = result.glossary.definitions
    if at % 2 == 1 {
      result.readings[at]
        == reading.read_second(choice.text, result.readings[at - 1], flora.traits, known)
    }
  }

  glossary = Glossary.new(reviewed.terms, flora.traits)
  readings = read_choices(reviewed, flora, glossary.definitions)
  judge(reviewed, flora, glossary, readings)
}

fn judge(
  reviewed: Key,
  flora: Species,
  take glossary: Glossary,
  take readings: List<Reading>,
) -> Review {
  require readings.size == reviewed.choices.size
  claim result.is_right_for(reviewed, flora.plants)
  claim result.glossary == old glossary and result.readings == old readings

  var findings = List<Finding>()
  for choice in 0..reviewed.choices.size {
    path = reviewed.path_to(choice)
    var finding = examine(reviewed.choices[choice], stated_along(path, readings), flora.plants)
    if dead_end(path, readings, flora.plants) is some(flag) { finding.flags.push(flag) }
    findings.push(finding)
  }

  var pair_flags = List<List<PairFlag>>()
  for pair in 0..reviewed.pair_count() {
    fork = fork_at(reviewed, pair, readings)
    pair_flags.push(examine_pair(fork, reviewed.is_unattached(pair), flora))
  }

  Review {
    glossary,
    readings,
    findings,
    pair_flags,
    without_ending: without_ending(reviewed, flora.plants),
  }
}

pub fn read_choices(reviewed: Key, flora: Species, known: [Definition]) -> List<Reading> {
  var readings = List<Reading>()
  for at, choice in reviewed.choices {
    readings.push(
      if at % 2 == 0 {
        reading.read(choice.text, flora.traits, known)
      } else {
        reading.read_second(choice.text, readings[at - 1], flora.traits, known)
      }
    )
  }

  readings
}

pub fn fork_at(reviewed: Key, pair: Size, readings: [Reading]) -> Fork {
  claim result.sides() == own_fork(reviewed, pair, readings)

  path = reviewed.path_to(2 * pair)
  Fork {
    before: stated_along(path[..path.size - 1], readings),
    first: readings[2 * pair].statements(),
    second: readings[2 * pair + 1].statements(),
  }
}

// Returns all that these choices state.
pub fn stated_along(path: [Size], readings: [Reading]) -> List<Statement> {
  claim result == said_along(path, readings)
  claim every statement: Statement {
    result.has(statement) == any step in path {
      any stated in readings[step].stated { stated.statement == statement }
    }
  }

  path.flat_map(step => readings[step].statements())
}

fn examine(choice: Choice, statements: [Statement], plants: [Plant]) -> Finding {
  claim every at, plant in plants {
    result.flags.has(:contradicts_record(at))
      == (choice.leads_to == :plant(plant.name) and not could_be(plant, statements))
  }

  claim result.flags.any(flag => flag.is_fault()) == not is_complete(choice, statements, plants)

  possible = profile.possible_plants(plants, statements)
  var flags = List<Flag>()
  match choice.leads_to {
    :plant(name) => flags = ending_flags(name, possible, plants)
    :nowhere => flags.push(:leads_nowhere)
    :pair(_) => {}
  }

  if choice.text.is_blank() { flags.push(:no_description) }
  Finding { possible, flags }
}

fn ending_flags(name: Text, possible: [Size], plants: [Plant]) -> List<Flag> {
  claim every at, plant in plants {
    result.has(:contradicts_record(at)) == (plant.name == name and not possible.has(at))
  }

  claim result.any(flag => flag.is_fault())
    == (plants.all(plant => plant.name != name)
      or any at, plant in plants { plant.name == name and not possible.has(at) })

  var flags = List<Flag>()
  for at, plant in plants {
    if plant.name == name and not possible.has(at) { flags.push(:contradicts_record(at)) }
  }

  if not plants.any(plant => plant.name == name) { flags.push(:unknown_plant) }

  others = possible.filter(at => plants[at].name != name)
  if flags.is_empty() and not others.is_empty() { flags.push(:also_possible(others)) }
  flags
}

// Flags the choice that comes last in the path, if it's the first that nothing can get past.
fn dead_end(path: [Size], readings: [Reading], plants: [Plant]) -> Flag? {
  require path.size > 0
  claim result is not some(:contradicts_record(_))
  claim (result is some(flag) and flag.is_fault())
    == (not can_all_hold(said_along(path, readings))
      and can_all_hold(said_along(path[..path.size - 1], readings)))

  after = profile.gather(stated_along(path, readings))
  can_hold = after.can_hold()
  if can_hold and after.admits_any(plants) { return none }

  before = profile.gather(stated_along(path[..path.size - 1], readings))
  if not before.can_hold() { return none }
  if not can_hold { return :contradicts_path(after.impossible_trait()) }
  if before.admits_any(plants) { :fits_no_plant } else { none }
}

fn examine_pair(fork: Fork, is_unattached: Bool, flora: Species) -> List<PairFlag> {
  claim is_verdict_on(result, fork.sides(), flora.plants)
  claim result.has(:unattached) == is_unattached

  var flags = List<PairFlag>()
  if fork.overlaps() { flags.push(:overlap) }

  left_out = fork.left_out(flora)
  if not left_out.is_empty() { flags.push(:left_out(left_out)) }
  for gap in fork.gaps(flora) { flags.push(:gap(gap)) }
  if is_unattached { flags.push(:unattached) }
  flags
}

fn without_ending(reviewed: Key, plants: [Plant]) -> List<Size> {
  claim every at, plant in plants { result.has(at) == not has_ending(reviewed, plant) }
  claim every at in result { at < plants.size }

  endings = Set.of(reviewed.choices.map(choice => choice.leads_to))
  everyone: List<Size> = List.filled_by(plants.size, at => at)
  everyone.filter(at => not endings.has(:plant(plants[at].name)))
}
