// Follows every path through a key, and flags what would mislead a volunteer.
import ./key { Key }
import ./profile { Statement, could_be }
import ./reading { Reading }
import ./species { Plant, Species }

// Plants are positions in `Species.plants`.
pub type Flag =
  // The choice ends at this plant, whose record contradicts the path.
  | contradicts_record(Size)
  // The choice ends at a name that isn't in the species file.
  | unknown_plant
  | no_description
  | leads_nowhere
  | unattached

// What's known about one choice.
pub data Finding { possible: List<Size>, flags: List<Flag> }

// There's a reading and a finding for each of the key's choices.
pub data Review { readings: List<Reading>, findings: List<Finding> }

pub fn Review.new(reviewed: Key, flora: Species) -> Review {
  claim result.findings.size == reviewed.choices.size
  claim result.readings.size == reviewed.choices.size

  // An ending is flagged as a contradiction exactly when its path rules its plant out.
  claim every choice, finding in result.findings {
    every at, plant in flora.plants {
      finding.flags.has(:contradicts_record(at))
        == (reviewed.choices[choice].leads_to == :plant(plant.name)
          and not could_be(plant, stated_along(reviewed.path_to(choice), result.readings)))
    }
  }

  readings = reviewed.choices.map(choice => reading.read(choice.text, flora.traits))
  var findings = List<Finding>()
  for choice in 0..reviewed.choices.size {
    findings.push(
      examine(reviewed, choice, stated_along(reviewed.path_to(choice), readings), flora.plants)
    )
  }

  Review { readings, findings }
}

// Returns all that these choices state.
pub fn stated_along(path: [Size], readings: [Reading]) -> List<Statement> {
  claim every statement: Statement {
    result.has(statement) == any step in path {
      any stated in readings[step].stated { stated.statement == statement }
    }
  }

  path.flat_map(step => readings[step].statements())
}

fn examine(reviewed: Key, choice: Size, statements: [Statement], plants: [Plant]) -> Finding {
  claim every at, plant in plants {
    result.flags.has(:contradicts_record(at))
      == (reviewed.choices[choice].leads_to == :plant(plant.name)
        and not could_be(plant, statements))
  }

  possible = profile.possible_plants(plants, statements)
  var flags = List<Flag>()
  match reviewed.choices[choice].leads_to {
    :plant(name) => flags = ending_flags(name, possible, plants)
    :nowhere => flags.push(:leads_nowhere)
    :pair(_) => {}
  }

  if reviewed.choices[choice].text.is_blank() { flags.push(:no_description) }
  if choice % 2 == 0 and reviewed.is_unattached(choice / 2) { flags.push(:unattached) }
  Finding { possible, flags }
}

fn ending_flags(name: Text, possible: [Size], plants: [Plant]) -> List<Flag> {
  claim every at, plant in plants {
    result.has(:contradicts_record(at)) == (plant.name == name and not possible.has(at))
  }

  var flags = List<Flag>()
  for at, plant in plants {
    if plant.name == name and not possible.has(at) { flags.push(:contradicts_record(at)) }
  }

  if not plants.any(plant => plant.name == name) { flags.push(:unknown_plant) }
  flags
}
