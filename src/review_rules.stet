// What a review has to say of a key. Only claims use these.
part of review

pub spec fn Review.is_right_for(self, reviewed: Key, plants: [Plant]) -> Bool {
  @readings.size == reviewed.choices.size
    and @findings.size == reviewed.choices.size
    and @pair_flags.size == reviewed.choices.size / 2
    and (every at, finding in @findings {
      is_finding_for(finding, reviewed, at, @readings, plants)
    })
    and (every pair, flags in @pair_flags {
      flags.has(:unattached) == is_cut_off(reviewed, pair)
        and is_verdict_on(flags, own_fork(reviewed, pair, @readings), plants)
    })
    and @without_ending.is_empty() == every plant in plants { has_ending(reviewed, plant) }
}

// An ending is flagged as a contradiction exactly when its path rules its plant out, and a choice
// has a mistake or a loose end exactly when it isn't sound.
pub spec fn is_finding_for(
  finding: Finding,
  reviewed: Key,
  choice: Int,
  readings: [Reading],
  plants: [Plant],
) -> Bool {
  path = way_to(reviewed.choices, choice / 2) + [choice]
  0 <= choice < reviewed.choices.size
    and finding.flags.any(flag => flag.is_fault()) != is_sound(reviewed, choice, readings, plants)
    and every at, plant in plants {
      finding.flags.has(:contradicts_record(at))
        == (reviewed.choices[choice].leads_to == :plant(plant.name)
          and not could_be(plant, said_along(path, readings)))
    }
}

// What's stated on the way to the pair, and by each of its choices.
pub spec fn own_fork(reviewed: Key, pair: Int, readings: [Reading]) -> Sides {
  Sides {
    before: said_along(way_to(reviewed.choices, pair), readings),
    first: said_along([2 * pair], readings),
    second: said_along([2 * pair + 1], readings),
  }
}

// It's a mistake or a loose end, and not just a warning.
pub spec fn Flag.is_fault(self) -> Bool { self is not :also_possible(_) | :fits_no_plant }

// The choice has words and a destination, and it contradicts neither its path nor its plant.
pub spec fn is_sound(reviewed: Key, at: Int, readings: [Reading], plants: [Plant]) -> Bool {
  way = way_to(reviewed.choices, at / 2)
  after = said_along(way + [at], readings)
  0 <= at < reviewed.choices.size
    and is_complete(reviewed.choices[at], after, plants)
    and (can_all_hold(after) or not can_all_hold(said_along(way, readings)))
}

pub spec fn is_complete(choice: Choice, statements: [Statement], plants: [Plant]) -> Bool {
  opaque
  not choice.text.is_blank() and match choice.leads_to {
    :nowhere => false
    :pair(_) => true
    :plant(name) => {
      (any plant in plants { plant.name == name })
        and every plant in plants { plant.name != name or could_be(plant, statements) }
    }
  }
}

pub spec fn is_cut_off(reviewed: Key, pair: Int) -> Bool {
  pair > 0
    and not any choice in reviewed.choices { choice.leads_to is :pair(next) and next == pair }
}

pub spec fn has_ending(reviewed: Key, plant: Plant) -> Bool {
  any choice in reviewed.choices { choice.leads_to is :plant(name) and name == plant.name }
}

// The flags report an overlap just if there's one, and name just the plants that are left out, or
// have specimens in a gap.
pub spec fn is_verdict_on(flags: [PairFlag], fork: Sides, plants: [Plant]) -> Bool {
  opaque
  flags.has(:overlap) == fork.has_overlap()
    and every at, plant in plants {
      (any flag in flags { flag is :left_out(named) and named.has(at) }) == fork.leaves_out(plant)
        and (any flag in flags { flag is :gap(gap) and gap.plants.has(at) })
          == (fork.strands(plant) and not fork.leaves_out(plant))
    }
    and every flag in flags {
      match flag {
        :left_out(named) => names_some_of(named, plants)
        :gap(gap) => names_some_of(gap.plants, plants)
        :overlap | :unattached => true
      }
    }
}

pub proof fn a_clean_pair_has_no_warning(flags: [PairFlag], fork: Sides, plants: [Plant]) {
  require is_verdict_on(flags, fork, plants) and fork.is_clean(plants)
  claim every flag in flags { flag is :unattached }

  prove every flag in flags {
    if flag is :left_out(named) { named.has(named[0]) }
  }

  prove every flag in flags {
    if flag is :gap(gap) { gap.plants.has(gap.plants[0]) }
  }
}

spec fn names_some_of(named: [Size], plants: [Plant]) -> Bool {
  named.size > 0 and every at in named { at < plants.size }
}

// All that these choices state, in order.
pub spec fn said_along(path: [Int], readings: [Reading]) -> [Statement] {
  path.flat_map(step => if 0 <= step < readings.size { readings[step].said() } else { [] })
}
