// Checks that a pair's two choices divide the plants that reach it, with no overlap and no gap.
import ./profile { Statement, can_all_hold, could_be, gets_past, is_known_to_fail, possible_plants }
import ./species { Plant, Species }
import ./specimen { Record, Specimen }

// What the path to a pair states, and what each of its choices adds.
pub data Fork { before: List<Statement>, first: List<Statement>, second: List<Statement> }

// A Fork as claims see it, with no limit on the size of its lists.
pub spec data Sides { before: List<Statement>, first: List<Statement>, second: List<Statement> }

pub spec fn Fork.sides(self) -> Sides { Sides { before: @before, first: @first, second: @second } }

// Specimens that are as `between` says fit neither choice, and these plants have some.
pub data Gap { between: List<Statement>, plants: List<Size> }

pub spec fn is_in_any(gaps: [Gap], plant: Size) -> Bool {
  any gap in gaps { gap.plants.has(plant) }
}

// One specimen could fit both choices. A choice that states nothing can't be judged.
pub spec fn Sides.has_overlap(self) -> Bool {
  opaque
  @first.size > 0 and @second.size > 0 and can_all_hold(@before + @first + @second)
}

// The plant reaches the pair, and both choices rule it out.
pub spec fn Sides.leaves_out(self, plant: Plant) -> Bool {
  opaque
  could_be(plant, @before)
    and not could_be(plant, @before + @first)
    and not could_be(plant, @before + @second)
}

// Some specimen of the plant reaches the pair, and is known to fail a statement of each choice.
pub spec fn Sides.strands(self, plant: Plant) -> Bool {
  opaque
  any first in @first {
    any second in @second { can_fail_both(plant, @before, first, second) }
  }
}

pub spec fn can_fail_both(plant: Plant, before: [Statement], a: Statement, b: Statement) -> Bool {
  opaque
  a.is_known(plant.record) and b.is_known(plant.record) and any one: Specimen {
    gets_past(plant, one, before) and not a.fits(one) and not b.fits(one)
  }
}

// Both choices state something, and the pair has no overlap, no plant left out and no gap.
pub spec fn Sides.is_clean(self, plants: [Plant]) -> Bool {
  opaque
  @first.size > 0
    and @second.size > 0
    and not @has_overlap()
    and every plant in plants { not @leaves_out(plant) and not @strands(plant) }
}

// The statements are about one trait. No value fits both, and one of them fits any value that a
// plant's record and the path allow.
pub spec fn divide(plants: [Plant], before: [Statement], a: Statement, b: Statement) -> Bool {
  a.trait_id == b.trait_id
    and a.or_else.is_empty()
    and b.or_else.is_empty()
    and (every value: Int { not (a.allowed.has(value) and b.allowed.has(value)) })
    and every plant in plants {
      every one: Specimen {
        if plant.record.has(a.trait_id) and gets_past(plant, one, before) {
          a.fits(one) or b.fits(one)
        }
      }
    }
}

pub proof fn dividing_is_clean(plants: [Plant], before: [Statement], a: Statement, b: Statement) {
  require divide(plants, before, a, b)
  claim Sides { before, first: [a], second: [b] }.is_clean(plants)
}

pub fn Fork.overlaps(self) -> Bool {
  claim result == @sides().has_overlap()

  if @first.is_empty() or @second.is_empty() { return false }
  profile.gather(@before + @first + @second).can_hold()
}

pub fn Fork.left_out(self, flora: Species) -> List<Size> {
  claim every at, plant in flora.plants { result.has(at) == @sides().leaves_out(plant) }
  claim every at in result { at < flora.plants.size }

  on_first = profile.gather(@before + @first)
  on_second = profile.gather(@before + @second)
  on_the_way = profile.gather(@before)
  everyone: List<Size> = List.filled_by(flora.plants.size, at => at)
  prove every plant in flora.plants {
    (any one: Specimen { on_the_way.lets_past(plant.record, one) }) == could_be(plant, @before)
      and (any one: Specimen { on_first.lets_past(plant.record, one) })
        == could_be(plant, @before + @first)
      and (any one: Specimen { on_second.lets_past(plant.record, one) })
        == could_be(plant, @before + @second)
  }

  everyone.filter(at => {
    plant = flora.plants[at]
    not (profile.all_pass(plant, @first) or profile.all_pass(plant, @second))
      and on_the_way.admits(plant)
      and not (on_first.admits(plant) or on_second.admits(plant))
  })
}

// Finds the plants of which only some specimens fit neither choice, as when leaves of 5-15 cm meet
// "under 8 cm" and "over 10 cm". Each is in just one of the gaps.
pub fn Fork.gaps(self, flora: Species) -> List<Gap> {
  claim every at, plant in flora.plants {
    is_in_any(result, at) == (@sides().strands(plant) and not @sides().leaves_out(plant))
  }

  claim every gap in result { gap.plants.size > 0 }
  claim every at: Size {
    if is_in_any(result, at) { at < flora.plants.size }
  }

  without_repeats(@every_gap(flora), @left_out(flora))
}

fn Fork.every_gap(self, flora: Species) -> List<Gap> {
  claim every at, plant in flora.plants { is_in_any(result, at) == @sides().strands(plant) }
  claim every at: Size {
    if is_in_any(result, at) { at < flora.plants.size }
  }

  var gaps = List<Gap>()
  for first in @first {
    for second in @second { gaps.push(gap_between(@before, first, second, flora)) }
  }

  gaps
}

// Keeps each plant in just its first gap, and in none if it has been reported.
fn without_repeats(gaps: [Gap], already_reported: [Size]) -> List<Gap> {
  claim every at: Size {
    is_in_any(result, at) == (is_in_any(gaps, at) and not already_reported.has(at))
  }

  claim every gap in result { gap.plants.size > 0 }

  var kept = List<Gap>(), reported = Set.of(already_reported)
  for done, gap in gaps {
    invariant every at: Size {
      reported.has(at) == (already_reported.has(at) or is_in_any(gaps[..done], at))
    }

    invariant every at: Size {
      is_in_any(kept, at) == (is_in_any(gaps[..done], at) and not already_reported.has(at))
    }

    plants = gap.plants.filter(at => not reported.has(at))
    reported.extend(plants)
    if not plants.is_empty() { kept.push(Gap { ..gap, plants }) }
  }

  kept
}

fn gap_between(before: [Statement], first: Statement, second: Statement, flora: Species) -> Gap {
  claim every at, plant in flora.plants {
    result.plants.has(at) == can_fail_both(plant, before, first, second)
  }

  claim every at in result.plants { at < flora.plants.size }

  between = opposites(first, flora) + opposites(second, flora)
  plants = possible_plants(flora.plants, copy before + between).filter(at => {
    between.all(statement => flora.plants[at].record.has(statement.trait_id))
  })

  Gap { between, plants }
}

// Returns what's true of a specimen that fails the statement, with an item for each of its traits.
pub fn opposites(statement: Statement, flora: Species) -> List<Statement> {
  claim result.size == statement.or_else.size + 1 and result[0].trait_id == statement.trait_id
  claim every value: Int {
    result[0].allowed.has(value)
      == (flora.traits[statement.trait_id].can_have(value) and not statement.allowed.has(value))
  }

  claim every opposite in result { opposite.or_else.is_empty() }
  claim every record: Record {
    statement.is_known(record) == every opposite in result { record.has(opposite.trait_id) }
  }

  claim every plant in flora.plants {
    every one: Specimen {
      if one.is_of(plant.record) and statement.is_known(plant.record) {
        is_known_to_fail(plant, one, result) == statement.fits(one)
      }
    }
  }

  statement.conditions().map(condition => Statement {
    trait_id: condition.trait_id,
    allowed: flora.traits[condition.trait_id].other_than(condition.allowed),
  })
}

// Nobody is stuck at a pair with no warning: if a specimen reaches it, and fails each choice in a
// trait that's known for its plant, then that plant is left out or is in a gap.
pub proof fn a_stuck_specimen_is_reported(fork: Fork, plant: Plant, one: Specimen) {
  require gets_past(plant, one, fork.before)
  require is_known_to_fail(plant, one, fork.first)
  require is_known_to_fail(plant, one, fork.second)
  claim fork.sides().strands(plant)
}
