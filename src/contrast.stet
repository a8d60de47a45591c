// Checks that a pair's two choices divide the plants that reach it, with no overlap and no gap.
import ./profile { Statement, all_allow, could_be, possible_plants }
import ./species { Species, TraitId }

// What the path to a pair states, and what each of its choices adds.
pub data Fork { before: List<Statement>, first: List<Statement>, second: List<Statement> }

// Specimens that are as `between` says fit neither choice, and these plants have some.
pub data Gap { between: List<Statement>, plants: List<Size> }

// Could one specimen fit both choices? A choice that states nothing can't be judged.
pub fn Fork.overlaps(self) -> Bool {
  claim result
    == (@first.size > 0 and @second.size > 0 and every trait_id: TraitId {
      any value: Int { all_allow(@before + @first + @second, trait_id, value) }
    })

  if @first.is_empty() or @second.is_empty() { return false }
  profile.gather(@before + @first + @second).impossible_trait() is none
}

// Returns the plants that reach the pair, and that both of its choices rule out.
pub fn Fork.left_out(self, flora: Species) -> List<Size> {
  claim every at, plant in flora.plants {
    result.has(at)
      == (could_be(plant, @before)
        and not could_be(plant, @before + @first)
        and not could_be(plant, @before + @second))
  }

  on_first = profile.gather(@before + @first)
  on_second = profile.gather(@before + @second)
  possible_plants(flora.plants, @before).filter(at => {
    on_first.conflict(flora.plants[at]) is not none
      and on_second.conflict(flora.plants[at]) is not none
  })
}

// Finds the plants of which only some specimens fit neither choice, as when leaves of 5-15 cm meet
// "under 8 cm" and "over 10 cm". Each is in just one of the gaps.
pub fn Fork.gaps(self, flora: Species) -> List<Gap> {
  var gaps = List<Gap>(), reported = Set.of(@left_out(flora))
  for first in @first {
    for second in @second {
      between: List<Statement> = [opposite(first, flora), opposite(second, flora)]
      plants = possible_plants(flora.plants, copy @before + between).filter(at => {
        not reported.has(at) and between.all(each => flora.plants[at].record.has(each.trait_id))
      })

      reported.extend(plants)
      if not plants.is_empty() { gaps.push(Gap { between, plants }) }
    }
  }

  gaps
}

pub fn opposite(statement: Statement, flora: Species) -> Statement {
  Statement { ..statement, allowed: flora.traits[statement.trait_id].other_than(statement.allowed) }
}
