// Suggests the pair that divides the remaining plants most evenly.
import unicode
import ./amounts { Unit }
import ./profile { Profile, Statement }
import ./reading
import ./species { Species, TraitId }
import ./values { Span, Value, Values }

// A plant that's variable or unknown for the trait is counted on both sides.
pub data Side { text: Text, plant_count: Int }
pub data Suggestion { first: Side, second: Side }

data Split { trait_id: TraitId, first: Values, second: Values, first_count: Int, second_count: Int }

// Up to this many states, every way to group them is tried.
const max_states_to_search = 8

// Returns none if no trait would leave fewer plants on both sides.
pub fn best(flora: Species, statements: [Statement]) -> Suggestion? {
  remaining = profile.possible_plants(flora.plants, statements)
  gathered = profile.gather(statements)
  var splits = List<Split>()
  for trait_id in 0..flora.traits.size { splits += splits_by(trait_id, flora, remaining, gathered) }

  splits.retain(split => max(split.first_count, split.second_count) < remaining.size)
  splits.sort_by(
    split => (max(split.first_count, split.second_count), split.first_count + split.second_count)
  )
  for split in splits {
    first =
      wording(Statement { trait_id: split.trait_id, allowed: split.first }, flora) else continue
    second =
      wording(Statement { trait_id: split.trait_id, allowed: split.second }, flora) else continue
    return Suggestion {
      first: Side { text: first, plant_count: split.first_count },
      second: Side { text: second, plant_count: split.second_count },
    }
  }

  none
}

// Writes the statement as a choice. Returns none if the words wouldn't be read back as the same
// statement, as when a species file gives a state the name of its trait.
pub fn wording(statement: Statement, flora: Species) -> Text? {
  described = flora.traits[statement.trait_id].describe(statement.allowed)
  initial = unicode.first_graphemes(described, 1)
  text = unicode.upper(initial) + described[initial.size..]
  if reading.read(text, flora.traits).statements() == [statement] { text } else { none }
}

fn splits_by(
  trait_id: TraitId,
  flora: Species,
  remaining: [Size],
  gathered: Profile,
) -> List<Split> {
  known =
    remaining.filter_map(at => gathered.narrow(trait_id, try flora.plants[at].record.get(trait_id)))
  unknown_count = remaining.size - known.size
  divider = flora.traits[trait_id]
  in_use = known.flat_map(recorded => recorded.spans)
  all_in_use = Values { spans: in_use }.union(Values {})
  firsts = match divider.kind {
    :measured(unit) => cuts(in_use, unit).map(cut => Values.between(0, cut))
    :states(_) => groupings(in_use)
    :presence => [Values.only(species.present)]
  }

  firsts.map(first => {
    var second = divider.other_than(first)

    // Naming the other states reads better than "not", but an unknown plant may have none of them.
    if divider.kind is :states(_) and unknown_count == 0 {
      second = second.intersection(all_in_use)
    }

    Split {
      trait_id,
      first_count: unknown_count + known.count(recorded => recorded.overlaps(first)),
      second_count: unknown_count + known.count(recorded => recorded.overlaps(second)),
      first,
      second,
    }
  })
}

// Returns a round number for each place where one range has ended and the next hasn't begun.
fn cuts(spans: [Span], unit: Unit) -> List<Int> {
  lows = spans.map(span => span.low).sorted()
  highs = spans.map(span => span.high).sorted()
  var found = List<Int>()
  for at, high in highs {
    next_low = lows.get(lows.partition_point(low => low <= high)) else break
    is_last_to_end = at + 1 == highs.size or highs[at + 1] >= next_low
    if is_last_to_end and amounts.round_number(high, next_low, unit) is some(cut) {
      found.push(cut)
    }
  }

  found
}

// Returns groups of the states, each of which could be a first choice.
fn groupings(spans: [Span]) -> List<Values> {
  var tally = Map<Value, Int>()
  for span in spans {
    for state in span.low..=span.high { tally.increment(state) }
  }

  states = tally.keys().sorted()
  if states.size > max_states_to_search { return [balanced_group(tally)] }

  // Every group has the first state, since the others are the same splits the other way round.
  var groups: List<Values> = [Values.only(states.first() else return [])]
  for state in states[1..] {
    groups += groups.map(group => group.union(Values.only(state)))
  }

  groups
}

// Deals out the states, commonest first, each to the side that has fewer plants so far.
fn balanced_group(tally: Map<Value, Int>) -> Values {
  var group = Values {}, lead = 0
  for state in tally.keys().sorted_by(state => -tally[state]) {
    if lead <= 0 { group = group.union(Values.only(state)) }
    lead += if lead <= 0 { tally[state] } else { -tally[state] }
  }

  group
}
