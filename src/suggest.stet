// Suggests the pair that divides the remaining plants most evenly.
import unicode
import ./amounts { Unit }
import ./contrast { Sides, divide, dividing_is_clean }
import ./months { Month }
import ./profile { Profile, Statement }
import ./reading
import ./species { Species, State, Trait, TraitId }
import ./specimen { Specimen }
import ./term_phrase { Definition }
import ./values { Span, Value, Values, largest }
import ./words

// A plant that's variable or unknown for the trait is counted on both sides.
pub data Side { text: Text, plant_count: Int }
pub data Suggestion { first: Side, second: Side }

data Split { first: Statement, second: Statement, first_count: Int, second_count: Int }

// Up to this many states, every way to group them is tried.
const max_states_to_search = 8

// Returns none if no trait would leave fewer plants on both sides.
pub fn best(flora: Species, statements: [Statement], terms: [Definition] = []) -> Suggestion? {
  // This is about the words, as the editor will read them once they're in the key.
  claim if result is some(found) {
    Sides {
      before: statements,
      first: reading.read(found.first.text, flora.traits, terms).said(),
      second: reading.read(found.second.text, flora.traits, terms).said(),
    }.is_clean(flora.plants)
  }

  claim if result is some(found) { not reading.refers_above(found.second.text) }

  for split in useful_splits(flora, statements) {
    first = wording(split.first, flora, terms) else continue
    second = wording(split.second, flora, terms) else continue
    proof dividing_is_clean(flora.plants, statements, split.first, split.second)
    return Suggestion {
      first: Side { text: first, plant_count: split.first_count },
      second: Side { text: second, plant_count: split.second_count },
    }
  }

  none
}

// Returns the splits that leave fewer plants on both sides, the most even first.
fn useful_splits(flora: Species, statements: [Statement]) -> List<Split> {
  claim every split in result { divide(flora.plants, statements, split.first, split.second) }

  remaining = profile.possible_plants(flora.plants, statements)
  gathered = profile.gather(statements)
  var splits = List<Split>()
  for trait_id in 0..flora.traits.size {
    invariant every split in splits { divide(flora.plants, statements, split.first, split.second) }

    known = known_values(trait_id, flora, remaining, gathered)
    splits += splits_by(trait_id, flora.traits[trait_id], known, remaining.size - known.size)
  }

  splits.retain(split => max(split.first_count, split.second_count) < remaining.size)
  splits.sort_by(
    split => (max(split.first_count, split.second_count), split.first_count + split.second_count)
  )
  splits
}

// Writes the statement as a choice, in the words of the first term that means just that. Returns
// none if its plain words wouldn't be read back as the same statement, as when a species file gives
// a state the name of its trait. So terms never change which split is chosen.
pub fn wording(statement: Statement, flora: Species, terms: [Definition]) -> Text? {
  claim if result is some(text) {
    reading.read(text, flora.traits, terms).said() == [statement] and not reading.refers_above(text)
  }

  described = flora.traits[statement.trait_id].describe(statement.allowed)
  initial = unicode.first_graphemes(described, 1)
  plain = unicode.upper(initial) + described[initial.size..]
  if reading.read(plain, flora.traits).statements() != [statement] { return none }

  known = terms.first_where(
    candidate => candidate.meaning.statement == statement and not candidate.may_mean_all
  )
  text = if known is some(found) { words.tidy(found.term.words) } else { plain }
  if reading.refers_above(text) { return none }
  if reading.read(text, flora.traits, terms).statements() == [statement] { text } else { none }
}

spec fn is_in_use(known: [Values], value: Int) -> Bool {
  any recorded in known { recorded.has(value) }
}

// Returns what the path leaves of each remaining plant's record, where the trait is known.
fn known_values(
  trait_id: TraitId,
  flora: Species,
  remaining: [Size],
  gathered: Profile,
) -> List<Values> {
  claim every at in remaining {
    if flora.plants.get(at) is some(plant) and plant.record.has(trait_id) {
      every one: Specimen {
        if gathered.lets_past(plant.record, one) { is_in_use(result, one.value(trait_id)) }
      }
    }
  }

  var known = List<Values>()
  for at in remaining {
    plant = flora.plants[at]
    if plant.record.has(trait_id) { known.push(gathered.values_left(plant, trait_id)) }
  }

  known
}

fn splits_by(
  trait_id: TraitId,
  divider: Trait,
  known: [Values],
  unknown_count: Int,
) -> List<Split> {
  claim every split in result {
    split.first.or_else.is_empty() and split.second.or_else.is_empty()
  }

  claim every split in result {
    split.first.trait_id == trait_id and split.second.trait_id == trait_id and every value: Int {
      not (split.first.allowed.has(value) and split.second.allowed.has(value))
        and if divider.can_have(value) and (unknown_count > 0 or is_in_use(known, value)) {
          split.first.allowed.has(value) or split.second.allowed.has(value)
        }
    }
  }

  in_use = known.flat_map(recorded => recorded.spans)
  all_in_use = Values { spans: in_use }.union(Values {})
  prove every value: Value {
    if is_in_use(known, value) { all_in_use.has(value) }
  }

  firsts = match divider.kind {
    :measured(unit) => cuts(in_use, unit).map(cut => Values.between(0, cut))
    :states(states) => groupings(known, states).map(group => divider.with_kinds(group))
    :months => seasons(all_in_use) + groupings(known, [])
    :presence => [Values.only(species.present)]
  }

  firsts.map(first => {
    second = other_side(first, divider, all_in_use, unknown_count > 0)
    Split {
      first_count: unknown_count + known.count(recorded => recorded.overlaps(first)),
      second_count: unknown_count + known.count(recorded => recorded.overlaps(second)),
      first: Statement { trait_id, allowed: first },
      second: Statement { trait_id, allowed: second },
    }
  })
}

fn other_side(first: Values, divider: Trait, in_use: Values, has_unknown: Bool) -> Values {
  claim every value: Int {
    not (first.has(value) and result.has(value))
      and if divider.can_have(value) and (has_unknown or in_use.has(value)) {
        first.has(value) or result.has(value)
      }
  }

  rest = divider.other_than(first)

  // Naming the other states reads better than "not". But a plant that's unknown, or that has only a
  // denial, may have none of them. And one may cover a kind that's in the first choice.
  if divider.kind is :states(_) | :months and not has_unknown and not is_open(in_use) {
    others = divider.with_kinds(rest.intersection(in_use))
    if not others.overlaps(first) { return others }
  }

  rest
}

// Returns a cut for each place where one range has ended and the next hasn't begun.
fn cuts(spans: [Span], unit: Unit) -> List<Int> {
  lows = spans.map(span => span.low).sorted()
  highs = spans.map(span => span.high).sorted()
  var found = List<Int>()
  for at, high in highs {
    next_low = lows.get(lows.partition_point(low => low <= high)) else break
    is_last_to_end = at + 1 == highs.size or highs[at + 1] >= next_low

    // There's no number between "under 5 cm" and "5-10 cm", so that cut is "under 5 cm" itself.
    if is_last_to_end {
      found.push(amounts.round_number(high, next_low, unit) else high)
    }
  }

  found
}

// Returns every range from one of these months to another.
fn seasons(in_use: Values) -> List<Values> {
  year: List<Month> = List.filled_by(12, month => Month(month))
  ends = year.filter(month => in_use.overlaps(Values.only(month)))
  ends.flat_map(first => ends.map(last => months.range(first, last)))
}

// Do the values allow a state that no cell names, as "not hollow" does?
fn is_open(recorded: Values) -> Bool { recorded.overlaps(Values.only(largest)) }

// Returns groups of the states, each of which could be a first choice.
fn groupings(known: [Values], states: [State]) -> List<Values> {
  spans = known.filter(recorded => not is_open(recorded)).flat_map(recorded => recorded.spans)
  var tally = Map<Value, Int>()
  for span in spans {
    for state in span.low..=span.high { tally.increment(state) }
  }

  in_use = tally.keys().sorted()
  has_kinds = not species.kinds_of(states, Values { spans }).is_empty()

  if in_use.size > max_states_to_search {
    var estimates: List<Values> = if has_kinds {
      balanced_kinds(tally.keys(), known, states)
    } else {
      [balanced_group(tally)]
    }

    if distinct_record(known) is some(recorded) { estimates.push(recorded) }
    return estimates
  }

  first = Values.only(in_use.first() else return [])
  var rest: List<Values> = [Values {}]
  for state in in_use[1..] { rest += rest.map(group => group.union(Values.only(state))) }

  // A group without the first state is the same split the other way round, but for kinds and
  // denials.
  with_first = rest.map(group => group.union(first))
  if has_kinds or known.any(is_open) { with_first + rest[1..] } else { with_first }
}

// Returns a record that shares no state with some other. That divides the plants even if dealing
// out the states puts them all on both sides.
fn distinct_record(known: [Values]) -> Values? {
  known.first_where(one => not is_open(one) and known.any(other => not one.overlaps(other)))
}

// A state takes its kinds with it, so this deals out the most general states, and then the least.
fn balanced_kinds(in_use: [Value], known: [Values], states: [State]) -> List<Values> {
  all = Values { spans: in_use.map(state => Span { low: state, high: state }) }.union(Values {})
  kinds = species.kinds_of(states, all)
  most_general = in_use.filter(state => not kinds.overlaps(Values.only(state)))
  least_general = in_use.filter(state => not states[state].kinds.overlaps(all))
  [most_general, least_general].map(dealt => balanced_group(Map.of(dealt, state => {
    covered = Values.only(state).union(states[state].kinds)
    (state, known.count(recorded => recorded.overlaps(covered)))
  })))
}

// Deals out the states, commonest first, each to the side that has fewer plants so far.
fn balanced_group(tally: Map<Value, Int>) -> Values {
  var group = Values {}, lead = 0
  for state in tally.keys().sorted_by(state => -tally[state]) {
    if lead <= 0 { group = group.union(Values.only(state)) }
    lead += if lead <= 0 { tally[state] } else { -tally[state] }
  }

  group
}
