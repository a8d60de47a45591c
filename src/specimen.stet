// Searches a plant's record for one specimen that fits, where an "or" joins different traits.
import ./species { Recorded, TraitId }
import ./values { Value, Values }

// A single plant in the field, which has one value for each trait.
pub spec data Specimen { values: SpecMap<TraitId, Value> }

pub spec fn Specimen.value(self, trait_id: TraitId) -> Value { @values.get(trait_id) else 0 }

pub type Record = Map<TraitId, Recorded>

pub spec fn Specimen.is_of(self, record: Record) -> Bool {
  every trait_id, recorded in record { recorded.has(@value(trait_id)) }
}

// Every record allows some specimen.
pub spec fn lowest_specimen(record: Record) -> Specimen {
  opaque

  claim result.is_of(record)

  var lows = SpecMap<TraitId, Value>()
  for trait_id, recorded in record { lows = lows.with_entry(trait_id, recorded.spans[0].low) }
  Specimen { values: lows }
}

// A specimen's value for one trait is among these.
pub data Condition { trait_id: TraitId, allowed: Values }

// One of these will do.
pub type Either = List<Condition>

pub spec fn Specimen.meets(self, either: [Condition]) -> Bool {
  any condition in either { condition.allowed.has(@value(condition.trait_id)) }
}

// An unknown trait meets any condition.
pub spec fn Specimen.may_meet(self, record: Record, either: [Condition]) -> Bool {
  any condition in either {
    not record.has(condition.trait_id) or condition.allowed.has(@value(condition.trait_id))
  }
}

pub spec fn Specimen.may_meet_all(self, record: Record, eithers: [Either]) -> Bool {
  every either in eithers { @may_meet(record, either) }
}

// Cuts the record in two at a condition that's still open, and tries each part.
pub fn can_meet(record: Record, eithers: [Either]) -> Bool {
  claim result == any one: Specimen { one.is_of(record) and one.may_meet_all(record, eithers) }

  // It cuts where there are the fewest ways out, since that fails soonest. Among those it takes the
  // last, since what a path says later often settles what it said before.
  var cut: Condition? = none, fewest = 0
  spec lowest = lowest_specimen(record)
  for at, either in reverse eithers {
    invariant if cut is none { lowest.may_meet_all(record, eithers[at..]) }

    if either.any(one => is_sure(record, one.trait_id, one.allowed)) { continue }

    way_out = either.first_where(one => one.is_possible(record)) else return false
    count = either.count(one => one.is_possible(record))
    if cut is none or count < fewest { (cut, fewest) = (copy way_out, count) }
  }

  Condition { trait_id, allowed } = cut else return true
  can_meet_within(record, trait_id, allowed, eithers)
    or can_meet_within(record, trait_id, allowed.complement(), eithers)
}

// Likewise, but keeps just this part of what's recorded for one trait.
pub fn can_meet_within(record: Record, trait_id: TraitId, part: Values, eithers: [Either]) -> Bool {
  require record.has(trait_id)
  claim result == any one: Specimen {
    one.is_of(record) and part.has(one.value(trait_id)) and one.may_meet_all(record, eithers)
  }

  var narrowed = copy record
  narrowed[trait_id] = Recorded.of(record[trait_id].intersection(part)) else return false
  can_meet(narrowed, eithers)
}

fn Condition.is_possible(self, record: Record) -> Bool { record[@trait_id].overlaps(@allowed) }

// Is the trait unknown, or plainly one of these values in every specimen?
pub fn is_sure(record: Record, trait_id: TraitId, allowed: Values) -> Bool {
  claim record.has(trait_id) or result
  claim if result and record.get(trait_id) is some(recorded) {
    every value: Int {
      if recorded.has(value) { allowed.has(value) }
    }
  }

  recorded = record.get(trait_id) else return true
  recorded.spans.all(span => {
    allowed.spans.any(wider => wider.low <= span.low and span.high <= wider.high)
  })
}
