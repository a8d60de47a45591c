// Compares "Not as above" with a slow model that tries every specimen, on drawn keys whose choices
// speak of several traits.
import ./draft { Draft }
import ./messages
import ./offer
import ./samples { draft_in }
import ./trial { Few }

const parts: List<Text> = ["Petals", "Sepals", "Bracts"]

type Count = Int where 1 <= it <= 3
type Part = Int where 0 <= it <= 2

data Range { from: Count, to: Count }
data Clause { part: Part, range: Range }

// The first choice may end in words that aren't recognized, and the second may have a later clause.
data Pair { first: Few<Clause>, smell: Count, later: Clause?, goes_on_by_first: Bool }

// A cell is none if it's unknown.
type Row = [Range?; 3]

fn Range.has(self, count: Int) -> Bool { min(@from, @to) <= count <= max(@from, @to) }
fn Range.text(self) -> Text { "{min(@from, @to)}-{max(@from, @to)}" }
fn Clause.text(self) -> Text { "{parts[@part]} {@range.text()}" }
fn Pair.is_smelly(self) -> Bool { @smell == 3 and @first.size == 2 }

fn Pair.texts(self) -> List<Text> {
  [
    @first.map(clause => clause.text()).join("; ") + if @is_smelly() { "; smelly" } else { "" },
    if @later is some(clause) { "Otherwise; {clause.text()}" } else { "Not as above" },
  ]
}

// Could the specimen take this side, for all that its record shows?
fn Pair.lets_by(self, is_first: Bool, row: Row, specimen: [Int]) -> Bool {
  if is_first { return @first.all(clause => may_fit(clause, row, specimen)) }

  may_fail = @is_smelly()
    or @first.any(clause => row[clause.part] is none or not clause.range.has(specimen[clause.part]))
  may_fail and (if @later is some(clause) { may_fit(clause, row, specimen) } else { true })
}

fn may_fit(clause: Clause, row: Row, specimen: [Int]) -> Bool {
  row[clause.part] is none or clause.range.has(specimen[clause.part])
}

// Returns the specimens of the plant that reach the pair after these.
fn reaching(before: [Pair], row: Row) -> List<List<Int>> {
  all = List.filled_by(125, n => copy [n % 5, n / 5 % 5, n / 25][..])
  all.filter(specimen => {
    (every at, cell in row {
      if cell is some(range) { range.has(specimen[at]) }
    }) and before.all(pair => pair.lets_by(pair.goes_on_by_first, row, specimen))
  })
}

fn draft_for(rows: [Row], pairs: [Pair]) -> Draft {
  var file = "Name,{parts.join(",")}\n", lines = List<Text>()
  for at, row in rows {
    file.add("p{at},{row.map(cell => cell?.text() else "?").join(",")}\n")
  }

  for at, pair in pairs {
    for side, text in pair.texts() {
      goes_on = at + 1 < pairs.size and pair.goes_on_by_first == (side == 0)
      lines.push(if goes_on { "{text} > {at + 2}" } else { "{text} > p0" })
    }
  }

  draft_in(file, lines.map(line => line[..]))
}

test "the plants and the flags are as trying every specimen shows" (
  drawn: Few<Row>,
  pairs: [Pair; 4],
) {
  // This record makes every column one of counts, and has every specimen that a choice can name.
  whole = Range { from: 1, to: 3 }
  rows: List<Row> = copy drawn + [[whole, whole, whole]]
  written = draft_for(rows, pairs)
  for at, pair in pairs {
    flags = written.review.pair_flags[at]
    expect pair.is_smelly() or not flags.has(:overlap)

    for plant, row in rows {
      specimens = reaching(pairs[..at], row)
      stays = [true, false].map(is_first => specimens.any(one => pair.lets_by(is_first, row, one)))
      for side in 0..2 {
        finding = written.review.findings[2 * at + side]
        expect finding.possible.has(plant) == stays[side]
        expect finding.flags.has(:contradicts_record(plant))
          == (written.key.choices[2 * at + side].leads_to == :plant("p{plant}") and not stays[side])
      }

      is_left_out = not specimens.is_empty() and not stays.has(true)
      is_stuck =
        specimens.any(one => not pair.lets_by(true, row, one) and not pair.lets_by(false, row, one))
      expect flags.any(flag => flag is :left_out(named) and named.has(plant)) == is_left_out
      expect flags.any(flag => flag is :gap(gap) and gap.plants.has(plant))
        == (is_stuck and not is_left_out)
    }
  }

  expect messages.for_key(written).all(message => not message.text.contains("  "))
}

test "a suggestion further down leaves the plants that it says, and has no warning" (
  drawn: [Row; 4],
  pairs: [Pair; 2],
) {
  whole = Range { from: 1, to: 3 }
  written = draft_for(copy drawn[..] + [[whole, whole, whole]], pairs)
  var unended = written.key
  unended.set_ending(3, none)
  open = Draft.new(unended, written.flora)
  offered = offer.at_choice(open, 3) else return
  :next_pair(found) = offered else panic("a written choice is offered the next pair")

  (taken, _) = offered.taken(open, 3)
  expect taken.review.pair_flags[2] == []
  expect taken.review.findings[4].possible.size == found.first.plant_count
  expect taken.review.findings[5].possible.size == found.second.plant_count
}
