import ./reading
import ./samples { flora, plant }
import ./species_file
import ./values { Values }

fn fork(before: Str, first: Str, second: Str) -> Fork {
  Fork {
    before: reading.read(before, flora.traits).statements(),
    first: reading.read(first, flora.traits).statements(),
    second: reading.read(second, flora.traits).statements(),
  }
}

expect fork("", "Leaves 5-10 cm", "Leaves 10-20 cm").overlaps()
expect fork("", "Flowers white or pink", "Flowers not white").overlaps()
expect fork("", "Shrub", "Flowers white").overlaps()
expect not fork("", "Leaves up to 10 cm", "Leaves over 10 cm").overlaps()
expect not fork("", "Shrub; thorns", "Vine; thorns").overlaps()
expect not fork("Flowers not pink", "Flowers white or pink", "Flowers not white").overlaps()
expect not fork("", "Shrub", "Smells of garlic").overlaps()

expect fork("", "Herb", "Shrub or vine").left_out(flora) == [plant("Tree of heaven")]
expect fork("Not a tree", "Herb", "Shrub or vine").left_out(flora) == []
expect fork("", "Stems hollow", "Stems solid").gaps(flora) == []

test "a measurement between the two choices is a gap" {
  gaps = fork("Vine", "Leaves under 20 cm", "Leaves over 20 cm").gaps(flora)
  expect gaps.map(gap => gap.plants) == [[plant("Kudzu")]]
}

type Small = Int where 0 <= it <= 4
data Range { trait_id: Bool, low: Small, high: Small }

fn statements_for(ranges: [Range]) -> List<Statement> {
  ranges.first_items(2).map(range => Statement {
    trait_id: if range.trait_id { 1 } else { 0 },
    allowed: Values.between(min(range.low, range.high), max(range.low, range.high)),
  })
}

fn fits(specimen: [Int], statements: [Statement]) -> Bool {
  statements.all(statement => {
    statement.allowed.spans.any(span => span.low <= specimen[statement.trait_id] <= span.high)
  })
}

test "a plant is reported just if one of its specimens is stranded" (
  before: List<Range>,
  first: List<Range>,
  second: List<Range>,
) {
  one_plant = species_file.parse("name,petals,sepals\nA,1-3,2-4\n")
  tried = Fork {
    before: statements_for(before),
    first: statements_for(first),
    second: statements_for(second),
  }

  var is_stranded = false
  for petals in 1..=3 {
    for sepals in 2..=4 {
      specimen = [petals, sepals]
      fits_either = fits(specimen, tried.first) or fits(specimen, tried.second)
      if fits(specimen, tried.before) and not fits_either { is_stranded = true }
    }
  }

  expect tried.left_out(one_plant).size + tried.gaps(one_plant).size
    == if is_stranded { 1 } else { 0 }
}
