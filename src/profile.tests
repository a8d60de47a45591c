import ./species { Species }
import ./species_file
import ./values

const flora = species_file.parse("name,petals\nfew,1-3\nsome,3-8\nmany,9\nunknown,?\n")

fn possible_with(ranges: [(values.Value, Int)]) -> List<Text> {
  statements =
    ranges.map(((low, high)) => Statement { trait_id: 0, allowed: Values.between(low, high) })
  possible_plants(flora.plants, statements).map(at => flora.plants[at].name)
}

expect possible_with([]) == ["few", "some", "many", "unknown"]
expect possible_with([(3, 3)]) == ["few", "some", "unknown"]
expect possible_with([(4, 20)]) == ["some", "many", "unknown"]

test "statements about one trait are taken together" {
  expect possible_with([(0, 4), (4, 9)]) == ["some", "unknown"]
  expect possible_with([(0, 4), (5, 9)]) == ["unknown"]
}

type Small = Int where 0 <= it <= 3
type Column = Int where 0 <= it <= 2
type Range = (Small, Small)
type Few<T> = List<T> where 1 <= it.size <= 3
type Several<T> = List<T> where it.size <= 8

fn is_within(value: Int, range: Range) -> Bool {
  min(range.0, range.1) <= value <= max(range.0, range.1)
}

fn counted(cells: [Range?]) -> Species {
  texts = cells.map(cell => if cell is some((a, b)) { "{min(a, b)}-{max(a, b)}" } else { "?" })
  species_file.parse("name,petals,sepals,bracts\nA,{texts.join(",")}\nB,1,1,1\n")
}

fn one_of(ranges: Few<(Column, Range)>) -> Statement {
  conditions = ranges.map(((trait_id, (a, b))) => {
    Condition { trait_id, allowed: Values.between(min(a, b), max(a, b)) }
  })

  Statement {
    trait_id: conditions[0].trait_id,
    allowed: conditions[0].allowed,
    or_else: conditions[1..],
  }
}

test "statements about several traits are taken together, as trying every specimen shows" (
  cells: [Range?; 3],
  said: Several<Few<(Column, Range)>>,
) {
  specimens = List.filled_by(64, n => [n % 4, n / 4 % 4, n / 16])
  fitting = specimens.filter(one => {
    (every at, cell in cells { is_within(one[at], cell else (0, 3)) })
      and said.all(
        either => either.any(((at, range)) => cells[at] is none or is_within(one[at], range))
      )
  })

  gathered = gather(said.map(ranges => one_of(ranges)))
  plant = counted(cells).plants[0]
  expect gathered.admits(plant) == not fitting.is_empty()
  for trait_id, _ in plant.record {
    if fitting.is_empty() { break }

    left = gathered.values_left(plant, trait_id)
    for value in 0..=3 {
      expect left.overlaps(Values.only(value)) == fitting.any(one => one[trait_id] == value)
    }
  }

  expect gathered.can_hold() == specimens.any(
    one => said.all(either => either.any(((at, range)) => is_within(one[at], range)))
  )
}

test "two statements may rule out a plant that neither does alone" {
  plant = counted([(1, 2), (1, 1), none]).plants[0]
  (first, second) = (one_of([(0, (1, 1)), (1, (2, 2))]), one_of([(0, (2, 2)), (1, (2, 2))]))
  expect gather([first]).admits(plant) and gather([second]).admits(plant)
  expect not gather([first, second]).admits(plant) and gather([first, second]).can_hold()
}
