import ./species_file
import ./values

const flora = species_file.parse("name,petals\nfew,1-3\nsome,3-8\nmany,9\nunknown,?\n")

fn possible_with(ranges: [(values.Value, Int)]) -> List<Text> {
  statements =
    ranges.map(((low, high)) => Statement { trait_id: 0, allowed: Values.between(low, high) })
  possible_plants(flora.plants, statements).map(at => flora.plants[at].name)
}

expect possible_with([]) == ["few", "some", "many", "unknown"]
expect possible_with([(3, 3)]) == ["few", "some", "unknown"]
expect possible_with([(4, 20)]) == ["some", "many", "unknown"]

test "statements about one trait are taken together" {
  expect possible_with([(0, 4), (4, 9)]) == ["some", "unknown"]
  expect possible_with([(0, 4), (5, 9)]) == ["unknown"]
}
