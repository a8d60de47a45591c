// Lists of alternatives in which some item isn't recognized.
import ./messages
import ./samples { draft_of, flora, listed_in }

fn listed(text: Str) -> List<Text> {
  draft_of([text, ""]).review.findings[0].possible.map(at => flora.plants[at].name)
}

const everyone = flora.plants.map(plant => plant.name)

test "a list with an unrecognized item rules nothing out" {
  text = each(
    "Shrub, climber or creeper",
    "Leaves simple, trifoliate or pinnate",
    "Flowers whitish, pink or purple",
    "Leaves opposite, hairy or downy",
  )

  expect listed(text) == everyone
}

expect listed_in(
  "Name,Flower colour\nBalsam,pale pink\nRose,dark pink\nKnotweed,white\n",
  "Flowers white, pink or red",
) == ["Balsam", "Rose", "Knotweed"]

expect messages.at_choice(draft_of(["Shrub, climber or creeper", ""]), 0)[0].text
  == "“Shrub” may be in a list with an item that isn't recognized, so it rules nothing out."

test "a semicolon ends a list, and so does another part" {
  expect listed(each("Leaves opposite, hairy", "Leaves opposite; leaves hairy or downy"))
    == ["Himalayan balsam", "Purple loosestrife", "Amur honeysuckle"]
  expect listed("Shrub, leaves hairy or downy")
    == ["Japanese barberry", "Multiflora rose", "Amur honeysuckle"]
  expect listed("Shrub, tree or vine") == everyone[6..]
}
