// Cells as people write them: with words for unknown, with "and", or with a minus.
import ./samples { listed_in }

fn colours(balsam: Str) -> Text {
  "Name,Flower colour\nKnotweed,white\nRose,pink\nBarberry,yellow\nBalsam,\"{balsam}\"\n"
}

test "a word for unknown isn't a state" {
  file = colours(each("varies", "TBC", "n.a.", "unknown.", "pink or unknown"))
  expect listed_in(file, "Flowers white") == ["Knotweed", "Balsam"]
  expect listed_in(file, "Flowers yellow") == ["Barberry", "Balsam"]
}

expect listed_in("Name,Height (m)\nRose,2\nBalsam,varies\n", each("Under 1 m tall", "90 m tall"))
  == ["Balsam"]

test "and lists a cell's states" {
  file = colours("white and pink")
  expect listed_in(file, "Flowers white") == ["Knotweed", "Balsam"]
  expect listed_in(file, "Flowers pink") == ["Rose", "Balsam"]
  expect listed_in(file, "Flowers yellow") == ["Barberry"]
}
