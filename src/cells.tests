// Cells as people write them: with words for unknown, with "and", or with a minus.
import ./samples { listed_in }
import ./species_file

fn colours(balsam: Str) -> Text {
  "Name,Flower colour\nKnotweed,white\nRose,pink\nBarberry,yellow\nBalsam,\"{balsam}\"\n"
}

test "a word for unknown isn't a state" {
  file = colours(each("varies", "TBC", "n.a.", "unknown.", "pink or unknown"))
  expect listed_in(file, "Flowers white") == ["Knotweed", "Balsam"]
  expect listed_in(file, "Flowers yellow") == ["Barberry", "Balsam"]
}

expect listed_in("Name,Height (m)\nRose,2\nBalsam,varies\n", each("Under 1 m tall", "90 m tall"))
  == ["Balsam"]

test "and lists a cell's states" {
  file = colours("white and pink")
  expect listed_in(file, "Flowers white") == ["Knotweed", "Balsam"]
  expect listed_in(file, "Flowers pink") == ["Rose", "Balsam"]
  expect listed_in(file, "Flowers yellow") == ["Barberry"]
}

// A column of each kind, with two of its cells.
table Column | heading: Str      | one: Str | other: Str {
  states     | "Flower colour"   | "white"  | "pale pink"
  presence   | "Thorns"          | "yes"    | "no"
  months     | "Flowering"       | "May"    | "July-Aug"
  count      | "Petals"          | "4"      | "6-8"
  length     | "Height (m)"      | "1.5"    | "over 3"
  weight     | "Seed weight (g)" | "2"      | "up to 1"
}

fn Column.file(self, cell: Str) -> Text { "Name,{@heading}\nA,{@one}\nB,\"{cell}\"\nC,{@other}\n" }

const unknown_words: List<Text> = [
  "?", "-", "–", "n/a", "na", "n.a.", "unknown", "not known", "not recorded", "variable", "varies",
  "various", "varied", "any", "tbc", "tbd", "unsure",
]

test "a cell with a word for unknown is as a blank one, in any column and any list" {
  (column, word) = (each(Column.all), unknown_words[each(0..unknown_words.size)])
  blank = species_file.parse(column.file(""))
  for unknown in [word, word.upper_ascii(), word.trim_suffix(".") + "."] {
    var cells: List<Text> = [unknown]
    for joint in ["/", " / ", " or ", ", ", "; ", " and ", " and/or ", ", rarely ", " but "] {
      cells += ["{column.one}{joint}{unknown}", "{unknown}{joint}{column.other}"]
    }

    for cell in cells {
      read = species_file.parse(column.file(cell))
      expect (cell, read.traits, read.plants) == (cell, blank.traits, blank.plants)
    }
  }
}

test "any other word is a state" {
  cell =
    each("variegated", "green/amber", "any red", "varied blue", "nankeen", "mixed", "tan/a red")
  expect listed_in(colours(cell), "Flowers white") == ["Knotweed"]
}

test "and is a slash, between states or between yes and no" {
  column = each(Column.states, :presence)
  frame = each("A#B", "B#A#B", "A, B#A", "usually A#B", "not A#B")
  [by_and, by_slash] = [" and ", "/"].map(joint => {
    cell = frame.replace("A", column.one).replace("B", column.other).replace("#", joint)
    (species_file.parse(column.file(cell)) catch _ { return none }).plants
  }) else panic("there are two")

  expect by_and == by_slash
}

test "and doesn't list numbers, though it may bring in a word for unknown" {
  file = "Name,Petals\nA,\"#\"\nB,6\n"
  expect species_file.parse(file.replace("#", "4 and 5")) fails species_file.Mistake { line: 2, .. }
  expect listed_in(file.replace("#", "4, 5"), "Petals 6") == ["B"]
  expect listed_in(file.replace("#", "4 and unknown"), "Petals 6") == ["A", "B"]
}

expect species_file.parse("Name,Hardiness (C)\nRose,-20\n") fails species_file.Mistake {
  line: 2,
  ..,
}

expect listed_in("Name,Height (m)\nRose,-5\n", "4 m tall") == ["Rose"]
expect listed_in("Name,Height (m)\nRose,-5\n", "Over 6 m tall") == []

test "a minus before a number means up to for lengths and counts, and is refused elsewhere" {
  minus = each("-", "–", "—", "- ")
  frame = each("#20", "#2 or 30", "30, #2", "30 or #2")
  for column in Column.all {
    file = column.file(frame.replace("#", minus))
    if column is :count | :length {
      expect species_file.parse(file).plants
        == species_file.parse(column.file(frame.replace("#", "up to "))).plants
    } else if column is :states {
      // A number by itself would make it a column of counts.
      expect species_file.parse(
        column.file(frame.replace("#", minus) + " spotted")
      ) fails species_file.Mistake { line: 3, .. }
    } else {
      expect species_file.parse(file) fails species_file.Mistake { line: 3, .. }
    }
  }
}

test "a dash between numbers isn't a minus, and nor is the word to" {
  cell = each("1-3", "1 - 3", "1 g-3 g", "to 3", "up to 3")
  expect listed_in(Column.weight.file(cell), "Seed weight 3 g") == ["B"]
}

test "only a plain and keeps a second state inside an exception" {
  expect listed_in(colours("rarely pink {each("and", "AND")} white"), "Flowers yellow")
    .has("Balsam")

  joint = each("/", ", ", " and sometimes ", " and/or ", "-and-")
  expect listed_in(colours("rarely pink{joint}white"), "Flowers yellow") == ["Barberry"]
}

test "a cell's alternatives aren't run together into one state" {
  colours = "Name,Flower colour\nA,white {each("rarely", "but sometimes")} pink\nB,white\nC,pink\n"
  expect listed_in(colours, "Flowers white") == ["A", "B"]

  leaves = "Name,Leaf arrangement\nA,whorls of 3 or opposite\nB,whorls of 3\nC,opposite\n"
  expect listed_in(leaves, "Leaves whorls of 3") == ["A", "B"]
}

test "a plant that's only rarely in some state is mostly in another" {
  expect listed_in("Name,Stem\nA,rarely hollow\nB,hollow\n", "Stems not hollow") == ["A"]
}
