import ./messages
import ./printing
import ./samples { draft_in, listed_in, mistakes_in, path_says, riverside_csv }
import ./species_file

test "a state covers its kinds, and a plant with only that state may be any of them" {
  expect listed_in(riverside_csv, each("Leaves toothed", "Leaves finely toothed"))
    == ["Hogweed", "Balsam"]
  expect listed_in(riverside_csv, "Leaves not finely toothed")
    == ["Knotweed", "Hogweed", "Loosestrife", "Gorse"]
}

test "denying a state rules out its kinds" {
  expect listed_in(riverside_csv, "Leaves not toothed") == ["Knotweed", "Loosestrife", "Gorse"]
  expect mistakes_in(riverside_csv, "Leaves not toothed > Balsam") == [
    "1a contradicts the record: Balsam has leaf margin finely toothed, but 1a says not toothed.",
  ]

  page = printing.page(draft_in(riverside_csv, ["Leaves not toothed > Balsam", ""]))
  expect page.contains("DRAFT, not for use in the field: it has 1 mistake")
}

test "a state overlaps its kinds" {
  flags = messages.for_key(draft_in(riverside_csv, ["Leaves toothed", "Leaves finely toothed"]))
  expect flags[..2].map(flag => flag.text) == [
    "Pair 1 overlaps: both choices fit leaf margin finely toothed.",
    "Pair 1 leaves out Knotweed, Loosestrife and Gorse.",
  ]
}

test "a kind ends with all the words of its general state" {
  file = "Name,Fruit colour\nA,yellow-green\nB,green\nC,yellow\nD,evergreen\nE,lacking green\n"
  expect listed_in(file, "Fruit green") == ["A", "B"]
  expect listed_in(file, "Fruit yellow") == ["C"]
  expect listed_in(file, "Fruit not green") == ["C", "D", "E"]
  expect listed_in(file, "Fruit dark green") == ["A", "B", "C", "D", "E"]
  expect listed_in(file, "Fruit green, yellow-green or yellow") == ["A", "B", "C"]
}

expect path_says(riverside_csv, "Leaves finely toothed or toothed") == "leaf margin toothed"

expect path_says(riverside_csv, "Leaves toothed, not finely toothed")
  == "leaf margin toothed but not finely toothed"

test "a state's kinds come right after it" {
  :states(states) = species_file.parse(
    "name,colour\nA,dark red/white\nB,red\nC,creamy white/pale red\n"
  ).traits[0].kind else panic("colours are states")
  expect states.map(state => state.name) == ["white", "creamy white", "red", "dark red", "pale red"]
  expect states[2].kinds == Values.between(3, 4)
}
