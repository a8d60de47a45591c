import ./contrast { Fork }
import ./key { Term }
import ./samples
import ./species_file
import ./terms { Glossary }

fn suggested(file: Str, path: Str = "") -> Text {
  flora = species_file.parse(file)
  found = best(flora, reading.read(path, flora.traits).statements()) else return "none"
  "{found.first.text} {found.first.plant_count}, {found.second.text} {found.second.plant_count}"
}

expect suggested("name,habit,thorns\nA,tree,yes\nB,tree,yes\nC,tree,no\nD,vine,no")
  == "Thorns present 2, Thorns absent 2"

expect suggested("name,habit\nA,tree\nB,vine\nC,vine\nD,herb")
  == "Habit tree or herb 2, Habit vine 2"

expect suggested("name,height (m)\nA,1-2\nB,2-3.5\nC,12-14\nD,15")
  == "Height up to 10 m 2, Height over 10 m 2"

expect suggested("name,height (m)\nA,under 2\nB,2-5") == "Height under 2 m 1, Height 2 m or more 1"

expect suggested("name,habit\nA,tree\nB,vine\nC,?") == "Habit tree 2, Habit not tree 2"

expect suggested("name,habit,petals\nA,tree,4\nB,tree,5\nC,vine,4\nD,vine,4", "Tree")
  == "Petals up to 4 1, Petals 5 or more 1"

expect suggested("name,habit\nA,tree\nB,tree/vine") == "none"
expect suggested("name,habit\nA,tree") == "none"

test "a plant is counted by what an or between traits leaves of its record" {
  flora = species_file.parse("name,habit,colour\nA,herb,white/pink\nB,herb/vine,white")
  [habit, colour] = reading.read("Not herb; colour not white", flora.traits).statements()
    else panic("both are recognized")
  found = best(flora, [Statement { ..habit, or_else: colour.conditions() }])
  expect found == Suggestion {
    first: Side { text: "Habit herb", plant_count: 1 },
    second: Side { text: "Habit vine", plant_count: 1 },
  }
}

test "many states are still divided evenly" {
  var file = "name,colour\n"
  for at in 0..12 { file.add("plant {at},shade {at}\n") }
  expect suggested(file).ends_with("shade 9 or shade 11 6")
}

expect suggested("name,habit\nA,tree\nB,small tree") == "none"

expect suggested("name,habit\nA,tree\nB,small tree\nC,vine\nD,herb")
  == "Habit tree 2, Habit vine or herb 2"

expect suggested("name,habit\nA,tree\nB,small tree\nC,tall tree")
  == "Habit small tree 2, Habit not small tree 2"

test "many kinds are divided by their general states, or else among themselves" {
  var file = "name,colour\nA,green\nB,red\n"
  for at in 0..6 {
    file.add("green {at},shade {at} green\nred {at},shade {at} red\n")
  }

  expect suggested(file) == "Colour green 7, Colour red 7"

  for at in 6..12 { file.add("green {at},shade {at} green\n") }
  expect suggested(file, "Green").ends_with("shade 8 green or shade 10 green 7")
}

expect suggested("name,flowering\nA,Jan-Mar\nB,Feb-May\nC,Jun-Sep\nD,Aug-Dec")
  == "Flowering january to may 2, Flowering june to december 2"

expect suggested("name,flowering\nA,Nov-Feb\nB,June\nC,?")
  == "Flowering june 2, Flowering july to may 2"

expect suggested("name,stem\nA,solid\nB,hollow\nC,not hollow\nD,hollow")
  == "Stem hollow 2, Stem not hollow 2"

// Takes each suggestion, and checks it by reading its words. Returns the number of pairs.
fn follow_suggestions(flora: Species, before: List<Statement>) -> Int {
  found = best(flora, before) else return 0
  fork = Fork {
    before,
    first: reading.read(found.first.text, flora.traits).statements(),
    second: reading.read(found.second.text, flora.traits).statements(),
  }

  expect not fork.overlaps() and fork.left_out(flora) == [] and fork.gaps(flora) == []

  (first, second) = (before + fork.first, before + fork.second)
  expect profile.possible_plants(flora.plants, first).size == found.first.plant_count
  expect profile.possible_plants(flora.plants, second).size == found.second.plant_count
  1 + follow_suggestions(flora, first) + follow_suggestions(flora, second)
}

test "the suggestions alone tell the example's plants apart" {
  expect follow_suggestions(samples.flora, []) >= samples.flora.plants.size - 1
}

type Digit = Int where 0 <= it <= 9

table Colour | cell: Str {
  white      | "white"
  red        | "red"
  blue       | "blue"
  mixed      | "red/white"
  unknown    | "?"
}

test "a suggestion has no overlap or gap, and no cut is more even" (
  rows: List<(Colour, Digit, Digit)>,
) {
  var file = "name,flower colour,leaf length (in)\nfirst,?,?\n"
  for at, (colour, a, b) in rows.first_items(8) {
    file.add("p{at},{colour.cell},{min(a, b)}-{max(a, b)}\n")
  }

  flora = species_file.parse(file)
  _ = follow_suggestions(flora, [])

  larger_side = if best(flora, []) is some(found) {
    max(found.first.plant_count, found.second.plant_count)
  } else {
    flora.plants.size
  }

  for cut in 0..10 {
    sides = ["up to", "over"].map(word => {
      statements = reading.read("Leaves {word} {cut} in", flora.traits).statements()
      profile.possible_plants(flora.plants, statements).size
    })

    expect larger_side <= max(sides[0], sides[1])
  }
}

test "a split is passed over if its words wouldn't be read back" {
  expect suggested("name,habit\nA,habit\nB,vine") == "none"
  expect suggested("name,habit,thorns\nA,habit,yes\nB,vine,no")
    == "Thorns present 1, Thorns absent 1"
}

expect suggested("name,habitat\nA,marsh/fen/bog/ditch/pond\nB,dune/heath/scree/wall/cliff")
  == "Habitat marsh or fen or bog or ditch or pond 1, Habitat dune or heath or scree or wall or cliff 1"

const calendar: List<Text> = [
  "Jan", "Feb", "Mar", "Apr", "May", "Jun", "Jul", "Aug", "Sep", "Oct", "Nov", "Dec",
]

// Each of the twelve states or months is given to two of four plants, which may be the same one.
test "however many states there are, two plants that share none can be divided" (
  owners: [(u8, u8); 12],
  is_months: Bool,
  has_unknown: Bool,
) {
  var records = List.filled(4, List<Text>())
  for at, (a, b) in owners {
    state = if is_months { calendar[at] } else { "site {calendar[at]}" }
    records[a % 4].push(state)
    records[b % 4].push_unique(state)
  }

  records.retain(record => not record.is_empty())
  var file = if has_unknown { "name,found\nunknown,?\n" } else { "name,found\n" }
  for at, record in records { file.add("p{at},{record.join("/")}\n") }

  can_divide = records.any(one => records.any(other => not one.any(state => other.has(state))))
  expect (suggested(file) != "none") == can_divide
  _ = follow_suggestions(species_file.parse(file), [])
}

fn worded(file: Str, terms: [(Str, Str)]) -> (Text, Text)? {
  flora = species_file.parse(file)
  glossary = Glossary.new(terms.map(((own, meaning)) => Term { words: own, meaning }), flora.traits)
  found = try best(flora, [], glossary.definitions)
  (found.first.text, found.second.text)
}

test "a side takes the words of the first term that means exactly that" {
  terms = [
    ("Broken", "Habit weed"),
    ("Not climbing", "Not a vine"),
    ("Big", "Tree"),
    ("Woody", "Shrub or tree"),
    ("Stiff", "Tree or shrub"),
  ]

  expect worded("name,habit\nA,tree\nB,vine\nC,vine\nD,shrub", terms) == ("Woody", "Habit vine")
  expect worded("name,habit\nA,vine\nB,tree\nC,?", terms) == ("Habit vine", "Not climbing")
  expect worded("name,height (m)\nA,1-3.5\nB,12", [("Towering", "Over 1000 cm tall")])
    == ("Height up to 10 m", "Towering")
}

test "Not as above is never written, even if a trait and its state spell it" {
  expect suggested("name,not\nA,as above\nB,vine") == "none"
}

test "terms never change the split" {
  expect worded("name,habit\nA,habit\nB,vine", [("Clinging", "Vine"), ("Habit habit", "Not vine")])
    is none
  expect worded("name,flower colour\nA,white\nB,red\nC,red\nD,pink", [("Pink", "Flowers red")])
    == ("Flower colour white or pink", "Pink")
}
