// Headings as people write them, and the keys that are then checked against their columns.
import ./messages
import ./offer
import ./printing
import ./samples { draft_in, listed_in }
import ./species_file

fn sizes(heading: Str) -> Text { "Name,{heading}\nMustard,1-3\nTree of heaven,20-80\n" }
fn thorns(heading: Str) -> Text { "Name,{heading}\nRose,yes\nMustard,no\n" }

test "a backwards key is a draft, though its unit has a full stop" {
  file = sizes("Height (ft.)")
  backwards = draft_in(file, ["Over 10 ft tall > Mustard", "Up to 10 ft tall > Tree of heaven"])
  expect messages.for_key(backwards).map(message => message.text) == [
    "1a contradicts the record: Mustard has height 1–3 ft, but 1a says over 10 ft.",
    "1b contradicts the record: Tree of heaven has height 20–80 ft, but 1b says up to 10 ft.",
  ]

  expect printing.page(backwards).contains("DRAFT")

  swapped = draft_in(file, ["Over 10 ft tall > Tree of heaven", "Up to 10 ft tall > Mustard"])
  expect messages.for_key(swapped) == []
}

expect listed_in(sizes("Height (in metres)"), "Over 3 m tall") == ["Tree of heaven"]
expect listed_in(sizes("Leaf length (in.)"), "Leaves over 10 in long") == ["Tree of heaven"]

test "a yes-or-no column may be headed Thorns present" {
  file = thorns("Thorns present")
  expect listed_in(file, each("Thorns present", "With thorns")) == ["Rose"]
  expect listed_in(file, each("Thorns absent", "No thorns")) == ["Mustard"]

  offered = offer.at_choice(draft_in(file, ["", ""]), 0)
  expect offered is not none and offered == offer.at_choice(draft_in(thorns("Thorns"), ["", ""]), 0)
}

test "a heading that no description could state is refused, with its line" {
  file = each(
    sizes("Height (ft approx)"),
    sizes("Hardiness (°C)"),
    sizes("Days to flower (days)"),
    thorns("Thorns absent"),
    thorns("Hairs present below"),
    thorns("Thorns {each("not", "rarely", "always", "absent or")} present"),
    Text("Name,Hollow stem\nRose,solid\nKnotweed,hollow\n"),
    Text("Name,Thorns,Has thorns\nRose,yes,yes\n"),
  )

  expect species_file.parse("\n{file}") fails species_file.Mistake { line: 2, .. }
}

test "a unit of length is the same however it's written" {
  (symbol, spelled) = each(
    ("mm", "millimetres"),
    ("cm", "centimeters"),
    ("m", "Metres"),
    ("in", "inches"),
    ("ft", "feet"),
  )
  unit = each(symbol, spelled)
  heading = "Height {each("({unit})", "({unit}.)", "(in {unit})", "(In {unit}.)", "in {unit}")}"
  expect species_file.parse(sizes(heading)).traits
    == species_file.parse(sizes("Height ({symbol})")).traits
}

test "a column still loads if its name has a word of its cells, or if they're all unknown" {
  file = "Name,Stem hollow,Evergreen or deciduous,Bark\nA,hollow,evergreen,?\nB,solid,deciduous,\n"
  expect listed_in(file, each("Stem hollow", "Evergreen")) == ["A"]
}

expect listed_in("Name,Flower scent\nA,no scent\nB,?\n", "Flowers without scent") == ["A", "B"]

expect name_words("Length of the leaves") == ["leaf", "length"]
expect name_words("Number of petals") == ["petal"]
