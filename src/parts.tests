// Tries what's said of one part of a plant, on files with any mix of columns for the other parts.
import ./messages
import ./samples { draft_in, hedgerow_csv, listed_in }

// Each is a different size on the true plant, so a measurement that's given to the wrong one
// strikes that plant off.
table Part | heading: Str   | spoken: Str     | size: Int {
  plant    | "Plant"        | "Plant"         | 1
  leaf     | "Leaf"         | "Leaves"        | 2
  stalk    | "Leaf stalk"   | "Leaf stalks"   | 3
  flower   | "Flower"       | "Flowers"       | 4
  bract    | "Flower bract" | "Flower bracts" | 5
}

table Dimension | adjective: Str {
  length        | "long"
  width         | "wide"
  height        | "tall"
}

// Returns the parts whose bits are set.
fn parts_in(mix: Int) -> List<Part> { Part.all.filter(part => (mix >> Int(part)) % 2 == 1) }

// Each column is a heading, the true plant's cell and the other plant's.
fn file_of(columns: [(Text, Text, Text)]) -> Text {
  var headings = "Name", true_row = "true", other_row = "other"
  for (heading, true_cell, other_cell) in columns {
    headings.add(",{heading}")
    true_row.add(",{true_cell}")
    other_row.add(",{other_cell}")
  }

  "{headings}\n{true_row}\n{other_row}\n"
}

test "a measurement goes to the part that the clause is about, or to none" {
  (part, dimension) = (each(Part.all), each(Dimension.all))
  shapes = Part.all.map(shaped => ("{shaped.heading} shape", Text("oval"), Text("oval")))
  for mix in 0..32 {
    measured = parts_in(mix)
    columns = shapes
      + measured.map(other => ("{other.heading} {dimension.name} (cm)", "{other.size}", Text("9")))
    for amount in ["{part.size} cm {dimension.adjective}", "{dimension.name} {part.size} cm"] {
      // A phrase that says "height" is the plant's, if the file has no other.
      if amount.starts_with("height") and measured == [:plant] and part is not :plant { continue }

      expect listed_in(file_of(columns), "{part.spoken} {amount}").size
        == if measured.has(part) { 1 } else { 2 }
      for between in ["", " oval,", " oval and", " glossy,", " dark and glossy,"] {
        expect listed_in(file_of(columns), "{part.spoken}{between} {amount}").has("true")
      }
    }
  }
}

expect listed_in(
  file_of([("Stem", "hollow", "hollow"), ("Height (m)", "3", "1")]),
  "Stems hollow, over 2 m tall",
) == ["true"]

test "a count or a state goes to the part that's named, or to none" {
  part = each(Part.all[1..])
  cell = each("", "shade ")
  for mix in 0..32 by 2 {
    columns =
      parts_in(mix).map(other => (Text(other.heading), "{cell}{other.size}", "{cell}{part.size}"))
    expect listed_in(file_of(columns), "{part.spoken} {cell}{part.size}").has("true")
  }
}

const crosswise: List<Text> = ["width", "thickness", "diameter", "breadth", "girth", "diam"]

test "a measurement that doesn't say which way is a length, or else rules nothing out" {
  (part, across) = (each(Part.all[1..]), crosswise[each(0..crosswise.size)])
  shape = ("{part.heading} shape", Text("oval"), Text("oval"))
  length = ("{part.heading} length (cm)", Text("50"), Text("1"))
  for heading in ["{part.heading} {across} (cm)", "{across} of {part.spoken} (cm)"] {
    width = (heading, Text("2"), Text("50"))
    for amount in ["50 cm", "over 20 cm", "40-60 cm", "bigger than 0.2 m", "not under 20 cm"] {
      for text in ["{part.spoken} {amount}", "{part.spoken} oval, {amount}"] {
        expect listed_in(file_of([shape, width]), text) == ["true", "other"]
        expect listed_in(file_of([shape, width, length]), text) == ["true"]
      }
    }

    expect listed_in(file_of([shape, width, length]), "{part.spoken} {across} 2 cm") == ["true"]
  }
}

test "one of a list of widths isn't taken for a length" {
  text = each(
    "Leaf width 1 cm, 2 cm or 3 cm",
    "Leaves 1 cm, 2 cm or 3 cm wide",
    "Leaves 1 cm wide, up to 2 cm",
    "Leaf width, 2 cm",
    "Leaves 2 cm (across)",
  )

  expect listed_in(file_of([("Leaf width (cm)", "2", "9"), ("Leaf length (cm)", "9", "2")]), text)
    .has("true")
}

fn listed_by_height(text: Str, heading: Str = "Height") -> List<Text> {
  listed_in(
    file_of([
      ("{heading} (m)", "2", "0.3"),
      ("Habit", "shrub", "shrub"),
      ("Stem", "hollow", "hollow"),
      ("Flower colour", "purple", "purple"),
      ("Cyathium shape", "oval", "oval"),
    ]),
    text,
  )
}

test "once a clause has named a part, a height is the plant's only if it says so" {
  part = each(
    "Flowers purple",
    "Flowers in spikes",
    "With purple flowers",
    "Shrub with leaves in rosettes",
    "Spikes dense",
    "Cyathium oval",
  )

  for between in [",", ", erect,", ", stems hollow,", ", plant hairy,", " (look closely),"] {
    for amount in ["30 cm tall", "under 1 m high", "not taller than 1 m", "20-40 cm tall"] {
      expect listed_by_height("{part}{between} {amount}") == ["true", "other"]
      expect listed_by_height("{part}{between} plant {amount}") == ["other"]
      expect listed_by_height("{part}{between} height {amount}") == ["other"]
      expect listed_by_height("{part}; {amount}") == ["other"]
      expect listed_by_height("{amount}, {part}") == ["other"]
    }
  }

  expect listed_by_height("{part}, 30 cm tall", "Height range") == ["true", "other"]
  expect listed_by_height("{part}, max 30 cm tall", "Max height") == ["true", "other"]
  expect listed_by_height("Plant 2 m tall, {part}, 30 cm tall").has("true")
}

test "a height is still the plant's after its stems, or after words that name no part" {
  lead_in = each("Stems hollow", "Stems erect", "Habit shrub", "Evergreen", "Smells of garlic")
  expect listed_by_height("{lead_in}, over 1 m tall") == ["true"]
}

test "a leaf's width isn't taken for the whole plant's" {
  file = "Name,Leaf shape,Leaf width (cm),Plant width (m)\nA,oval,2,3\nB,oval,9,1\n"
  expect listed_in(file, "Leaves oval, 2 cm wide") == ["A"]
}

test "what's said of the flowers isn't taken for their bracts or petals" {
  file = "Name,Flower bracts,Flower petals\nA,green,5\nB,white,4\n"
  expect listed_in(file, each("Flowers white", "Flowers 2 or 3")) == ["A", "B"]
}

test "a measurement isn't taken for a diameter unless it says so" {
  expect listed_in(hedgerow_csv, "Stems over 2 m")
    == ["Ground ivy", "Ivy", "Bramble", "Balsam", "Buddleia"]
  expect listed_in(hedgerow_csv, "Stems over 6 cm in diameter") == ["Ivy", "Buddleia"]
  expect listed_in(hedgerow_csv, "Leaves over 15 cm") == ["Balsam", "Buddleia"]
}

test "a height that follows a part isn't the plant's, unless it says so" {
  (text, expected): (Str, List<Text>) = each(
    ("Flowers in spikes, 30 cm tall", ["Ground ivy", "Ivy", "Bramble", "Balsam", "Buddleia"]),
    ("Flowers purple, 30 cm tall", ["Ground ivy", "Buddleia"]),
    ("Flowers purple; 30 cm tall", ["Ground ivy"]),
    ("Flowers purple, plant 30 cm tall", ["Ground ivy"]),
    ("Stems hollow, over 3 m tall", []),
  )

  expect listed_in(hedgerow_csv, text) == expected
}

expect messages.at_choice(draft_in(hedgerow_csv, ["Flowers purple, 30 cm tall", ""]), 0)
  .any(message => message.text.starts_with("“30 cm tall” may be the height of a part"))
