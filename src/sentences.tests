// Tries descriptions that speak of several traits, on a plant for each mix of those traits.
import ./key { Term }
import ./reading
import ./samples { kept }
import ./species { Species }
import ./species_file
import ./terms { Glossary }
import ./trial { Few }

// A plant has the first cell or the second for each of these.
table Column | heading: Str       | first: Str | second: Str {
  habit      | "Habit"            | "shrub"    | "vine"
  length     | "Leaf length (cm)" | "4"        | "10"
  width      | "Leaf width (cm)"  | "2"        | "5"
  petals     | "Petals"           | "4"        | "6"
  sepals     | "Sepals"           | "3"        | "5"
  thorns     | "Thorns"           | "yes"      | "no"
  spines     | "Spines"           | "yes"      | "no"
  tendrils   | "Tendrils"         | "yes"      | "no"
}

const plant_count = 256

fn has_first(plant: Size, column: Column) -> Bool { (plant >> Int(column)) % 2 == 0 }

fn every_mix() -> Species {
  var file = "Name,{Column.all.map(column => column.heading).join(",")}\n"
  for plant in 0..plant_count {
    cells =
      Column.all.map(column => if has_first(plant, column) { column.first } else { column.second })
    file.add("p{plant},{cells.join(",")}\n")
  }

  species_file.parse(file) catch _ { panic("it's a species file") }
}

const flora = every_mix()

fn plants_where(fits: fn(Size) -> Bool) -> List<Size> {
  everyone: List<Size> = List.filled_by(plant_count, plant => plant)
  everyone.filter(plant => fits(plant))
}

// Each of these is complete in itself, and fits just the first cell of a column or the second.
const phrases: List<(Text, Column, Bool)> = [
  ("shrub", :habit, true),
  ("habit vine", :habit, false),
  ("leaves under 10 cm long", :length, true),
  ("leaf length 50-100 mm", :length, false),
  ("leaves narrower than 1 in", :width, true),
  ("leaves 5 cm wide", :width, false),
  ("petals 4 or 5", :petals, true),
  ("more than 4 petals", :petals, false),
  ("sepals 3", :sepals, true),
  ("sepals not 3", :sepals, false),
  ("with thorns", :thorns, true),
  ("no thorns", :thorns, false),
  ("spines present", :spines, true),
  ("spines absent", :spines, false),
  ("has tendrils", :tendrils, true),
  ("without tendrils", :tendrils, false),
]

table Joint | words: Str {
  comma     | ", "
  also      | " and "
  comma_and | ", and "
  semicolon | "; "
  remark    | " (look closely), "
  prose     | "; smells of garlic; "
}

// Returns a description of several traits, and the plants that it fits.
fn sentence(picks: [(u8, Joint)]) -> (Text, List<Size>) {
  var text = "", said = Map<Column, Bool>()
  for (pick, joint) in picks {
    (words, column, is_first) = phrases[pick % phrases.size]
    if said.has(column) { continue }

    // A bare "shrub" can't follow a part of the plant in the same clause.
    if not said.is_empty() {
      text.add(if words == "shrub" { "; " } else { joint.words })
    }

    text.add(words)
    said[column] = is_first
  }

  fitting =
    plants_where(plant => said.all((column, is_first) => has_first(plant, column) == is_first))
  (text, fitting)
}

test "phrases about different traits all count, however they're joined" (picks: List<(u8, Joint)>) {
  (text, fitting) = sentence(picks)
  possible = kept(flora, text)
  expect fitting.all(plant => possible.has(plant))

  // A second "and" with no comma before it may leave its two phrases unrecognized.
  if text.replace(";", ",").split(',').all(piece => piece.count(" and ") <= 1) {
    expect possible == fitting
  }
}

test "an unknown word strikes off no more plants, wherever it's put" (
  picks: List<(u8, Joint)>,
  place: u8,
  has_comma: Bool,
) {
  (text, fitting) = sentence(picks)
  var parts = text.words().map(word => Text(word))
  parts.insert(place % (parts.size + 1), if has_comma { "zzz," } else { "zzz" })
  possible = kept(flora, parts.join(" "))
  expect fitting.all(plant => possible.has(plant))
}

type Armature = thorns | spines | tendrils

fn Armature.is_on(self, plant: Size) -> Bool {
  has_first(plant, Column.from_name(@name) else panic("each has a column"))
}

// How many of the listed things a plant has to have.
type Quota = all_of | some_of | none_of | any_number

// The list takes the place of the #.
table Frame   | words: Str                | last_joint: Str | quota: Quota {
  bare        | "#"                       | " and "         | :all_of
  having      | "Shrub or vine with #"    | " and "         | :all_of
  present     | "# present"               | " and "         | :all_of
  bare_or     | "#"                       | " or "          | :some_of
  having_or   | "With #"                  | " or "          | :some_of
  present_or  | "# present"               | " or "          | :some_of
  absent      | "# absent"                | " and "         | :none_of
  lacking     | "# lacking"               | " and "         | :none_of
  not_present | "# not present"           | " and "         | :none_of
  missing     | "# missing"               | " and "         | :none_of
  without     | "Without #"               | " and "         | :none_of
  without_or  | "Shrub or vine without #" | " or "          | :none_of
  no          | "No #"                    | " or "          | :none_of
  neither     | "Neither #"               | " nor "         | :none_of
  lacks       | "Lacks hairs, #"          | " and "         | :none_of
  free_of     | "Free of hairs, #"        | " and "         | :none_of
  unknown_end | "# and hairs nowhere"     | ", "            | :none_of
  either_way  | "# present or absent"     | " and "         | :any_number
  not_always  | "#, sometimes missing"    | " and "         | :any_number
}

test "words that a list of traits shares never strike off a plant that they fit" {
  frame = each(Frame.all)
  named = Armature.all[..each(1..=3)]
  var list = named[0].name + ""
  for at in 1..named.size {
    list.add("{if at + 1 < named.size { ", " } else { frame.last_joint }}{named[at].name}")
  }

  fitting = plants_where(plant => match frame.quota {
    :all_of => named.all(armature => armature.is_on(plant))
    :some_of => named.any(armature => armature.is_on(plant))
    :none_of => not named.any(armature => armature.is_on(plant))
    :any_number => true
  })

  possible = kept(flora, frame.words.replace("#", list))
  expect fitting.all(plant => possible.has(plant))
  if frame.quota is :all_of { expect possible == fitting }
}

test "a list of different traits with an or in it keeps a plant that fits any one" (
  picks: Few<u8>,
  last_two: [u8; 2],
  has_last_comma: Bool,
) {
  named = (copy picks + last_two).map(pick => phrases[pick % phrases.size])
  if Set.of(named.map(((_, column, _)) => column)).size < named.size { return }

  last = named.size - 1
  text = named[..last].map(((words, _, _)) => words).join(", ")
    + "{if has_last_comma { "," } else { "" }} or {named[last].0}"

  possible = kept(flora, text)
  fitting = plants_where(
    plant => named.any(((_, column, is_first)) => has_first(plant, column) == is_first)
  )
  expect fitting.all(plant => possible.has(plant))
}

test "a denial at the head of a list may be meant for a state in it" {
  armed = species_file.parse("Name,Thorns,Stem,Flower colour\nA,no,solid,pink\nB,no,hollow,white\n")
  lead_in = each("Without", "Lacking", "Plant without")
  list = each(
    "thorns and hollow stems",
    "thorns, hollow stems and white flowers",
    "white flowers and hollow stems",
    "hollow stems, thorns and white flowers",
  )

  expect kept(armed, "{lead_in} {list}").has(0)

  plain = each(
    "Without thorns, stems hollow",
    "No thorns, hollow stems",
    "Without thorns and with hollow stems",
  )
  expect kept(armed, plain) == [1]
}

test "a denial doesn't reach a trait that speaks for itself" {
  text = each(
    "Thorns and no tendrils",
    "Thorns present, tendrils absent",
    "Without tendrils, with thorns",
    "No tendrils; thorns",
    "No tendrils; with thorns, leaves red or green",
  )

  expect kept(flora, text)
    == plants_where(plant => has_first(plant, :thorns) and not has_first(plant, :tendrils))
}

test "a comparison may be meant for the next number too" {
  joint = each(" and ", ", ")
  narrow = plants_where(plant => has_first(plant, :width))
  width = each("5", "4 or 5")
  expect kept(
    flora,
    "Leaves {each("up to", "under", "no more than")} 20 cm long{joint}{width} cm wide",
  ).filter(plant => narrow.has(plant)) == narrow
  expect kept(flora, "At least 4 petals{joint}3 sepals").size == plant_count
}

test "a comparison doesn't reach a range, another kind of number, or one that follows its name" {
  (text, column) = each(
    ("Leaves up to 20 cm long and 1-2 cm wide", Column.width),
    ("Leaves 1-20 cm long and 2 cm wide", :width),
    ("Leaves up to 20 cm long, 4 petals", :petals),
    ("At least 4 petals, sepals 3", :sepals),
    ("At least 4 petals; 3 sepals", :sepals),
  )

  expect kept(flora, text) == plants_where(plant => has_first(plant, column))
}

test "words after a number may take it back" {
  rest = each(" and up", " and upwards", ", at least", " (at most)", " (max)", ", minimum")
  expect kept(flora, each("Leaves 4 cm long{rest}", "Petals 4{rest}")).size == plant_count
  expect kept(
    flora,
    "Leaves 5 cm long{each(" (about)", ", approximately", " (approx)", ", roughly")}",
  ).size == plant_count
  expect kept(flora, "Petals 4 (sometimes {each("absent", "missing")})").size == plant_count
}

test "an unread phrase about another dimension may still take back a number" {
  expect kept(flora, "Petals 4, rarely 6 and leaves 5 cm long").size == plant_count
  expect kept(flora, "Leaves 4 cm long, rarely 10 cm and 2 cm wide").size == plant_count
  expect kept(flora, "Petals 4, 2 cm long") == plants_where(plant => has_first(plant, :petals))

  stems = species_file.parse("Name,Stem diameter (cm)\nA,4\n")
  expect reading.read("Stems 2 cm, rarely 4 cm across", stems.traits).stated == []
}

test "an or that's inside one item of a list leaves the other items alone" {
  text = each(
    "Shrub with thorns or tendrils",
    "Shrub, leaves red or green",
    "Shrub, red or green leaves",
  )
  expect kept(flora, text) == plants_where(plant => has_first(plant, :habit))
}

// Each of the phrases is the meaning of a term, from "stems zz a" to "stems zz p". They begin with
// a part, since a denial may reach over a comma to a term that doesn't.
fn own_words(at: Size) -> Text { "stems zz {Char(u8('a' + at))}" }

const glossary = Glossary.new(
  List.filled_by(phrases.size, at => Term { words: own_words(at), meaning: phrases[at].0 }),
  flora.traits,
)

// Puts a term in the place of each phrase that's picked.
fn in_own_words(text: Str, is_picked: [Bool; 16]) -> Text {
  var rewritten = Text(text)
  for at, (words, _, _) in phrases {
    if is_picked[at] { rewritten = rewritten.replace(words, own_words(at)) }
  }

  rewritten
}

test "terms count as their meanings, however they're joined" (
  picks: List<(u8, Joint)>,
  is_picked: [Bool; 16],
) {
  (text, fitting) = sentence(picks)
  expect kept(flora, text, glossary.definitions) == kept(flora, text)

  possible = kept(flora, in_own_words(text, is_picked), glossary.definitions)
  expect fitting.all(plant => possible.has(plant))
  if text.replace(";", ",").split(',').all(piece => piece.count(" and ") <= 1) {
    expect possible == fitting
  }
}

test "no exception and no or strikes off a plant that a term or its meaning fits" {
  (first, second) = (each(0..phrases.size), each(0..phrases.size))
  is_one_trait = phrases[first].1 == phrases[second].1
  fitting = plants_where(plant => {
    [first, second].any(at => has_first(plant, phrases[at].1) == phrases[at].2)
  })

  joints: List<Str> = if is_one_trait {
    [" or ", ", or ", ", rarely ", " (or ", "; seldom "]
  } else {
    [" or ", ", or "]
  }

  for joint in joints {
    for (before, after) in [
      (own_words(first), own_words(second)),
      (own_words(first), phrases[second].0),
      (phrases[first].0, own_words(second)),
    ] {
      // A "not" reaches over an "or", with or without terms.
      if before == "sepals not 3" and joint == " or " and is_one_trait { continue }

      possible = kept(flora, before + joint + after, glossary.definitions)
      expect fitting.all(plant => possible.has(plant))
    }
  }
}

test "words that widen a number keep the plants beyond it, whatever follows them" {
  (start, dimension, column) = each(
    ("Leaves 4 cm", " long", Column.length),
    ("Leaves 4 cm", " in length", :length),
    ("Leaves 4 cm", " wide", :length),
    ("Leaf width 2 cm", " across", :width),
    ("Petals 4", " per flower", :petals),
  )

  widening = each("and up", "and upwards", "and over", "and beyond", "and more", "at least")
  for rest in ["", " when mature", " with 5 lobes", " and 2 mm thick"] {
    for frame in [" #D", ", #D", " (#)D", " (#D)", "D #"] {
      text = start + frame.replace("#", widening).replace("D", dimension) + rest
      expect (text, kept(flora, text).any(plant => not has_first(plant, column))) == (text, true)
    }
  }
}

test "a comparison with a number of its own doesn't widen the one before" {
  lengths = species_file.parse("Name,Leaf length (cm)\nA,4\nB,10\n")
  rest = each("up to 2 cm wide", "over 2 cm wide", "more than 2 cm wide", "at least 2 cm wide")
  expect kept(lengths, "Leaves 4 cm long and {rest}") == [0]
}
