import ./reading
import ./samples { recorded }

fn mistake(text: Str) -> Text {
  _ = parse(text) catch e { return "{e.line}: {e.message}" }
  "no mistake"
}

expect recorded("Flower colour", ["White", "pink/white", "red, rarely Pink", "?", ""]) == [
  "flower colour white",
  "flower colour white or pink",
  "flower colour pink or red",
  "unknown",
  "unknown",
]

expect recorded("Leaf shape", ["oval to heart-shaped", "Heart shaped", "3-5 lobed"])
  == ["leaf shape oval or heart-shaped", "leaf shape heart-shaped", "leaf shape 3-5 lobed"]

expect recorded(each("Flowering", "Flowering (months)"), [
  "Sept.-Nov., rarely to Dec.",
  "Oct/May and June",
  "?",
]) == ["flowering september to december", "flowering may or june or october", "unknown"]

test "a column in which no cell has only months is ordinary states" {
  expect recorded("Flowering", ["late June to October", "spring"])
    == ["flowering late june or october", "flowering spring"]
}

expect recorded("Height (m)", ["1-3", "30-50 cm", "up to 2", "n/a"])
  == ["height 1–3 m", "height 0.3–0.5 m", "height up to 2 m", "unknown"]

expect recorded(each("leaf_length_cm", "Leaf length in cm"), ["7"]) == ["leaf length 7 cm"]
expect recorded("Height (m)", ["10'", "5’-10’"]) == ["height 3.048 m", "height 1.524–3.048 m"]
expect recorded("Seed weight (g)", ["0.5-2"]) == ["seed weight 0.5–2 g"]
expect recorded("Petals", ["5", "4, 8"]) == ["petals 5", "petals 4 or 8"]

expect recorded("Thorns", ["yes", "Absent", "yes/no"])
  == ["thorns present", "thorns absent", "thorns of any kind"]

expect recorded("Thorns", ["yes", "not present", "rarely present"])
  == ["thorns present", "thorns absent", "thorns of any kind"]

expect mistake("name,thorns\nIvy,no\nGorse,sometimes\n").starts_with("3: thorns is “sometimes”")
expect recorded("Petals ({each("count", "number")})", ["4-5"]) == ["petals 4–5"]

test "names and notes aren't traits, and blank rows and columns are skipped" {
  found =
    parse("\u{feff}Name;Latin name;Notes;# source;Habit;\r\n;;;;;\r\nIvy;Hedera;(!);x;vine;\r\n")
  expect found.traits.map(each_trait => each_trait.name) == ["habit"]
  expect found.plants.map(plant => plant.name) == ["Ivy"]
}

test "a mistake is reported with its line" {
  expect mistake(each("", "name,habit\n"))
    == "1: expected a row of headings, and then a row for each plant"
  expect mistake("name,habit\nIvy,vine\nIVY,tree\n") == "3: IVY is listed twice"
  expect mistake("name,habit\n,vine\n") == "2: this plant has no name"
  expect mistake("name,habit\nIvy,vine,tree\n") == "2: expected 2 cells, but found 3"
  expect mistake("name,\nIvy,vine\n") == "1: column 2 needs a heading in plain words"
  expect mistake("name,stem,Stems\nIvy,a,b\n") == "1: there are two columns for stems"
  expect mistake("name,habit\nIvy,\"vine\n").starts_with("2: ")
  expect mistake("name,habit\nIvy,vine?\n")
    == "2: habit is “vine?”, but expected plain words such as white/pink"
  expect mistake("name,height (m)\nIvy,1\nGorse,3-1\n")
    == "3: height is “3-1”, but expected a number or a range such as 1.5-3"
  expect mistake("name,height\nIvy,{each("1.5", "30 cm")}\n").contains("a heading with a unit")
  expect mistake("name,petals\nIvy,5\nGorse,many\n").starts_with("3: petals is “many”")
}

test "any heading and cells are read or refused, without a panic" (
  heading: Text,
  cells: List<Text>,
) {
  var writer = csv.Writer.for_programs(',')
  writer.write_row(["name", heading])
  for at, cell in cells { writer.write_row(["plant {at}", cell]) }
  found = parse(writer.take_text()) catch _ { return }
  expect found.plants.size == cells.size
}

expect recorded("Habit", [
  "non-woody", "Not a tree.", "no", "no/few", "without 3-5 lobes", "non-3-lobed",
])
  == [
    "habit not woody",
    "habit not tree",
    "habit no",
    "habit no or few",
    "habit not 3-5 lobes",
    "habit not 3-lobed",
  ]

expect recorded("Colour", [
  "forget-me-not blue", "red with spots", "not red with spots", "not known",
]) == ["colour forget-me-not blue", "colour red with spots", "colour not red with spots", "unknown"]

expect recorded("Flowering", ["not June", "May-July"])
  == ["flowering july to may", "flowering may to july"]

test "a denial has to be alone in its cell" {
  cell = each(
    "solid/not hollow",
    "not hollow or solid",
    "not hollow/not solid",
    "not hollow nor solid",
    "not hollow and solid",
    "not hollow but solid",
    "solid but not hollow",
    "solid - not hollow",
    "solid-not hollow",
    "not not hollow",
    "May/not June",
    "not June-August",
    "not June to August",
  )

  expect mistake("name,stem\nIvy,?\nGorse,{cell}\n")
    == "3: stem is “{cell}”, but a denial has to be of one state, with nothing else in its cell"
}

expect mistake("name,stem\nIvy,not hollow?\n").contains("expected plain words")

expect recorded("Leaves", ["whorls of 3 or more", "3 to rarely 5 lobed", "not usually hairy"])
  == ["leaves whorls of 3 or more", "leaves 3 to rarely 5 lobed", "leaves not hairy"]

expect recorded("Flowering", ["rarely June", "June-rarely Aug"])
  == ["flowering january to december", "flowering june to august"]

expect mistake("name,stem\nIvy,rarely hollow?\n").contains("expected plain words")

// Puts the odd cells at each place among the plain ones, and expects the first to be refused.
fn check_odd_cells(heading: Str, plain: [Str], odd: [Str], accepted: Str) {
  for place in 0..=plain.size {
    var text = "name,{heading}\nunknown,?\n"
    cells = copy plain[..place] + odd[..1] + plain[place..] + odd[1..]
    for at, cell in cells { text.add("plant {at},\"{cell}\"\n") }

    found = mistake(text)
    expect found.starts_with("{place + 3}: ")
    expect found.contains("is “{odd[0]}”, but expected {accepted}")
  }
}

test "a column with months in it has nothing else" {
  plain = each("May", "June-Aug", "Nov to Feb", "not June", "March, rarely April")
  odd = each("late March", "spring", "all year", "June to", "May?", "6-8", "no", "not in winter")
  heading = each("Flowering", "Fruiting (months)")
  check_odd_cells(heading, [plain], [odd], "months")
  check_odd_cells(heading, [plain, "July"], [odd, "autumn"], "months")
}

test "a column with a yes in it has only yes and no" {
  yes = each("yes", "Present", "TRUE", "yes.", "yes/no", "rarely present")
  odd = each("few", "curved", "2", "1-2 cm", "yes?", "not curved", "present/few", "sometimes")
  heading = each("Thorns", "Thorns (y/n)")
  check_odd_cells(heading, [yes], [odd], "yes or no")
  check_odd_cells(heading, ["no", yes, "absent"], [odd, "many"], "yes or no")
}

expect mistake("name,thorns\nA,absent\nB,present/hooked\nC,straight\n").starts_with("3: ")

expect recorded("Thorns", ["not present", "none/curved"])
  == ["thorns absent", "thorns absent or curved"]

const heading_words: List<Text> = [
  "leaf", "stem", "thorns", "length", "width", "present", "absent", "hollow", "not", "of", "or",
  "with", "in", "days", "1", "June", "shorter", "above",
]

const heading_ends: List<Text> = [
  "", " cm", " in ft", " (in)", " (ft.)", " (in metres)", " (in in.)", " (m approx)", " (days)",
  " (g)", " (g.)", " (in grams)", " (°C)", " (%)", " (no.)", " (count)", " ()", " (plants)",
]

// Two plants' cells, and the ways to say either one, once the heading's unit is put for the #.
table Sample | first: Str | second: Str | values: Str {
  number     | "2"        | "9"         | "2,2 #,2 mm"
  yes_or_no  | "yes"      | "no"        | "present,absent"
  state      | "hollow"   | "solid"     | "hollow,solid"
  month      | "June"     | "May"       | "June,May"
}

type HeadingWords = List<u8> where 1 <= it.size <= 3

// Tries each value with every choice of the heading's words, before it and after it.
fn descriptions(heading: Str, sample: Sample) -> List<Text> {
  (name, unit) = heading.cut('(')
  var names: List<Text> = [""]
  for word in name.words() { names += names.map(named => "{named} {word}") }

  said = sample.values.replace("#", (unit else "").trim_suffix(")")).split(',').list()
  names.flat_map(named => said.flat_map(value => ["{named} {value}", "{value} {named}"]))
}

test "a column loads just if some description can state it" (picks: HeadingWords, end: u8) {
  // No heading repeats a word, or begins with "or".
  name = Set.of(picks.map(pick => heading_words[pick % heading_words.size])).keys().join(" ")
  if name.starts_with("or ") { return }

  for sample in Sample.all {
    heading = name + if sample is :number { heading_ends[end % heading_ends.size] } else { "" }
    known = [sample.first, sample.second].map(text => Cell(0, 2, text))
    traits = [headings.read(heading, known)]

    // Under "leaf in", which is in inches, it's the cells that are refused.
    if sample is :state and traits[0].kind is :measured(_) { continue }

    is_stated = not traits[0].words.is_empty()
      and descriptions(heading, sample).any(text => reading.read(text, traits).stated != [])

    refusal = mistake("name,{heading}\nA,{sample.first}\nB,{sample.second}\n")
    expect if is_stated { refusal == "no mistake" } else { refusal.starts_with("1: ") }
  }
}
