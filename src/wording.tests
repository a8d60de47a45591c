// What the editor makes of records and descriptions that are worded as floras word them.
import ./messages
import ./printing
import ./samples { draft_in, hedgerow_csv, listed, listed_in, riverside_csv }
import ./species_file

fn mistakes(choice: Str) -> List<Text> {
  messages.at_choice(draft_in(riverside_csv, [choice, ""]), 0)
    .filter(message => message.severity is :mistake)
    .map(message => message.text)
}

test "a state covers its kinds, and a plant with only that state may be any of them" {
  expect listed_in(riverside_csv, each("Leaves toothed", "Leaves finely toothed"))
    == ["Hogweed", "Balsam"]
  expect listed_in(riverside_csv, "Leaves not finely toothed")
    == ["Knotweed", "Hogweed", "Loosestrife", "Gorse"]
}

test "denying a state rules out its kinds" {
  expect listed_in(riverside_csv, "Leaves not toothed") == ["Knotweed", "Loosestrife", "Gorse"]
  expect mistakes("Leaves not toothed > Balsam") == [
    "1a contradicts the record: Balsam has leaf margin finely toothed, but 1a says not toothed.",
  ]

  page = printing.page(draft_in(riverside_csv, ["Leaves not toothed > Balsam", ""]))
  expect page.contains("DRAFT, not for use in the field: it has 1 mistake")
}

test "a state overlaps its kinds" {
  flags = messages.for_key(draft_in(riverside_csv, ["Leaves toothed", "Leaves finely toothed"]))
  expect flags[..2].map(flag => flag.text) == [
    "Pair 1 overlaps: both choices fit leaf margin finely toothed.",
    "Pair 1 leaves out Knotweed, Loosestrife and Gorse.",
  ]
}

test "a kind ends with all the words of its general state" {
  file = "Name,Fruit colour\nA,yellow-green\nB,green\nC,yellow\nD,evergreen\nE,lacking green\n"
  expect listed_in(file, "Fruit green") == ["A", "B"]
  expect listed_in(file, "Fruit yellow") == ["C"]
  expect listed_in(file, "Fruit not green") == ["C", "D", "E"]
  expect listed_in(file, "Fruit dark green") == ["A", "B", "C", "D", "E"]
  expect listed_in(file, "Fruit green, yellow-green or yellow") == ["A", "B", "C"]
}

// Returns what the path says, once the text has been typed into 1a.
fn path_says(text: Str) -> Text {
  written = draft_in(riverside_csv, [text, ""])
  written.summary(written.stated_at(0, text.size)).join("; ")
}

expect path_says("Leaves finely toothed or toothed") == "leaf margin toothed"

expect path_says("Leaves toothed, not finely toothed")
  == "leaf margin toothed but not finely toothed"

test "a range of months includes those between its ends" {
  text = each("Flowering August", "Flowering Aug")
  expect listed_in(riverside_csv, text) == ["Knotweed", "Balsam", "Loosestrife"]
  expect mistakes("{text} > Balsam") == []
  expect mistakes("{text} > Hogweed")
    == ["1a contradicts the record: Hogweed has flowering months june or july, but 1a says august."]
}

test "a range may be in a description, and may run over the new year" {
  expect listed_in(riverside_csv, "Flowering January") == ["Gorse"]
  expect listed_in(riverside_csv, "Flowering May to July")
    == ["Hogweed", "Balsam", "Loosestrife", "Gorse"]
  expect listed_in(riverside_csv, "Flowering October-February") == ["Knotweed", "Balsam", "Gorse"]
}

test "a plant whose months are unknown may flower in any" {
  expect listed_in(riverside_csv.replace("June to October", "?"), "Flowering January")
    == ["Balsam", "Gorse"]
  expect listed_in(hedgerow_csv.replace("March to May", "?"), "Flowering June")
    == ["Ground ivy", "Bramble", "Balsam", "Buddleia"]
}

expect path_says("Flowering May to July, July to Sept") == "flowering months may to september"
expect path_says("June-flowering") == "flowering months june"
expect path_says("Flowering not Nov-Feb") == "flowering months march to october"

test "months that are only partly understood rule nothing out" {
  rest = each(", rarely Aug", " (to Sept)", " to late August", " October", " to")
  expect path_says("Flowering June{rest}") == ""
}

test "a cell that denies a state allows any other" {
  expect listed_in(riverside_csv, each("Stems not hollow", "Stems solid"))
    == ["Loosestrife", "Gorse"]
  expect listed_in(riverside_csv, "Stems hollow") == ["Knotweed", "Hogweed", "Balsam"]
}

test "a denial isn't a kind of what it denies" {
  file = "Name,Habit\nA,woody\nB,non-woody\nC,softly woody\nD,floating\n"
  expect listed_in(file, "Woody") == ["A", "C"]
  expect listed_in(file, each("Non-woody", "Not woody", "Floating")) == ["B", "D"]
}

test "a cell may deny a word of its trait's name" {
  file = "Name,Flower scent\nA,sweet\nB,no scent\nC,foul\n"
  expect listed_in(file, "Flower scent sweet") == ["A", "B"]
  expect listed_in(file, "Flowers with scent") == ["A", "B", "C"]
  expect listed_in("Name,Flower scent\nA,sweet scent\nB,no scent\n", "Flowers without scent")
    == ["B"]
}

test "naming the other states may not cover a plant that has only a denial" {
  flags = messages.for_key(draft_in(riverside_csv, ["Stems hollow", "Stems solid"]))
  expect flags[0].text == "Pair 1 leaves out Loosestrife with stem not hollow or solid."
}

test "non- doesn't deny the next state in a list" {
  file = "Name,Habit\nA,woody\nB,climbing\nC,{each("floating", "non-woody")}\n"
  text = each("Non-woody or climbing", "Non-woody to climbing", "Non-woody, or climbing")
  expect listed_in(file, text) == ["A", "B", "C"]
}

test "the usual ways to write a count aren't taken for a denial, a length or a limit" {
  file = "Name,Petals,Petal length (cm)\nA,4,1\nB,5,1\nC,6,1\n"
  expect listed_in(file, each("No. of petals 5", "Petals 5 in number", "Petals - 5")) == ["B"]
}

test "the No. in a heading doesn't swallow a description's denial" {
  expect listed_in("Name,No. of petals\nA,4\nB,5\n", "No more than 4 petals") == ["A"]
}

test "a no that may be short for number rules nothing out" {
  expect listed_in("Name,Petals\nA,4\nB,5\n", "Petal no 4") == ["A", "B"]
  expect listed_in("Name,Petal no\nA,4\nB,5\n", "No more than 4 petals") == ["A", "B"]
  expect listed_in("Name,Thorns\nA,yes\nB,no\n", "Thorns: no. and so smooth") == ["A", "B"]
}

expect listed_in("Name,Leaf length (cm)\nA,4\nB,5\nC,6\n", "Leaves -5 cm") == ["A", "B"]

test "a leaf's width isn't taken for the whole plant's" {
  file = "Name,Leaf shape,Leaf width (cm),Plant width (m)\nA,oval,2,3\nB,oval,9,1\n"
  expect listed_in(file, "Leaves oval, 2 cm wide") == ["A"]
}

test "what's said of the flowers isn't taken for their bracts or petals" {
  file = "Name,Flower bracts,Flower petals\nA,green,5\nB,white,4\n"
  expect listed_in(file, each("Flowers white", "Flowers 2 or 3")) == ["A", "B"]
}

test "an exception in plain words keeps the plant that it speaks of" {
  (text, column) = each(
    ("Petals 5, rarely six", "Petals\nA,5\nB,6"),
    ("Petals none, 4 or 5", "Petals\nA,5\nB,0"),
    ("Height 1 m; up to 3 m in shade", "Height (m)\nA,1\nB,3"),
    ("Flowering May and on into autumn", "Flowering\nA,May\nB,September"),
    ("Thorns present, rarely unarmed", "Thorns\nA,yes\nB,no"),
    ("Flowers white; turning pink", "Flower colour\nA,white\nB,pink"),
    ("Stems hollow, pithy or woody", "Stem\nA,hollow\nB,not hollow"),
  )

  expect listed_in("Name,{column}\n", text) == ["A", "B"]
}

test "a denial or an or that a whole list shares isn't lost for part of it" {
  file = "Name,Thorns,Tendrils,Stem,Flower colour\nA,no,no,solid,yellow\nB,yes,yes,hollow,white\n"
  text = each(
    "Lacks hairs, thorns and tendrils",
    "Without thorns and hollow stems",
    "With thorns, tendrils or solid stems",
    "Stems hollow, tendrils present or flowers yellow",
  )

  expect listed_in(file, text).has("A")
}

test "a cell's alternatives aren't run together into one state" {
  colours = "Name,Flower colour\nA,white {each("rarely", "but sometimes")} pink\nB,white\nC,pink\n"
  expect listed_in(colours, "Flowers white") == ["A", "B"]

  leaves = "Name,Leaf arrangement\nA,whorls of 3 or opposite\nB,whorls of 3\nC,opposite\n"
  expect listed_in(leaves, "Leaves whorls of 3") == ["A", "B"]
}

test "a plant that's only rarely in some state is mostly in another" {
  expect listed_in("Name,Stem\nA,rarely hollow\nB,hollow\n", "Stems not hollow") == ["A"]
}

test "among ordinary states, the words for no are one state" {
  file = hedgerow_csv.replace("yes", "curved").replace("vine,no", "vine,absent")
  expect listed_in(file, each("No thorns", "Thorns absent"))
    == ["Ground ivy", "Ivy", "Balsam", "Buddleia"]
}

test "never denies a state" {
  expect listed_in(hedgerow_csv, each("Stems solid", "Stems never hollow"))
    == ["Ground ivy", "Ivy", "Bramble", "Buddleia"]
  expect listed_in(hedgerow_csv, "Stems hollow") == ["Balsam"]
  expect species_file.parse(
    hedgerow_csv.replace("never", "solid/never")
  ) fails species_file.Mistake { line: 3, .. }
}

test "a measurement isn't taken for a diameter unless it says so" {
  expect listed_in(hedgerow_csv, "Stems over 2 m")
    == ["Ground ivy", "Ivy", "Bramble", "Balsam", "Buddleia"]
  expect listed_in(hedgerow_csv, "Stems over 6 cm in diameter") == ["Ivy", "Buddleia"]
  expect listed_in(hedgerow_csv, "Leaves over 15 cm") == ["Balsam", "Buddleia"]
}

test "a height that follows a part isn't the plant's, unless it says so" {
  (text, expected): (Str, List<Text>) = each(
    ("Flowers in spikes, 30 cm tall", ["Ground ivy", "Ivy", "Bramble", "Balsam", "Buddleia"]),
    ("Flowers purple, 30 cm tall", ["Ground ivy", "Buddleia"]),
    ("Flowers purple; 30 cm tall", ["Ground ivy"]),
    ("Flowers purple, plant 30 cm tall", ["Ground ivy"]),
    ("Stems hollow, over 3 m tall", []),
  )

  expect listed_in(hedgerow_csv, text) == expected
}

expect messages.at_choice(draft_in(hedgerow_csv, ["Flowers purple, 30 cm tall", ""]), 0)
  .any(message => message.text.starts_with("“30 cm tall” may be the height of a part"))

test "two single lengths joined by or include what's between" {
  expect listed_in(hedgerow_csv, "2 or 3 m tall") == ["Bramble", "Balsam", "Buddleia"]
  expect listed_in(hedgerow_csv, "Under 1 or over 4 m tall") == ["Ground ivy", "Ivy"]
  expect listed_in(hedgerow_csv.replace("2.5", "2 or 3"), "2.4-2.6 m tall")
    == ["Bramble", "Buddleia"]
}

test "each of README.md's limits strikes a plant off, and what it says to write instead doesn't" {
  thorny = "Name,Habit,Thorns,Leaf arrangement\nA,tree,no,alternate\nB,shrub,yes,alternate\n"
  varied = "Name,Flower colour,Petals\nA,white,5\nB,pink,3\n"
  for (file, limited, instead) in [
    (thorny, "Tree or shrub with thorns", "Tree or shrub"),
    (thorny, "Leaves alternate, without thorns", "Leaves alternate; leaves without thorns"),
    (thorny, "Shrub with thorns or climber", "Shrub or climber"),
    (varied, "Flowers white, cream", "Flowers white or cream"),
    (varied, "Flowers white or pink, white", "Flowers white or pink"),
    (varied, "Petals 3-5, 5-7", "Petals 3-5 or 5-7"),
  ] {
    expect listed_in(file, limited) is ["A" | "B"] and listed_in(file, instead) == ["A", "B"]
  }

  for (heading, other, text, limited, instead) in [
    ("Leaf shape", "5-lobed", "Leaves not 5-lobed", "3-5 lobed", "3-lobed/4-lobed/5-lobed"),
    ("Stem", "solid", "Stems hollow", "usually not hollow", "solid, rarely hollow"),
    ("Height (m)", "9", "1.5 m tall", "1-2; 30-50 cm", "1-2 m; 30-50 cm"),
  ] {
    file = "Name,{heading}\nA,\"#\"\nB,{other}\n"
    expect listed_in(file.replace("#", limited), text) == []
    expect listed_in(file.replace("#", instead), text) == ["A"]
  }
}

test "18 cm and up isn't just 18 cm" {
  kept = listed("Leaves 18 cm and up long")
  expect kept.has("Giant knotweed") and kept.has("Giant hogweed") and kept.has("Tree of heaven")
}
