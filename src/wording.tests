// What the editor makes of records and descriptions that are worded as floras word them.
import ./draft { Draft }
import ./messages
import ./outlook { Outlook }
import ./printing
import ./samples { hedgerow_csv, key_of, riverside_csv }
import ./species_file

fn draft_of(lines: [Str], file: Str = riverside_csv) -> Draft {
  Draft.new(key_of(lines), Frozen.of(species_file.parse(file)))
}

// Returns the plants that are possible once the text has been typed into 1a.
fn listed(text: Str, file: Str = riverside_csv) -> Text {
  written = draft_of([text, ""], file)
  Outlook.new(written, 0, text.size).possible.map(at => written.flora.plants[at].name).join(" ")
}

fn mistakes(choice: Str) -> List<Text> {
  messages.at_choice(draft_of([choice, ""]), 0)
    .filter(message => message.severity is :mistake)
    .map(message => message.text)
}

test "a state covers its kinds, and a plant with only that state may be any of them" {
  expect listed(each("Leaves toothed", "Leaves finely toothed")) == "Hogweed Balsam"
  expect listed("Leaves not finely toothed") == "Knotweed Hogweed Loosestrife Gorse"
}

test "denying a state rules out its kinds" {
  expect listed("Leaves not toothed") == "Knotweed Loosestrife Gorse"
  expect mistakes("Leaves not toothed > Balsam") == [
    "1a contradicts the record: Balsam has leaf margin finely toothed, but 1a says not toothed.",
  ]

  page = printing.page(draft_of(["Leaves not toothed > Balsam", ""]))
  expect page.contains("DRAFT, not for use in the field: it has 1 mistake")
}

test "a state overlaps its kinds" {
  flags = messages.for_key(draft_of(["Leaves toothed", "Leaves finely toothed"]))
  expect flags[..2].map(flag => flag.text) == [
    "Pair 1 overlaps: both choices fit leaf margin finely toothed.",
    "Pair 1 leaves out Knotweed, Loosestrife and Gorse.",
  ]
}

test "a kind ends with all the words of its general state" {
  file = "Name,Fruit colour\nA,yellow-green\nB,green\nC,yellow\nD,evergreen\nE,lacking green\n"
  expect listed("Fruit green", file) == "A B"
  expect listed("Fruit yellow", file) == "C"
  expect listed("Fruit not green", file) == "C D E"
  expect listed("Fruit dark green", file) == "A B C D E"
  expect listed("Fruit green, yellow-green or yellow", file) == "A B C"
}

// Returns what the path says, once the text has been typed into 1a.
fn path_says(text: Str) -> Text {
  written = draft_of([text, ""])
  written.summary(written.stated_at(0, text.size)).join("; ")
}

expect path_says("Leaves finely toothed or toothed") == "leaf margin toothed"

expect path_says("Leaves toothed, not finely toothed")
  == "leaf margin toothed but not finely toothed"

test "a range of months includes those between its ends" {
  text = each("Flowering August", "Flowering Aug")
  expect listed(text) == "Knotweed Balsam Loosestrife"
  expect mistakes("{text} > Balsam") == []
  expect mistakes("{text} > Hogweed")
    == ["1a contradicts the record: Hogweed has flowering months june or july, but 1a says august."]
}

test "a range may be in a description, and may run over the new year" {
  expect listed("Flowering January") == "Gorse"
  expect listed("Flowering May to July") == "Hogweed Balsam Loosestrife Gorse"
  expect listed("Flowering October-February") == "Knotweed Balsam Gorse"
}

test "a plant whose months are unknown may flower in any" {
  expect listed("Flowering January", riverside_csv.replace("June to October", "?"))
    == "Balsam Gorse"
  expect listed("Flowering June", hedgerow_csv.replace("March to May", "?"))
    == "Ground ivy Bramble Balsam Buddleia"
}

expect path_says("Flowering May to July, July to Sept") == "flowering months may to september"
expect path_says("June-flowering") == "flowering months june"
expect path_says("Flowering not Nov-Feb") == "flowering months march to october"

test "months that are only partly understood rule nothing out" {
  rest = each(", rarely Aug", " (to Sept)", " to late August", " October", " to")
  expect path_says("Flowering June{rest}") == ""
}

test "a cell that denies a state allows any other" {
  expect listed(each("Stems not hollow", "Stems solid")) == "Loosestrife Gorse"
  expect listed("Stems hollow") == "Knotweed Hogweed Balsam"
}

test "a denial isn't a kind of what it denies" {
  file = "Name,Habit\nA,woody\nB,non-woody\nC,softly woody\nD,floating\n"
  expect listed("Woody", file) == "A C"
  expect listed(each("Non-woody", "Not woody", "Floating"), file) == "B D"
}

test "a cell may deny a word of its trait's name" {
  file = "Name,Flower scent\nA,sweet\nB,no scent\nC,foul\n"
  expect listed("Flower scent sweet", file) == "A B"
  expect listed("Flowers with scent", file) == "A B C"
  expect listed("Flowers without scent", "Name,Flower scent\nA,sweet scent\nB,no scent\n") == "B"
}

test "naming the other states may not cover a plant that has only a denial" {
  flags = messages.for_key(draft_of(["Stems hollow", "Stems solid"]))
  expect flags[0].text == "Pair 1 leaves out Loosestrife with stem not hollow or solid."
}

test "non- doesn't deny the next state in a list" {
  file = "Name,Habit\nA,woody\nB,climbing\nC,{each("floating", "non-woody")}\n"
  text = each("Non-woody or climbing", "Non-woody to climbing", "Non-woody, or climbing")
  expect listed(text, file) == "A B C"
}

test "the usual ways to write a count aren't taken for a denial, a length or a limit" {
  file = "Name,Petals,Petal length (cm)\nA,4,1\nB,5,1\nC,6,1\n"
  expect listed(each("No. of petals 5", "Petals 5 in number", "Petals - 5"), file) == "B"
}

test "the No. in a heading doesn't swallow a description's denial" {
  expect listed("No more than 4 petals", "Name,No. of petals\nA,4\nB,5\n") == "A"
}

test "a no that may be short for number rules nothing out" {
  expect listed("Petal no 4", "Name,Petals\nA,4\nB,5\n") == "A B"
  expect listed("No more than 4 petals", "Name,Petal no\nA,4\nB,5\n") == "A B"
  expect listed("Thorns: no. and so smooth", "Name,Thorns\nA,yes\nB,no\n") == "A B"
}

expect listed("Leaves -5 cm", "Name,Leaf length (cm)\nA,4\nB,5\nC,6\n") == "A B"

test "a leaf's width isn't taken for the whole plant's" {
  file = "Name,Leaf shape,Leaf width (cm),Plant width (m)\nA,oval,2,3\nB,oval,9,1\n"
  expect listed("Leaves oval, 2 cm wide", file) == "A"
}

test "what's said of the flowers isn't taken for their bracts or petals" {
  file = "Name,Flower bracts,Flower petals\nA,green,5\nB,white,4\n"
  expect listed(each("Flowers white", "Flowers 2 or 3"), file) == "A B"
}

test "an exception in plain words keeps the plant that it speaks of" {
  (text, column) = each(
    ("Petals 5, rarely six", "Petals\nA,5\nB,6"),
    ("Petals none, 4 or 5", "Petals\nA,5\nB,0"),
    ("Height 1 m; up to 3 m in shade", "Height (m)\nA,1\nB,3"),
    ("Flowering May and on into autumn", "Flowering\nA,May\nB,September"),
    ("Thorns present, rarely unarmed", "Thorns\nA,yes\nB,no"),
    ("Flowers white; turning pink", "Flower colour\nA,white\nB,pink"),
    ("Stems hollow, pithy or woody", "Stem\nA,hollow\nB,not hollow"),
  )

  expect listed(text, "Name,{column}\n") == "A B"
}

test "a denial or an or that a whole list shares isn't lost for part of it" {
  file = "Name,Thorns,Tendrils,Stem,Flower colour\nA,no,no,solid,yellow\nB,yes,yes,hollow,white\n"
  text = each(
    "Lacks hairs, thorns and tendrils",
    "Without thorns and hollow stems",
    "With thorns, tendrils or solid stems",
    "Stems hollow, tendrils present or flowers yellow",
  )

  expect listed(text, file).starts_with("A")
}

test "a cell's alternatives aren't run together into one state" {
  colours = "Name,Flower colour\nA,white {each("rarely", "but sometimes")} pink\nB,white\nC,pink\n"
  expect listed("Flowers white", colours) == "A B"

  leaves = "Name,Leaf arrangement\nA,whorls of 3 or opposite\nB,whorls of 3\nC,opposite\n"
  expect listed("Leaves whorls of 3", leaves) == "A B"
}

test "a plant that's only rarely in some state is mostly in another" {
  expect listed("Stems not hollow", "Name,Stem\nA,rarely hollow\nB,hollow\n") == "A"
}

test "among ordinary states, the words for no are one state" {
  file = hedgerow_csv.replace("yes", "curved").replace("vine,no", "vine,absent")
  expect listed(each("No thorns", "Thorns absent"), file) == "Ground ivy Ivy Balsam Buddleia"
}

test "never denies a state" {
  expect listed(each("Stems solid", "Stems never hollow"), hedgerow_csv)
    == "Ground ivy Ivy Bramble Buddleia"
  expect listed("Stems hollow", hedgerow_csv) == "Balsam"
  expect species_file.parse(
    hedgerow_csv.replace("never", "solid/never")
  ) fails species_file.Mistake { line: 3, .. }
}

test "a measurement isn't taken for a diameter unless it says so" {
  expect listed("Stems over 2 m", hedgerow_csv) == "Ground ivy Ivy Bramble Balsam Buddleia"
  expect listed("Stems over 6 cm in diameter", hedgerow_csv) == "Ivy Buddleia"
  expect listed("Leaves over 15 cm", hedgerow_csv) == "Balsam Buddleia"
}

test "a height that follows a part isn't the plant's, unless it says so" {
  (text, expected) = each(
    ("Flowers in spikes, 30 cm tall", "Ground ivy Ivy Bramble Balsam Buddleia"),
    ("Flowers purple, 30 cm tall", "Ground ivy Buddleia"),
    ("Flowers purple; 30 cm tall", "Ground ivy"),
    ("Flowers purple, plant 30 cm tall", "Ground ivy"),
    ("Stems hollow, over 3 m tall", ""),
  )

  expect listed(text, hedgerow_csv) == expected
}

expect messages.at_choice(draft_of(["Flowers purple, 30 cm tall", ""], hedgerow_csv), 0)
  .any(message => message.text.starts_with("“30 cm tall” may be the height of a part"))

test "two single lengths joined by or include what's between" {
  expect listed("2 or 3 m tall", hedgerow_csv) == "Bramble Balsam Buddleia"
  expect listed("Under 1 or over 4 m tall", hedgerow_csv) == "Ground ivy Ivy"
  expect listed("2.4-2.6 m tall", hedgerow_csv.replace("2.5", "2 or 3")) == "Bramble Buddleia"
}

test "each of README.md's limits strikes a plant off, and what it says to write instead doesn't" {
  thorny = "Name,Habit,Thorns,Leaf arrangement\nA,tree,no,alternate\nB,shrub,yes,alternate\n"
  varied = "Name,Flower colour,Petals\nA,white,5\nB,pink,3\n"
  for (file, limited, instead) in [
    (thorny, "Tree or shrub with thorns", "Tree or shrub"),
    (thorny, "Leaves alternate, without thorns", "Leaves alternate; leaves without thorns"),
    (thorny, "Shrub with thorns or climber", "Shrub or climber"),
    (varied, "Flowers white, cream", "Flowers white or cream"),
    (varied, "Flowers white or pink, white", "Flowers white or pink"),
    (varied, "Petals 3-5, 5-7", "Petals 3-5 or 5-7"),
  ] {
    expect listed(limited, file) is "A" | "B" and listed(instead, file) == "A B"
  }

  for (heading, other, text, limited, instead) in [
    ("Leaf shape", "5-lobed", "Leaves not 5-lobed", "3-5 lobed", "3-lobed/4-lobed/5-lobed"),
    ("Stem", "solid", "Stems hollow", "usually not hollow", "solid, rarely hollow"),
    ("Height (m)", "9", "1.5 m tall", "1-2; 30-50 cm", "1-2 m; 30-50 cm"),
  ] {
    file = "Name,{heading}\nA,\"#\"\nB,{other}\n"
    expect listed(text, file.replace("#", limited)) == ""
    expect listed(text, file.replace("#", instead)) == "A"
  }
}

test "18 cm and up isn't just 18 cm" {
  kept = samples.listed_in(samples.plants_csv.utf8_lossy(), "Leaves 18 cm and up long")
  expect kept.has("Giant knotweed") and kept.has("Giant hogweed") and kept.has("Tree of heaven")
}
