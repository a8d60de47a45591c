// Keeps "Limits" in README.md true. Each misreading does what it warns of, and what's given in its
// place doesn't. When one is fixed, take it out of both.
import ./key { Term }
import ./messages
import ./offer
import ./samples { draft_in, draft_of, listed, listed_at, listed_in }
import ./species_file

test "a description that's a limit strikes off a plant, and its replacement doesn't" {
  thorny = "Name,Habit,Thorns,Leaf arrangement\nA,tree,no,alternate\nB,shrub,yes,alternate\n"
  varied = "Name,Flower colour,Petals\nA,white,5\nB,pink,3\n"
  tall = "Name,Height (m)\nA,2\nB,2.5\n"
  coloured = "Name,Leaf arrangement,Leaf colour,Flower colour\nA,opposite,green,pink\nB,opposite,purple,white\n"
  stemmed = "Name,Thorns,Stem,Flower colour\nA,no,hollow,white\nB,yes,solid,white\n"
  leafy = "Name,Leaf type,Leaflets,Leaf length (cm),Leaflet length (cm)\nA,compound,5,10,2\nB,compound,5,20,10\n"
  divided = "Name,Leaf type\nA,pinnate\nB,bipinnate\n"
  for (file, limited, instead) in [
    (thorny, "Tree or shrub with thorns", "Tree or shrub"),
    (thorny, "Leaves alternate, without thorns", "Leaves alternate; leaves without thorns"),
    (thorny, "Shrub with thorns or climber", "Shrub or climber"),
    (thorny, "Tree or shrub, but if a shrub, with thorns", "Tree or shrub"),
    (thorny, "Tree or shrub; in shrubs, thorns present", "Tree or shrub"),
    (thorny, "Tree or shrub; thorns present (if a shrub)", "Tree or shrub"),
    (varied, "Flowers white, cream", "Flowers white or cream"),
    (varied, "Flowers white or pink, white", "Flowers white or pink"),
    (varied, "Petals 3-5, 5-7", "Petals 3-5 or 5-7"),
    (tall, "2 or 3 m or more tall", "2 m or more tall"),
    (tall, "1-2 or 3 m tall", "1-3 m tall"),
    (tall, "1-2 m tall, reaching three", "1-3 m tall"),
    (
      coloured,
      "Leaves opposite, with purple, pink or white flowers",
      "Leaves opposite; flowers purple, pink or white",
    ),
    (stemmed, "Thorns present, stems hollow or both", "Thorns present or stems hollow"),
    (stemmed, "Any of: thorns, hollow stems, white flowers", "Thorns present or stems hollow"),
    (leafy, "Leaves 5-10 cm long, up to 20 cm", "Leaves 5-20 cm long"),
    (
      leafy,
      "Leaves compound with 5 leaflets, 10-20 cm long",
      "Leaves 10-20 cm long, compound with 5 leaflets",
    ),
    (divided, "Leaves (bi)pinnate", "Leaves pinnate or bipinnate"),
  ] {
    expect (limited, listed_in(file, limited).size) == (limited, 1)
    expect (instead, listed_in(file, instead)) == (instead, ["A", "B"])
  }
}

test "a list after Lacks is read as its opposite" {
  limited = each(
    "Lacks thorns, hollow stems and white flowers",
    "None of these: thorns, hollow stems, white flowers",
  )

  expect not listed(limited).has("Kudzu")
  expect listed("No thorns; stems not hollow; flowers not white").has("Kudzu")
}

test "over before a range makes its top a limit" {
  expect not listed("Taller than 2-3 m").has("Tree of heaven")
  expect listed("Over 2 m tall").has("Tree of heaven")
}

test "a cell that's a limit has its plant struck off, and its replacement doesn't" {
  for (heading, other, text, limited, instead) in [
    ("Leaf shape", "5-lobed", "Leaves not 5-lobed", "3-5 lobed", "3-lobed/4-lobed/5-lobed"),
    ("Stem", "solid", "Stems hollow", "usually not hollow", "solid, rarely hollow"),
    ("Stem", "not hollow", "Stems hollow", "hollow when old", "hollow/solid"),
    ("Stem", "hollow", "Stems not hollow", "usually hollow", "hollow/solid"),
    ("Height (m)", "9", "1.5 m tall", "1-2; 30-50 cm", "1-2 m; 30-50 cm"),
    ("Height (m)", "1", "Over 5 m tall", ">2-3", ">2"),
    ("Height (m)", "9", "2.5 m tall", "up to 2 m or 3 m", "up to 3 m"),
    ("Leaf length (in)", "9", "Leaves under 3 in long", "1-2''", "1-2 in"),
    ("Flowering", "May", "Flowering July", "June...August", "June-August"),
    ("Flower colour", "not white", "Flowers white", "white\npink", "white/pink"),
    ("Flower colour", "not pink", "Flowers pink", "pink\u{200b}", "pink"),
    (
      "Leaf arrangement",
      "not alternate",
      "Leaves alternate",
      "sometimes opposite or whorled",
      "alternate/opposite/whorled",
    ),
  ] {
    file = "Name,{heading}\nA,\"#\"\nB,{other}\n"
    expect (limited, listed_in(file.replace("#", limited), text)) == (limited, [])
    expect (instead, listed_in(file.replace("#", instead), text)) == (instead, ["A"])
  }
}

test "a slash between counts is refused" {
  expect species_file.parse("Name,Petals\nA,4/5\nB,6\n") fails species_file.Mistake { line: 2, .. }
  expect listed_in("Name,Petals\nA,4 or 5\nB,6\n", "Petals 5") == ["A"]
}

test "a heading that's a limit has a plant struck off, and its replacement doesn't" {
  for (cells, text, limited, instead) in [
    ("1,hollow\nB,2,hollow", "Height above ground 1 m", "Height above ground (m)", "Height (m)"),
    ("white,hollow\nB,purple,hollow", "Purple, hollow stems", "Bloom colour", "Flower colour"),
    (
      "umbel,hollow\nB,simple,hollow",
      "Simple, hollow stems",
      "Inflorescence",
      "Flower arrangement",
    ),
    ("10-40,hollow", "Flowers under 2 cm", "Flower spike (cm)", "Spike length (cm)"),
    ("5,hollow", "Plant with over 20 flowers", "Flower parts", "Petals"),
  ] {
    expect not listed_in("Name,{limited},Stem\nA,{cells}\n", text).has("A")
    expect listed_in("Name,{instead},Stem\nA,{cells}\n", text).has("A")
  }

  expect listed_in("Name,Height (m)\nA,1\nB,2\n", "Height 1 m") == ["A"]
}

test "Ctrl-T leaves the unit out of a yes-or-no heading" {
  written = draft_in("Name,Taller than 2 m\nA,yes\nB,no\n", ["", ""])
  expect offer.at_choice(written, 0) is some(:this_pair(found))
    and found.first.text == "Taller than 2 present"
}

test "a term whose words name no part keeps its meaning after another part" {
  text = "Flowers white, in pairs"
  expect not listed(text, [Term { words: "In pairs", meaning: "Leaves opposite" }])
    .has("Garlic mustard")
  expect listed(text, [Term { words: "Leaves in pairs", meaning: "Leaves opposite" }])
    .has("Garlic mustard")
}

test "Not as above goes by no remark, unless it's an exception in the usual words" {
  expect not listed_at(["Leaves compound (in threes)", "Otherwise"], 1).has("Giant hogweed")

  limited = each("includes herbs with purple flowers", "if a herb, flowers purple")
  expect not listed_at(["Herb", "Not as above ({limited})"], 1).has("Purple loosestrife")
  expect listed_at(["Herb", "Not as above (but also herbs with purple flowers)"], 1)
    .has("Purple loosestrife")
}

test "an ending that no specimen can reach isn't a mistake if a trait is unknown" {
  written =
    draft_of(["Herb with hollow stems", "Not as above > 2", "Stems hollow > Garlic mustard", ""])
  expect not messages.severities(written, 2).has(:mistake)
}
