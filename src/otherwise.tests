import ./messages
import ./key { Term }
import ./offer
import ./samples { all_but, draft_of, everyone, flora, listed_at, plant, volunteer_terms }

const not_herbs: List<Text> = [
  "Japanese barberry",
  "Multiflora rose",
  "Amur honeysuckle",
  "Tree of heaven",
  "Kudzu",
  "Oriental bittersweet",
]

test "either wording is the opposite of the first choice, with any remarks" {
  lines: List<Str> = [
    each("Herb", "Herb (no wood)"),
    each(
      "Not as above",
      "otherwise.",
      "NOT AS ABOVE (look again)",
      "(If in doubt) not [quite] as above",
      "Otherwise (a shrub, tree or vine)",
      "Otherwise (not a herb)",
      "Otherwise (usually in woods)",
    ),
  ]

  expect listed_at(lines, 1) == not_herbs and draft_of(lines).review.pair_flags == [[]]
}

expect listed_at(["No thorns", "Otherwise"], 1) == ["Japanese barberry", "Multiflora rose"]
expect listed_at(["Shrub or tree", "Otherwise"], 1) == all_but(not_herbs[..4])

expect listed_at(["Leaves over 18 cm long", each("Otherwise", "Otherwise (see 4)")], 1)
  == all_but(["Giant knotweed", "Giant hogweed", "Tree of heaven"])

expect listed_at(["Leaves over 2 cm, under 14 cm", "Otherwise; shrub"], 1) == ["Japanese barberry"]
expect listed_at(["Stems hollow", "Otherwise; herb"], 1) == ["Purple loosestrife", "Garlic mustard"]

test "failing one of several traits is enough" {
  lines: List<Str> = [each("Shrub with thorns", "Woody plant; stems prickly"), "Not as above"]
  expect listed_at(lines, 1, volunteer_terms) == all_but(["Japanese barberry", "Multiflora rose"])
  expect draft_of(lines, volunteer_terms).review.pair_flags == [[]]
}

test "a plant stays if one of those traits is unknown, or some of its specimens fail it" {
  expect listed_at(["Herb; stems hollow; flowers white", "Otherwise"], 1)
    == all_but(["Japanese knotweed", "Giant hogweed"])
}

test "later choices are taken together with it" {
  lines: List<Str> = ["Herb; flowers white", "Otherwise > 2", "Herb; flowers pink", "Otherwise"]
  expect listed_at(lines, 1).has("Himalayan balsam")
    and not listed_at(lines, 3).has("Himalayan balsam")
  expect listed_at(lines[..2] + ["Flowers white", ""], 2) == ["Multiflora rose", "Amur honeysuckle"]
}

test "an exception to any one of the traits takes all of it back" {
  expect listed_at(["Shrub with thorns", "Not as above (rarely a shrub)"], 1) == everyone
}

test "each goes by its own pair" {
  lines: List<Str> = ["Herb", "Otherwise > 2", "Thorns present", "Not as above > Multiflora rose"]
  expect listed_at(lines, 3) == not_herbs[2..]
  expect draft_of(lines).review.findings[3].flags == [:contradicts_record(plant("Multiflora rose"))]
}

test "later clauses count as usual" {
  lines: List<Str> = ["Herb", each("Not as above; flowers purple", "Otherwise. Flowers purple")]
  left_out = not_herbs.filter(name => name != "Kudzu").map(name => plant(name))
  expect listed_at(lines, 1) == ["Kudzu"]
    and draft_of(lines).review.pair_flags == [[:left_out(left_out)]]
}

test "anywhere else the words aren't recognized" {
  (first, second, choice): (Str, Str, Size) = each(
    ("Not as above", "Herb", 0),
    ("Otherwise; herb", "Herb", 0),
    ("", "Not as above", 1),
    (" ", "Otherwise; herb", 1),
    ("Herb", "Leaves not as above", 1),
    ("Herb", "Not as above, smelly", 1),
    ("Herb", "Otherwise smelly", 1),
    ("Herb", "Smelly; not as above", 1),
  )

  read_as = draft_of([first, second]).review.readings[choice]
  expect listed_at([first, second], choice) == everyone
  expect read_as == read([first, second][choice], flora.traits)
}

test "a term As above doesn't change the wording" {
  terms: List<Term> = [Term { words: "As above", meaning: "Tree" }]
  expect listed_at(["Herb", "Not as above"], 1, terms) == not_herbs
  expect listed_at(["Not as above", "Herb"], 0, terms) == everyone
}

test "a first choice that isn't wholly recognized has no opposite" {
  first = each("Herb; smells of garlic", "Herb; flowers white, rarely pink", "Smelly", "(See 4)")
  wording = each("Not as above", "Otherwise")
  expect listed_at([first, wording], 1) == everyone
  expect listed_at([first, "{wording}; flowers purple"], 1) == ["Purple loosestrife", "Kudzu"]
  expect messages.at_choice(draft_of([first, wording]), 1)[0].text
    == "“{wording}” goes by 1a, which isn't wholly recognized, so it rules nothing out."
}

test "an exception takes it back" {
  rest = each(
    "; or flowers purple",
    "; sometimes a herb",
    " (rarely a herb)",
    " (usually)",
    " (not always)",
    " (but some herbs too)",
    " (except in spring)",
    " (or purple)",
  )

  expect listed_at(["Herb", "Not as above{rest}"], 1) == everyone
}

test "later clauses are read as they are after the opposite written out" {
  (first, opposite) = each(
    ("Leaves opposite", "Leaves not opposite"),
    ("Leaves in pairs", "Leaves not opposite"),
    ("Thorns present", "No thorns"),
    ("Leaves over 18 cm long", "Leaves not over 18 cm long"),
  )

  rest = each(
    "stems hollow",
    "5 cm long",
    "smelly",
    "found in woods or hedges",
    "rarely in pairs",
    "bark often grey",
    "unless young",
    "climber with leaves undivided",
  )

  said = ["Otherwise", opposite].map(text => {
    draft_of([first, "{text}; {rest}"], volunteer_terms).review.readings[1].statements()
  })

  expect said[0] == said[1]
}

const overlapping_terms: List<Term> = [
  Term { words: "Climber", meaning: "Vine" },
  Term { words: "Woody plant", meaning: "Shrub or tree or vine" },
]

test "states that are joined without an or have no opposite" {
  first = each("Flowers white and pink", "Flowers pink with white", "Climber, woody plant")
  lines: List<Str> = [first, "Not as above > Garlic mustard"]
  written = draft_of(lines, overlapping_terms)
  expect listed_at(lines, 1, overlapping_terms) == everyone
  expect written.review.readings[1].stated == []
  expect not written.review.findings[1].flags.has(:contradicts_record(plant("Garlic mustard")))
  expect messages.at_choice(written, 1).last()?.text
    == "“Not as above” goes by 1a, which joins states without an “or” and may mean them all at once, so it rules nothing out."

  expect offer.at_choice(draft_of([first, ""], overlapping_terms), 1) is none
}

expect listed_at(["Flowers white and pink", ""], 0) == listed_at(["Flowers white or pink", ""], 0)

expect listed_at(["Flowers white, pink or purple", "Not as above"], 1) == [
  "Giant knotweed",
  "Japanese barberry",
  "Amur honeysuckle",
  "Tree of heaven",
  "Oriental bittersweet",
]
