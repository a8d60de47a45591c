import ./reading
import ./samples { all_but, draft_of, everyone, flora, listed, volunteer_terms }
import ./terms { Glossary }

// Returns the plants that are listed for a description, given the volunteers' terms and these.
fn in_terms(text: Str, more: [(Str, Str)] = []) -> List<Text> {
  listed(text, volunteer_terms + more.map(((own, meaning)) => Term { words: own, meaning }))
}

// Returns those that are listed for a description that's wholly recognized with no terms.
fn plainly(text: Str) -> List<Text> {
  expect draft_of([text, ""]).review.readings[0].prose == []
  listed(text)
}

expect in_terms(each("Leaves in pairs (look at the stem)", " LEAVES  [lower ones] in Pairs."))
  == ["Himalayan balsam", "Purple loosestrife", "Amur honeysuckle"]

expect in_terms(each("Lower leaves in pairs", "Flowers in pairs", "Leaves in pairs below"))
  == everyone

expect in_terms("Leaves in pairs, over 20 cm long") == ["Himalayan balsam"]
expect in_terms("Climber, soft green plant") == plainly("Vine, herb")
expect in_terms("Tree, woody plant") == plainly("Tree, shrub or tree")

test "a phrase that's a term is that term, whatever else its words could mean" {
  own = each("Shrub with prickles", "Purple", "And so on", "Or else", "Rarely touched")
  expect in_terms("Flowers yellow, {own}", [(own, "Thorns present")]) == ["Japanese barberry"]
}

test "later phrases go by the part that a term's words name" {
  expect in_terms("Stems prickly, hollow") == []
  expect in_terms("Stems prickly, over 4 m tall") == ["Multiflora rose"]
  expect in_terms("Paired leaves, over 20 cm long", [("Paired leaves", "Leaves opposite")])
    == ["Himalayan balsam"]
  expect in_terms("Leaf stalks joined, over 20 cm long", [
    ("Leaf stalks joined", "Leaves opposite"),
  ]) == plainly("Leaves opposite")
}

test "they go by its meaning's if its words name none" {
  more = [("Blooms snowy", "Flowers white"), ("Foliage paired", "Leaves opposite")]
  expect in_terms("Foliage paired, over 20 cm long", more) == ["Himalayan balsam"]
  expect in_terms("Leaves simple, blooms snowy, {each("5 cm long", "30 cm tall")}", more)
    == plainly("Leaves simple; flowers white")
}

test "a term for a height may be a part's, unless it or its meaning says that it's the plant's" {
  expect in_terms("Flowers white, knee high", [("Knee high", "50 cm tall")])
    == plainly("Flowers white")

  (own, meaning) = each(("Plant knee high", "50 cm tall"), ("Knee high", "Height 50 cm"))
  expect in_terms("Flowers white, {own}", [(own, meaning)]) == ["Garlic mustard"]
}

test "a term that would be refused rules nothing out" {
  expect in_terms("Like bamboo", [("Like bamboo", each("Leaves hairy", "Herb; stems hollow"))])
    == everyone
  expect in_terms("Tree", [("Tree", "Vine")]) == ["Tree of heaven"]
}

expect in_terms("Woody plant; stems not prickly") == ["Amur honeysuckle", "Tree of heaven"]
expect in_terms("{each("Not a", "Not", "Never a")} woody plant") == plainly("Herb or vine")

expect in_terms(each("Leaves not in pairs", "Leaves never in pairs", "Not leaves in pairs"))
  == all_but(["Amur honeysuckle"])

expect in_terms("Leaves not longer than your hand")
  == all_but(["Giant knotweed", "Giant hogweed", "Tree of heaven"])

expect in_terms("Stems not prickly, solid")
  == ["Purple loosestrife", "Garlic mustard", "Tree of heaven", "Kudzu", "Oriental bittersweet"]

expect in_terms(each("Leaves in not pairs", "No woody plant", "Not not a climber", "Not"))
  == everyone

expect in_terms("Stems not smooth", [("Stems smooth", "No thorns")]) == plainly("With thorns")

test "a term that looks like the denial of another is still itself" {
  more = [("Leaves not in pairs", "Leaves whorled")]
  expect in_terms(each("Leaves not in pairs", "Leaves undivided, not in pairs"), more)
    == plainly("Leaves whorled")
}

expect in_terms("Woody plant or climber") == plainly("Not a herb")

expect in_terms(each("Climber or tree", "Tree or a climber", "Tree, or climber", "Climber/tree"))
  == ["Tree of heaven", "Kudzu", "Oriental bittersweet"]

expect in_terms(each("Leaves in rings or alternate", "Leaves alternate or in rings"))
  == all_but(["Amur honeysuckle"])

expect in_terms("Shrub, leaves in rings or in pairs") == ["Amur honeysuckle"]

expect in_terms(each("Not a woody plant or climber", "Not a tree or shrub or a climber"))
  == plainly("Herb")

expect in_terms("Leaves 1 or 2 cm long or longer than your hand")
  == plainly("Leaves 1-2 cm or over 18 cm long")

expect in_terms("Bush or sapling or climber", [("Bush", "Shrub"), ("Bush or sapling", "Tree")])
  == plainly("Tree or vine")

expect in_terms("Knee high or 7 m tall", [("Knee high", "50 cm tall")]) == everyone
expect in_terms("Flowers white or green", [("Green", "Herb")]) == plainly("Flowers white or green")

test "an or between traits, or beside anything else, isn't recognized" {
  other = each("leaves in pairs", "stems hollow", "weed", "not a tree", "rarely tree", "or", "")
  expect in_terms("Climber or {other}") == everyone
  expect in_terms(each("Stems prickly or solid", "Without thorns or stems prickly")) == everyone
}

expect in_terms("Leaves undivided, longer than your hand") == ["Giant knotweed", "Himalayan balsam"]
expect in_terms("Flowers white, in pairs") == plainly("Flowers white")

expect in_terms("Leaves {each("glossy and dark", "hairy on the veins")}, in pairs")
  == plainly("Leaves opposite")

test "a first word is left out only in its own clause, while that's about the same part" {
  between = each("; ", ", berries red, ", ", small red berries, ", ", leaf stalks red, ")
  expect in_terms("Leaves undivided{between}in pairs") == plainly("Leaves simple")
  expect in_terms("Leaves undivided, flowers white, in pairs")
    == plainly("Leaves simple; flowers white")
  expect in_terms("Not a climber, woody", [("Not woody", "Herb")]) == plainly("Not a vine")
}

test "a part after into is a new subject for a term, but one after at isn't" {
  expect in_terms("Leaves hairy at the base, in pairs")
    == ["Himalayan balsam", "Purple loosestrife", "Amur honeysuckle"]
  expect in_terms("Leaves divided into leaflets, in pairs") == everyone
}

test "an exception takes a term back, and a term may be the exception" {
  text = each(
    "Leaves in pairs, rarely alternate",
    "Leaves in pairs (alternate above)",
    "Leaves in pairs (usually)",
    "Leaves in pairs (rarely in rings)",
    "Leaves alternate, rarely in pairs",
    "Leaves alternate; sometimes in pairs",
    "Leaves alternate (in pairs below)",
    "Leaves opposite (not always in pairs)",
    "Leaves alternate, lower leaves in pairs",
    "Leaves not in pairs, in rings or alternate",
    "Leaves under 5 cm, lower ones longer than your hand",
    "Stems prickly; stems rarely smooth",
    "Thorns absent; lower stems prickly",
    "Tree, seldom a climber",
    "Soft green plant, rarely a woody plant",
  )

  expect in_terms(text) == everyone
}

expect in_terms("Shrub, leaves alternate, in pairs or in rings") == plainly("Shrub")

test "an or between traits takes back the rest of its list" {
  rest =
    each("climber or leaves in pairs", "tall climber or petals 4", "stems prickly or stems solid")
  expect in_terms("{each("Flowers yellow", "Leaves undivided")}, {rest}") == everyone
  expect in_terms("Leaves undivided, {each("in pairs or", "or")} climber") == everyone
}

test "words that only say a term again, or are about something else, take nothing back" {
  (text, meant) = each(
    ("Leaves in pairs (opposite)", "Leaves opposite"),
    ("Leaves opposite (in pairs)", "Leaves opposite"),
    ("Leaves alternate (not in pairs)", "Leaves alternate"),
    ("Leaves longer than your hand (over 20 cm)", "Leaves over 18 cm long"),
    ("Stems prickly (thorns present), glossy", "Thorns present"),
    ("Vine (a climber on other plants)", "Vine"),
    ("Shrub or tree (woody)", "Shrub or tree"),
    ("Woody plant, a garden plant", "Shrub or tree"),
    ("Leaves alternate, flowers in pairs", "Leaves alternate"),
  )

  expect in_terms(text) == plainly(meant)
}

test "a denial at the head of a list may be meant for a term in it" {
  more = [("Prickles", "Thorns present"), ("Without rings", "Leaves opposite or alternate")]
  lead_in = each("Without white flowers", "No white flowers", "Without rings")
  expect in_terms("{lead_in} and {each("prickles", "thorns")}", more) == in_terms(lead_in, more)
  expect in_terms("Not a climber, prickles", more) == plainly("With thorns")
  expect in_terms("Without white flowers, stems prickly")
    == plainly("Flowers not white; with thorns")
}

test "a term is a phrase beside a joint, if the other side is one too" {
  (text, meant) = each(
    ("Woody plant with thorns and white flowers", "Shrub or tree with thorns and white flowers"),
    ("Shrub with leaves in pairs", "Shrub with opposite leaves"),
    ("Woody plant with leaves not in pairs", "Shrub or tree with leaves not opposite"),
    ("Woody plant without thorns", "Shrub or tree without thorns"),
    ("Leaves undivided and longer than your hand", "Leaves simple and over 18 cm long"),
  )

  expect in_terms(text) == plainly(meant)
}

test "otherwise it's inside a longer phrase" {
  text = each(
    "Leaves in pairs with one at the tip",
    "Bracts and leaves in pairs",
    "With leaves in pairs",
    "Not a woody plant with thorns",
    "Not woody with thorns",
  )

  expect in_terms(text, [("Not woody", "Herb")]) == everyone
}

expect in_terms("And, thorns", [("And", "Shrub")]) == plainly("Shrub with thorns")

const mixed_words: List<Text> = [
  "leaves", "in pairs", "woody plant", "climber", "stems", "prickly", "thorns", "tree", "a", "not",
  "never", "or", "and", "with", "without", "5 cm", "rarely", "-", "é", ",", ";", "(", ")",
]

// Reading takes time that grows with the square of a phrase's length, with or without terms.
type Picks = List<u8> where it.size <= 100

fn mix(picks: [u8]) -> Text {
  picks.map(pick => mixed_words[pick % mixed_words.size]).join(" ")
}

test "any words are refused as a term or else stand for its meaning, and any mix can be read" (
  own: List<u8>,
  picks: Picks,
) {
  term = Term { words: mix(own.first_items(4)), meaning: "Flowers purple" }
  glossary = Glossary.new(volunteer_terms + [term], flora.traits)
  if glossary.refusals[8] is none {
    expect in_terms(term.words, [(term.words, term.meaning)]) == plainly(term.meaning)
  }

  text = "{mix(picks)} {term.words}, {mix(picks)}"
  found = reading.read(text, flora.traits, glossary.definitions)
  expect found.stated.all(stated => not text[stated.start..stated.end].is_empty())
  expect found.first_unrecognized(text) != ""
}
