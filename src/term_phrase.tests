import ./samples { draft_of, flora, volunteer_terms }

// Returns the plants that are listed for a description, given the volunteers' terms and these.
fn listed(text: Str, more: [(Str, Str)] = []) -> List<Text> {
  terms = volunteer_terms + more.map(((own, meaning)) => Term { words: own, meaning })
  draft_of([text, ""], terms).review.findings[0].possible.map(at => flora.plants[at].name)
}

// Returns those that are listed for a description that's wholly recognized with no terms.
fn plainly(text: Str) -> List<Text> {
  review = draft_of([text, ""]).review
  expect review.readings[0].prose == []
  review.findings[0].possible.map(at => flora.plants[at].name)
}

fn all_but(names: [Text]) -> List<Text> {
  flora.plants.map(plant => plant.name).filter(name => not names.has(name))
}

expect listed(each("Leaves in pairs (look at the stem)", " LEAVES  [lower ones] in Pairs."))
  == ["Himalayan balsam", "Purple loosestrife", "Amur honeysuckle"]

expect listed(each("Lower leaves in pairs", "Flowers in pairs", "Leaves in pairs below"))
  == all_but([])

expect listed("Leaves in pairs, over 20 cm long") == ["Himalayan balsam"]
expect listed("Climber, soft green plant") == plainly("Vine, herb")
expect listed("Tree, woody plant") == plainly("Tree, shrub or tree")

test "a phrase that's a term is that term, whatever else its words could mean" {
  own = each("Shrub with prickles", "Purple", "And so on", "Or else", "Rarely touched")
  expect listed("Flowers yellow, {own}", [(own, "Thorns present")]) == ["Japanese barberry"]
}

test "later phrases go by the part that a term's words name" {
  expect listed("Stems prickly, hollow") == []
  expect listed("Stems prickly, over 4 m tall") == ["Multiflora rose"]
  expect listed("Paired leaves, over 20 cm long", [("Paired leaves", "Leaves opposite")])
    == ["Himalayan balsam"]
  expect listed("Leaf stalks joined, over 20 cm long", [("Leaf stalks joined", "Leaves opposite")])
    == plainly("Leaves opposite")
}

test "they go by its meaning's if its words name none" {
  more = [("Blooms snowy", "Flowers white"), ("Foliage paired", "Leaves opposite")]
  expect listed("Foliage paired, over 20 cm long", more) == ["Himalayan balsam"]
  expect listed("Leaves simple, blooms snowy, {each("5 cm long", "30 cm tall")}", more)
    == plainly("Leaves simple; flowers white")
}

test "a term for a height may be a part's, unless it or its meaning says that it's the plant's" {
  expect listed("Flowers white, knee high", [("Knee high", "50 cm tall")])
    == plainly("Flowers white")

  (own, meaning) = each(("Plant knee high", "50 cm tall"), ("Knee high", "Height 50 cm"))
  expect listed("Flowers white, {own}", [(own, meaning)]) == ["Garlic mustard"]
}

test "a term that would be refused rules nothing out" {
  expect listed("Like bamboo", [("Like bamboo", each("Leaves hairy", "Herb; stems hollow"))])
    == all_but([])
  expect listed("Tree", [("Tree", "Vine")]) == ["Tree of heaven"]
}
