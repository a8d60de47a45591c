import ./samples { flora, mixed_words, says }

expect says("Leaves opposite, simple, 5-10 cm long; flowers white.")
  == ["leaf arrangement opposite", "leaf type simple", "leaf length 5–10 cm", "flower colour white"]

expect says("Shrub with thorns and white flowers")
  == ["habit shrub", "thorns present", "flower colour white"]

expect says("Vine without thorns. Petals between 4 and 6")
  == ["habit vine", "thorns absent", "petals 4–6"]

expect says("Shrub without thorns, leaves opposite, simple")
  == ["habit shrub", "thorns absent", "leaf arrangement opposite", "leaf type simple"]

expect says("Leaves over 5 cm, and under 1 m")
  == ["leaf length over 5 cm", "leaf length under 100 cm"]

expect says("Flowers pink, not white") == ["flower colour pink", "flower colour not white"]

test "phrases that overlap narrow each other, unless an or makes them a list" {
  expect says("Flowers white or pink, white")
    == ["flower colour white or pink", "flower colour white"]
  expect says("Leaves 2 cm or more, 5 cm or less")
    == ["leaf length 2 cm or more", "leaf length up to 5 cm"]

  expect says("Flowers {each("white, pink or white", "white, white, or pink")}")
    == ["flower colour white or pink"]
  expect says("Leaves 2-5 cm, 5-8 cm{each(" or", ", or")} over 20 cm")
    == ["leaf length 2–8 cm or over 20 cm"]
}

test "a list is one statement" {
  listed = each("white, pink or purple", "white, pink, or purple", "white and pink, purple")
  expect says("Flowers {listed}") == ["flower colour white or pink or purple"]
  expect says("Petals 4, 6 or 8") == ["petals 4 or 6 or 8"]
}

test "prose and remarks sit beside statements" {
  expect says("Leaves glossy, opposite, toothed, 2 cm long")
    == ["leaf arrangement opposite", "leaf length 2 cm"]
  expect says("Stems hollow (snap one); smells of garlic") == ["stem hollow"]
  expect says("Flowers white; berries green") == ["flower colour white"]
  expect says("Leaves 5-10 cm long, 2 cm wide") == ["leaf length 5–10 cm"]
  expect says("Grows by water (flowers white") == []
}

test "prose may change the subject" {
  expect says(each("Green, glossy leaves", "Leaf stalks, 2 cm long", "Fruit a berry; green")) == []
  expect says("Flowers 1 cm wide, berries, green") == []
  expect says("Leaves opposite, berries, 1 cm long") == ["leaf arrangement opposite"]
  expect says("Leaves opposite, seed pods large, green") == ["leaf arrangement opposite"]
  expect says(each("Berries round, green", "Leaves and stems hollow", "Fruit with no thorns")) == []
}

test "a statement that other words may take back rules nothing out" {
  expect says("Flowers white{each(", rarely pink", " (rarely pink)", "; sometimes pink")}") == []
  expect says("Flowers white{each(", cream or pink", " (usually)", ", but not always")}") == []
  expect says("Flowers white{each(", or stems hollow", "; or stems hollow", " or stems hollow")}")
    == []
  expect says(each("Leaves 5-10(-15) cm long", "Leaves 5 cm long, seldom more")) == []
  expect says(each("Flowers not white, pink or green", "Not a shrub with thorns")) == []
  expect says(each("Thorns present, rarely absent", "If in flower, petals 5")) == []
}

test "each part is found where it was written" {
  reading = read("Tall; stems hollow (cut one)", flora.traits)
  expect reading.stated.map(stated => (stated.start, stated.end)) == [(6, 18)]
  expect reading.prose == [
    Prose { reason: :unrecognized, start: 0, end: 4 },
    Prose { reason: :remark, start: 20, end: 27 },
  ]
}

test "any mix of words is read, as it's typed, without a panic" (picks: List<u8>) {
  text = picks.map(pick => mixed_words[pick % mixed_words.size]).join(" ")
  reading = read(text, flora.traits)
  expect reading.stated.all(stated => not text[stated.start..stated.end].is_empty())
  expect reading.prose.all(prose => not text[prose.start..prose.end].is_empty())
}

test "a clause that isn't understood never adds a statement" (picks: List<u8>, nonsense: u8) {
  text = picks.map(pick => mixed_words[pick % mixed_words.size]).join(" ")
  before = says(text)
  expect says("z{"q".repeat(nonsense % 3)}; {text}") == before
}
