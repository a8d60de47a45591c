import ./samples { flora, volunteer_terms }

// Returns why the term would be refused, after the volunteers' eight.
fn refusal(text: Str, meaning: Str) -> Refusal? {
  Glossary.new(volunteer_terms + [Term { words: text, meaning }], flora.traits).refusals[8]
}

expect Glossary.new(volunteer_terms, flora.traits).definitions.map(known => known.term)
  == volunteer_terms

expect refusal(each("", "  ", " - "), "Tree") == :no_words
expect refusal("Tall{each(",", ";", ".", "(", ")", "[", "]")} woody", "Tree") == :punctuated
expect refusal(each("leaves  IN pairs", "Climbers", "Woody-plant"), "Tree") == :repeated
expect refusal(each("Leaves opposite", "Shrub with thorns"), "Tree") == :already_recognized
expect refusal(each("Like bamboo", "Tree with one trunk", "Purple"), "Tree") is none

expect refusal("Like bamboo", each("Leaves hairy", "Woody plant", "", "(Tree)", "Tree; tall"))
  == :unrecognized_meaning

expect refusal("Like bamboo", "Flowers white, rarely pink") == :unrecognized_meaning
expect refusal("Like bamboo", each("Herb; stems hollow", "Shrub with thorns")) == :several_traits

expect refusal(each("Otherwise", "NOT  as-above"), "Tree") == :words_refer_above
expect refusal(each("Otherwise green", "Leaves not as above", "As above"), "Tree") is none

expect refusal("The rest", each("Not as above", "otherwise (look).", "Not as above; tree"))
  == :meaning_refers_above

test "a meaning may have remarks, and say several things of one trait" {
  term = Term { words: "Leaves middling", meaning: "Leaves over 5 cm (a thumb), under 10 cm" }
  statement = Glossary.new([term], flora.traits).definitions[0].meaning.statement
  expect flora.traits[statement.trait_id].describe(statement.allowed)
    == "leaf length over 5 to under 10 cm"
}

test "neither of two terms with the same words is used" {
  twins = ["Vine", "Tree"].map(meaning => Term { words: "Climber", meaning })
  expect Glossary.new(twins, flora.traits).definitions == []
}
