import ./species_file

const flora = species_file.parse("""
  name,habit,leaf shape,leaf length (cm),leaf width (cm),leaf stalk,stem,thorns,flower colour,fruit colour,number of petals,plant height (m)
  A,shrub,oval,1,1,red,hollow,yes,white,black,4,1
  B,tree,heart-shaped,1,1,green,solid,no,pink,white,5,1
  C,vine,3-lobed,1,1,green,solid,no,pale pink,black with red,5,1
  """)

fn meaning(text: Str, subject: Subject = :unstated) -> Text {
  match read(words.split(text), flora.traits, subject) {
    :recognized(found) => flora.traits[found.statement.trait_id].describe(found.statement.allowed)
    :ambiguous(_) => "ambiguous"
    :unrecognized => "unrecognized"
  }
}

expect meaning(each("Leaves heart shaped", "heart-shaped leaves", "Leaf shape: heart-shaped"))
  == "leaf shape heart-shaped"

expect meaning("Leaves 3-lobed") == "leaf shape 3-lobed"
expect meaning("Flowers pale pink or white") == "flower colour white or pale pink"
expect meaning("Flowers neither white nor pink") == "flower colour not white or pink"
expect meaning("Fruit black with red") == "fruit colour black with red"
expect meaning(each("Shrub", "The plant is a shrub")) == "habit shrub"
expect meaning(each("With thorns", "Thorns present")) == "thorns present"
expect meaning(each("No thorns", "Thorns absent", "Plant without thorns")) == "thorns absent"
expect meaning(each("Leaves 50-100 mm long", "leaf length 5 to 10 cm")) == "leaf length 5–10 cm"
expect meaning("Leaves no wider than 2 cm") == "leaf width up to 2 cm"
expect meaning("Leaves shorter than 2 cm") == "leaf length under 2 cm"
expect meaning(each("Over 2 m tall", "Plant taller than 200 cm")) == "plant height over 2 m"
expect meaning(each("Petals 4 or 5", "with 4-5 petals")) == "number of petals 4–5"
expect meaning("Leaves 5 cm") == "leaf length 5 cm"

test "a phrase that two traits fit is ambiguous" {
  traits = species_file.parse("name,leaf length (cm),leaf size (cm)\nA,1,1\n").traits
  expect read(words.split("Leaves 5 cm"), traits, :unstated) == :ambiguous([0, 1])
}

expect meaning(each("White", "Pink", "Hollow")) == "unrecognized"

test "a phrase goes on about the clause's subject" {
  expect meaning("2 cm long", :part(["leaf"])) == "leaf length 2 cm"
  expect meaning("white", :part(["fruit"])) == "fruit colour white"
  expect meaning("white flowers", :part(["fruit"])) == "flower colour white"
  expect meaning(each("2 cm long", "oval"), each(Subject.part(["stem"]), :unknown))
    == "unrecognized"
}

test "a phrase about something else isn't taken for a trait" {
  expect meaning(each("Berries white", "Stems oval", "Leaves red", "Plant pink")) == "unrecognized"
  expect meaning(each("Leaf stalks 2 cm long", "2 cm long", "Leaves 2 m tall")) == "unrecognized"
}

test "a phrase that's partly understood isn't recognized" {
  expect meaning(each("Flowers rarely white", "Flowers white or", "Flowers pink-white"))
    == "unrecognized"
  expect meaning(each("Flowers white or blue", "Flowers white not pink", "Leaves 5 long"))
    == "unrecognized"
  expect meaning(each("", "Leaves", "not", "Stems not not hollow", "Thorns or")) == "unrecognized"
}
