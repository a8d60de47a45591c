import ./samples { draft_of }

fn first_message(lines: [Str], choice: Size = 0) -> Text {
  at_choice(draft_of(lines), choice)[0].text
}

expect first_message(["Shrub > 2", "Not a shrub", "Flowers purple > Kudzu", ""], 2)
  == "2a contradicts the record: Kudzu has habit vine, but 1a says shrub."

expect first_message(["Shrub > 2", "Not a shrub", "Vine", ""], 2)
  == "2a can never be true: 1a says shrub and 2a says vine."

expect first_message(["Tree > Oak", ""]) == "1a ends at Oak, which isn't in the species file."

expect first_message(["Shrub > Multiflora rose", ""])
  == "1a ends at Multiflora rose, but doesn't rule out Japanese barberry and Amur honeysuckle."

expect first_message(["Leaves up to 10 cm", "Leaves 8 cm or more"])
  == "Pair 1 overlaps: both choices fit leaf length 8–10 cm."

expect first_message(["Shrub", "Vine or tree"])
  == "Pair 1 leaves out Japanese knotweed, Giant knotweed, Giant hogweed and 3 more."

expect first_message(["Leaves under 50 cm", "Leaves over 60 cm"])
  == "Pair 1 leaves out Tree of heaven with leaf length 50–60 cm."

expect first_message(["Tree; bark smooth (grey) > Tree of heaven", ""])
  == "“bark smooth” isn't recognized, so it rules nothing out."

test "a statement that's taken back says so" {
  expect first_message(["Tree; flowers green, rarely yellow > Tree of heaven", ""])
    == "“flowers green” may be qualified by other words, so it rules nothing out."
}

test "the whole key's messages end with the plants that have no ending" {
  all = for_key(draft_of(["Tree > Tree of heaven", "Not a tree"])).map(message => message.text)
  expect all.size == 12
    and all[..2] == ["1b leads nowhere yet.", "Japanese knotweed has no ending."]
}

test "a mistake that takes several traits quotes just the statements that make it" {
  path: List<Str> = ["Petals 5; herb", "Otherwise > 2", "Shrub with thorns", "Not as above > 3"]
  expect first_message(path + ["Leaves simple; shrub > Japanese barberry", ""], 4)
    == "3a contradicts the record: Japanese barberry has habit shrub and thorns present, but 2b says habit not shrub, or thorns absent."
  expect first_message(path + ["Leaves simple; thorns present; shrub", ""], 4)
    == "3a can never be true: 2b says habit not shrub, or thorns absent, and 3a says thorns present, and 3a says habit shrub."
  expect first_message(path + ["Shrub > Kudzu", ""], 4)
    == "3a contradicts the record: Kudzu has habit vine, but 3a says shrub."
}
