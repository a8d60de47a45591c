import ./samples { flora, key_of, plant }

fn finding(lines: [Str], choice: Size) -> Finding {
  Review.new(key_of(lines), flora).findings[choice]
}

test "a plant is possible until its path rules it out" {
  found = finding(["Shrub > 2", "Not a shrub", "With thorns", "No thorns"], 2)
  expect found.possible == [plant("Japanese barberry"), plant("Multiflora rose")]
}

test "an ending is checked against its whole path" {
  found = finding(["Shrub > 2", "Not a shrub", "Flowers purple > Kudzu", "Flowers white"], 2)
  expect found.flags.has(:contradicts_record(plant("Kudzu")))
}

test "an unknown trait contradicts nothing" {
  found = finding(["Flowers purple; vine; over 90 m tall > Kudzu", ""], 0)
  expect found.flags == []
}

test "what's unfinished is flagged" {
  lines: List<Str> = ["Tree > Oak", "", "", ""]
  expect finding(lines, 0).flags == [:unknown_plant]
  expect finding(lines, 1).flags == [:leads_nowhere, :no_description]
  expect Review.new(key_of(lines), flora).pair_flags == [[], [:unattached]]
}

test "an ending that leaves other plants possible is flagged" {
  expect finding(["Vine > Kudzu", ""], 0).flags == [:also_possible([plant("Oriental bittersweet")])]
}

test "a dead end is flagged where it starts" {
  lines: List<Str> = ["Vine > 2", "Tree; thorns > 3", "Shrub", "Vine", "Petals 5", "Petals 6"]
  expect finding(lines, 2).flags.has(:contradicts_path(0))
  expect finding(lines, 1).flags == [:fits_no_plant] and finding(lines, 4).flags == [:leads_nowhere]
}

test "a pair is judged on the plants that reach it" {
  reviewed = Review.new(
    key_of(["Vine > 2", "Not a vine", "Flowers purple", "Flowers purple or pink"]),
    flora,
  )
  expect reviewed.pair_flags == [[], [:overlap, :left_out([plant("Oriental bittersweet")])]]
}

test "plants with no ending are listed" {
  unfinished = Review.new(key_of(["Tree > Tree of heaven", "Not a tree"]), flora).without_ending
  expect unfinished.size == 11 and not unfinished.has(plant("Tree of heaven"))
}
