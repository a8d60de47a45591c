import ./samples { flora, key_of, plant }

fn finding(lines: [Str], choice: Size) -> Finding {
  Review.new(key_of(lines), flora).findings[choice]
}

test "a plant is possible until its path rules it out" {
  found = finding(["Shrub > 2", "Not a shrub", "With thorns", "No thorns"], 2)
  expect found.possible == [plant("Japanese barberry"), plant("Multiflora rose")]
}

test "an ending is checked against its whole path" {
  found = finding(["Shrub > 2", "Not a shrub", "Flowers purple > Kudzu", "Flowers white"], 2)
  expect found.flags.has(:contradicts_record(plant("Kudzu")))
}

test "an unknown trait contradicts nothing" {
  found = finding(["Flowers purple; vine; over 90 m tall > Kudzu", ""], 0)
  expect found.flags == []
}

test "what's unfinished is flagged" {
  lines: List<Str> = ["Tree > Oak", "", "", ""]
  expect finding(lines, 0).flags == [:unknown_plant]
  expect finding(lines, 1).flags == [:leads_nowhere, :no_description]
  expect finding(lines, 2).flags.has(:unattached)
}
