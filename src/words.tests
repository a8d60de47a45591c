// `split` makes "and/or" one word, so nothing that reads its words should be able to tell it from
// "or".
import ./samples { draft_of, everyone, listed, listed_in, mixed_words, recorded, says }

test "and/or is or" {
  expect listed("Thorns present and/or leaves compound") == everyone
  expect draft_of(["Herb", "Not as above; and/or flowers purple"]).review.findings[1].possible.size
    == everyone.size
  expect listed("Flowers yellow and/or purple")
    == ["Purple loosestrife", "Japanese barberry", "Amur honeysuckle", "Tree of heaven", "Kudzu"]

  file =
    "Name,Flower colour\nKnotweed,white\nRose,pink\nBarberry,yellow\nBalsam,white and/or pink\n"
  expect listed_in(file, "Flowers white") == ["Knotweed", "Balsam"]
  expect listed_in(file, "Flowers pink") == ["Rose", "Balsam"]
  expect listed_in(file, "Flowers yellow") == ["Barberry"]
}

test "and/or is read as or is, wherever it comes" (before: List<u8>, after: List<u8>) {
  [first, second] = [before, after].map(picks => {
    picks.last_items(6).map(pick => mixed_words[pick % mixed_words.size]).join(" ")
  }) else panic("there are two")

  for joint in ["and/or", "AND/OR", "and / or"] {
    expect texts("{first} {joint} {second}") == texts("{first} {joint.last_bytes(2)} {second}")
    expect says("Flowers white {first} {joint} {second}")
      == says("Flowers white {first} or {second}")
  }
}

test "and/or is read as or is, in each kind of column" {
  (heading, one, other) = each(
    ("Flower colour", "white", "pink"),
    ("Leaves", "whorls of 3", "4"),
    ("Thorns", "yes", "no"),
    ("Flowering", "May", "July-Aug"),
    ("Petals", "4", "6"),
    ("Height (m)", "2", "3"),
  )

  expect recorded(heading, [one, "{one} and/or {other}"]).map(text => text.replace("and/", ""))
    == recorded(heading, [one, "{one} or {other}"])
}
