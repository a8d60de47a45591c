// Tries each way to join values of one trait. To a volunteer, only an "or" plainly makes them
// alternatives. Otherwise a plant with just one of them may fail the choice, so it has to stay on
// the other side, however that is worded.
import ./draft { Draft }
import ./key { Term }
import ./offer
import ./samples { draft_in }
import ./suggest

// There's a plant for each of the four values.
table Column | heading: Str    | lead_in: Str | values: Str {
  states     | "Flower colour" | "Flowers"    | "white,pink,purple,green"
  whole      | "Habit"         | ""           | "herb,shrub,tree,vine"
  months     | "Flowering"     | "Flowering"  | "March,May,July,October"
  count      | "Petals"        | "Petals"     | "2,4,6,8"
}

table Joint  | words: Str | is_or: Bool {
  plain_or   | " or "     | true
  comma_or   | ", or "    | true
  and_or     | " and/or " | true
  comma      | ", "       | false
  plain_and  | " and "    | false
  comma_and  | ", and "   | false
  plain_with | " with "   | false
}

fn Column.draft(self, lines: [Str], terms: [Term] = []) -> Draft {
  var file = "Name,{@heading}\n"
  for value in @values.split(',') { file.add("{value},{value}\n") }
  draft_in(file, lines, terms)
}

test "a plant with one of a choice's values fails it for certain only if they're alternatives" {
  column = each(Column.all)
  joints = [each(Joint.all), each(Joint.all)][..each(1, 2)].list()
  values = column.values.split(',').list()
  var text = "{column.lead_in} {values[0]}"
  for at, joint in joints { text.add(joint.words + values[at + 1]) }

  // A comma is an "or" if one follows.
  is_list = joints[joints.size - 1].is_or and joints.all(joint => joint.is_or or joint is :comma)
  everyone: List<Size> = [0, 1, 2, 3]
  failing = if is_list { everyone[joints.size + 1..] } else { everyone[..] }

  terms: List<Term> = [Term { words: "Fancy", meaning: text }]
  for first in [text[..], "Fancy"] {
    expect column.draft([first, "Not as above"], terms).review.findings[1].possible == failing
    for blank in 0..2 {
      lines: List<Str> = if blank == 0 { ["", first] } else { [first, ""] }
      expect (offer.at_choice(column.draft(lines, terms), blank) is some(:opposite(_))) == is_list
    }
  }

  // Nor is such a term denied, or written for the alternatives.
  written = column.draft(["Fancy", "Not fancy"], terms)
  expect written.review.findings[1].possible == failing
  if written.review.readings[0].statements() is [statement] {
    worded = suggest.wording(statement, written.flora.value, written.review.glossary.definitions)
    expect (worded == "Fancy") == is_list
  }
}

test "a state that narrows another has no opposite either, but a denial or a limit has" {
  terms: List<Term> = [Term { words: "Woody plant", meaning: "Shrub or tree" }]
  (column, first, failing): (Column, Str, List<Size>) = each(
    (Column.whole, "Woody plant, tree", [0, 1, 2, 3]),
    (:whole, "Woody plant, not a tree", [0, 2, 3]),
    (:whole, "Herb, woody plant or vine", []),
    (:count, "Petals over 2 and under 8", [0, 3]),
    (:count, "Petals 4, 6 or more", [0]),
  )

  expect column.draft([first, "Otherwise"], terms).review.findings[1].possible == failing
}
