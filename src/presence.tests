// Compares how yes-or-no traits are read with the slow model in trial.tests. There are so few
// wordings that each is tried, and none is drawn.
import ./samples { hedgerow_csv, kept, listed_in }
import ./species_file
import ./trial { Trial, Wording }

fn wordings(texts: [Str], fits: [Text]) -> List<Wording> {
  texts.map(text => Wording { text, fits: Set.of(fits) })
}

const plain_cells = wordings(["yes", "Present", "TRUE", "yes."], ["thorny"])
  + wordings(["no", "absent", "False", "none"], ["smooth"])
  + wordings(["yes/no", "no or yes", "present, absent", "true; false"], ["thorny", "smooth"])

// Thorns that are "rarely present" are mostly absent, and a plant that "usually" has them may not.
const other_cells = wordings(["not present"], ["smooth"]) + wordings(
  ["rarely present", "usually yes", "mostly absent", "yes, rarely no"],
  ["thorny", "smooth"],
)

const descriptions = wordings(
  ["Thorns", "With thorns", "Thorns present", "The plant has thorns", "Thorns not absent"],
  ["thorny"],
)
  + wordings(["No thorns", "Without thorns", "Lacking thorns", "Plant with no thorns"], ["smooth"])
  + wordings(
    ["Thorns absent", "Thorns: none", "Thorns not present", "No thorns present"],
    ["smooth"],
  )
  + wordings(["Thorns neither present nor absent"], [])
  + wordings(["Thorns present or absent", "Thorns absent, or present"], ["thorny", "smooth"])

fn check(take cells: List<Wording>, before: Wording, first: Wording, second: Wording) {
  tried = Trial { heading: "Thorns", is_trait_named: true, cells, before, first, second }
  tried.check(has_unknown: false)
  tried.check(has_unknown: true)
}

const either = descriptions[descriptions.size - 1]

test "each description is read as the model has it, beside each other" {
  first = descriptions[each(0..descriptions.size)]
  for other in descriptions {
    check(plain_cells, either, first, other)
    check(plain_cells, other, first, either)
  }
}

test "each cell is read as the model has it, beside each other" {
  cells = plain_cells + other_cells
  first = cells[each(0..cells.size)]
  for other in cells {
    for said in descriptions { check([first, other], either, said, descriptions[0]) }
  }
}

const words_for_no: List<Text> = ["no", "Absent", "none", "FALSE", "not present"]

const shape_descriptions = wordings(
  ["No thorns", "With no thorns", "Thorns absent", "Thorns: none", "Thorns false"],
  ["smooth"],
)
  + wordings(["Thorns not present"], ["smooth"])
  + wordings(["Thorns curved"], ["curved"])
  + wordings(["Thorns not absent"], ["curved", "straight", "other"])
  + wordings(["Thorns not curved", "No curved thorns"], ["smooth", "straight", "other"])
  + wordings(["Thorns none or curved", "No thorns or curved thorns"], ["smooth", "curved"])

test "in a column with no yes, the words for no are one state, as the model has it" {
  (one, other) =
    (words_for_no[each(0..words_for_no.size)], words_for_no[each(0..words_for_no.size)])
  cells = wordings([one, other], ["smooth"])
    + wordings(["curved"], ["curved"])
    + wordings(["straight/{other}"], ["straight", "smooth"])
    + wordings(["not {each("absent", "none")}"], ["curved", "straight", "other"])
  before = Wording {
    text: "Thorns absent, straight or curved",
    fits: Set.of(["smooth", "straight", "curved"]),
  }

  for first in shape_descriptions {
    Trial { heading: "Thorns", is_trait_named: true, cells, before, first, second: before }.check(
      has_unknown: false
    )
  }
}

test "a no that's a state still takes words back, has kinds, and may be shared by a list" {
  no = words_for_no[each(0..words_for_no.size)]
  flora = species_file.parse("Name,Thorns,Tendrils\nA,{no},no\nB,curved,yes\nC,almost none,no\n")
  (text, fitting) = each(
    ("Thorns curved, rarely none", 0),
    ("Thorns curved (not present on young plants)", 0),
    ("Thorns absent, rarely present", 1),
    ("No thorns and tendrils", 0),
    ("Tendrils and thorns absent", 0),
    ("Thorns none", 2),
  )

  expect kept(flora, text).has(fitting)
}

test "among ordinary states, the words for no are one state" {
  file = hedgerow_csv.replace("yes", "curved").replace("vine,no", "vine,absent")
  expect listed_in(file, each("No thorns", "Thorns absent"))
    == ["Ground ivy", "Ivy", "Balsam", "Buddleia"]
}
