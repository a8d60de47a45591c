// Tries descriptions that state something and then allow something else, in words that the editor
// may not know. Both plants fit, so both have to stay listed.
import ./samples { flora, listed, listed_in, volunteer_terms }
import ./terms { Glossary }

// The statement fits the usual cell, and each of the alternatives fits the other.
table Case | heading: Str       | usual: Str | other: Str   | statement: Str     | alternatives: Str {
  count    | "Petals"           | "5"        | "6"          | "Petals 5"         | "6,six,many,numerous,several,more"
  zero     | "Petals"           | "5"        | "0"          | "Petals 5"         | "0,none,absent,wanting,fewer"
  length   | "Leaf length (cm)" | "5"        | "10"         | "Leaves 5 cm long" | "10 cm,ten centimetres,twice that,bigger,longer"
  months   | "Flowering"        | "May"      | "September"  | "Flowering May"    | "September,autumn,late summer,later,all year"
  presence | "Thorns"           | "yes"      | "no"         | "Thorns present"   | "absent,none,wanting,unarmed,thornless"
  state    | "Flower colour"    | "white"    | "pink"       | "Flowers white"    | "pink,quite pink"
  denied   | "Stem"             | "hollow"   | "not hollow" | "Stems hollow"     | "pithy,solid,filled with pith"
}

// The alternative takes the place of the #.
const frames: List<Text> = [
  ", rarely #", ", but sometimes #", " (occasionally #)", "; seldom #", ". Sometimes #",
  ", very rarely #", ", # or variable", ", or #",
]

// These have no word of their own that says that there's an exception.
const plain_frames: List<Text> = [
  ", # in gardens", "; # in gardens", ". Can be #", " (# in gardens)",
]

fn Case.file(self) -> Text {
  "Name,{@heading},Seed colour\nA,{@usual},red\nB,{@other},red\n"
}

test "an exception keeps its plant, however it's worded" {
  case = each(Case.all)
  for alternative in case.alternatives.split(',') {
    // A state that no cell names looks like any other prose, as "glossy" does.
    for frame in frames + if case is :denied { [] } else { plain_frames } {
      expect listed_in(case.file(), "{case.statement}{frame.replace("#", alternative)}")
        == ["A", "B"]
    }
  }
}

test "a word like rarely makes an exception of words that nobody has listed" {
  case = each(Case.all.filter(case => case is not :state))
  expect listed_in(case.file(), "{case.statement}, {each("rarely", "sometimes")} zzz") == ["A", "B"]
}

test "words about something else take nothing back" {
  case = each(Case.all)
  rest = each(
    "",
    "; smells of garlic",
    "; berries sometimes glossy",
    "; berries in threes",
    "; berries 1 cm long in autumn",
    "; seeds red, rarely shrivelled",
  )

  expect listed_in(case.file(), "{case.statement}{rest}") == ["A"]
}

test "a word that no record could have takes back no state" {
  expect listed_in(
    Case.state.file(),
    "Flowers white{each(", sometimes scented", "; single or double")}",
  ) == ["A"]
}

// Returns which of the reasons in `may_qualify` hold for the first statement and the first unread
// words.
fn reasons(text: Str) -> List<Str> {
  glossary = Glossary.new(volunteer_terms, flora.traits)
  reader = Reader.new(text, flora.traits, glossary.definitions)
  aside = reader.aside(reader.unread[0].0, reader.found[0], flora.traits)
  holding = [
    ("condition", aside.sets_condition()),
    ("hedges", aside.only_hedges()),
    ("other traits", aside.may_list_other_traits()),
    ("term", aside.may_name_term()),
    ("exception", aside.may_make_exception()),
    ("other value", aside.may_give_other_value()),
    ("bare trait", aside.may_list_bare_trait()),
    ("widening", aside.may_widen_number()),
  ].filter_map(((name, holds)) => if holds { name } else { none })

  expect aside.may_qualify() == not holding.is_empty()
  holding
}

test "each reason is enough by itself to take a statement back" {
  expect reasons("Flowers white; unless young") == ["condition"]
  expect reasons("Flowers white, but not always") == ["hedges"]
  expect reasons("Flowers white, leaves opposite or stems hollow") == ["other traits"]
  expect reasons("Leaves alternate, lower leaves in pairs") == ["term"]
  expect reasons("Petals 5, rarely lots") == ["exception"]
  expect reasons("Petals 5, six in gardens") == ["other value"]
  expect reasons("With thorns, spines or prickles") == ["bare trait"]
  expect reasons("Petals 5 and up") == ["widening"]
  expect reasons("Petals 5, glossy") == []
}

test "an exception in plain words keeps the plant that it speaks of" {
  (text, column) = each(
    ("Petals 5, rarely six", "Petals\nA,5\nB,6"),
    ("Petals none, 4 or 5", "Petals\nA,5\nB,0"),
    ("Height 1 m; up to 3 m in shade", "Height (m)\nA,1\nB,3"),
    ("Flowering May and on into autumn", "Flowering\nA,May\nB,September"),
    ("Thorns present, rarely unarmed", "Thorns\nA,yes\nB,no"),
    ("Flowers white; turning pink", "Flower colour\nA,white\nB,pink"),
    ("Stems hollow, pithy or woody", "Stem\nA,hollow\nB,not hollow"),
  )

  expect listed_in("Name,{column}\n", text) == ["A", "B"]
}

test "a denial or an or that a whole list shares isn't lost for part of it" {
  file = "Name,Thorns,Tendrils,Stem,Flower colour\nA,no,no,solid,yellow\nB,yes,yes,hollow,white\n"
  text = each(
    "Lacks hairs, thorns and tendrils",
    "Without thorns and hollow stems",
    "With thorns, tendrils or solid stems",
    "Stems hollow, tendrils present or flowers yellow",
  )

  expect listed_in(file, text).has("A")
}

test "18 cm and up isn't just 18 cm" {
  kept = listed("Leaves 18 cm and up long")
  expect kept.has("Giant knotweed") and kept.has("Giant hogweed") and kept.has("Tree of heaven")
}
