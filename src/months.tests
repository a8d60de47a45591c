import ./samples { hedgerow_csv, listed_in, mistakes_in, path_says, riverside_csv }

fn shown(text: Str) -> Text {
  show(read(texts(words.split(text)), needs_or: true) else return "unrecognized")
}

expect shown(each("June to October", "Jun-Oct", "JUN. – Oct", "Sept-Oct or Jun to Aug"))
  == "june to october"

expect shown("Oct or March or Sep") == "march or september or october"
expect shown("December to January") == "january or december"
expect shown("Nov-Jan or June") == "june or november to january"
expect shown("May to May") == "may"
expect shown("July to June") == "january to december"

expect shown(each("", "June to", "to June", "June or to July", "June October", "Ju", "Octo"))
  == "unrecognized"

test "every set of months is read back as it's shown" {
  for members in 1..4096 {
    var set = Values {}
    for month in 0..12 {
      if (members >> month) & 1 == 1 { set = set.union(Values.only(month)) }
    }

    expect read(words.texts(show(set)), needs_or: true) == set
  }
}

test "a range of months includes those between its ends" {
  text = each("Flowering August", "Flowering Aug")
  expect listed_in(riverside_csv, text) == ["Knotweed", "Balsam", "Loosestrife"]
  expect mistakes_in(riverside_csv, "{text} > Balsam") == []
  expect mistakes_in(riverside_csv, "{text} > Hogweed")
    == ["1a contradicts the record: Hogweed has flowering months june or july, but 1a says august."]
}

test "a range may be in a description, and may run over the new year" {
  expect listed_in(riverside_csv, "Flowering January") == ["Gorse"]
  expect listed_in(riverside_csv, "Flowering May to July")
    == ["Hogweed", "Balsam", "Loosestrife", "Gorse"]
  expect listed_in(riverside_csv, "Flowering October-February") == ["Knotweed", "Balsam", "Gorse"]
}

test "a plant whose months are unknown may flower in any" {
  expect listed_in(riverside_csv.replace("June to October", "?"), "Flowering January")
    == ["Balsam", "Gorse"]
  expect listed_in(hedgerow_csv.replace("March to May", "?"), "Flowering June")
    == ["Ground ivy", "Bramble", "Balsam", "Buddleia"]
}

expect path_says(riverside_csv, "Flowering May to July, July to Sept")
  == "flowering months may to september"

expect path_says(riverside_csv, "June-flowering") == "flowering months june"
expect path_says(riverside_csv, "Flowering not Nov-Feb") == "flowering months march to october"

test "months that are only partly understood rule nothing out" {
  rest = each(", rarely Aug", " (to Sept)", " to late August", " October", " to")
  expect path_says(riverside_csv, "Flowering June{rest}") == ""
}
