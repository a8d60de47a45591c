fn shown(text: Str) -> Text {
  show(read(texts(words.split(text)), needs_or: true) else return "unrecognized")
}

expect shown(each("June to October", "Jun-Oct", "JUN. – Oct", "Sept-Oct or Jun to Aug"))
  == "june to october"

expect shown("Oct or March or Sep") == "march or september or october"
expect shown("December to January") == "january or december"
expect shown("Nov-Jan or June") == "june or november to january"
expect shown("May to May") == "may"
expect shown("July to June") == "january to december"

expect shown(each("", "June to", "to June", "June or to July", "June October", "Ju", "Octo"))
  == "unrecognized"

test "every set of months is read back as it's shown" {
  for members in 1..4096 {
    var set = Values {}
    for month in 0..12 {
      if (members >> month) & 1 == 1 { set = set.union(Values.only(month)) }
    }

    expect read(words.texts(show(set)), needs_or: true) == set
  }
}
