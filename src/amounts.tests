const centimetres = Unit.length(:centimetre)

fn read_text(text: Str, unit: Unit) -> Values? {
  (try read(words.texts(text), unit, needs_unit: true)).values()
}

fn reread(text: Str, unit: Unit = centimetres) -> Text {
  show(read_text(text, unit) else return "unread", unit)
}

expect reread("5-10 cm") == "5–10 cm"
expect reread("between 50 mm and 0.1 m") == "5–10 cm"
expect reread("less than .5cm") == "under 0.5 cm"
expect reread("> 1 inch") == "over 2.54 cm"
expect reread("2 ft or more") == "60.96 cm or more"
expect reread("3 cm or less") == "up to 3 cm"
expect reread("<= 3 cm") == "up to 3 cm"
expect reread("over 5 but under 10 cm") == "over 5 to under 10 cm"
expect reread("over 10 or under 5 cm") == "under 5 cm or over 10 cm"
expect reread(each("up to 2 or 3 cm", "under 2 or 3 cm")) == "up to 3 cm"
expect reread("up to 2 cm or 3 cm") == "up to 2 cm or 3 cm"
expect reread("up to 2 or 4", :count) == "up to 2 or 4"
expect reread("4 or 5", :count) == "4–5"
expect reread("more than 5", :count) == "6 or more"
expect reread("fewer than 5", :count) == "up to 4"
expect reread("10-20 g", :other("g")) == "10–20 g"

test "what isn't plainly an amount is left unread" {
  expect reread(each("", "5", "10-5 cm", "5 g", "1,5 cm", "1/2 in", "5 10 cm", "5 cm or"))
    == "unread"
  expect reread(each("from 5 cm", "about 5 cm", "99999999999999 m", "0.1234567 cm")) == "unread"
  expect reread(each("#", "# cm", "# or 5 cm")) == "unread"
  expect reread(each("2.5", "5 cm"), :count) == "unread"
}

fn overlap(first: Str, second: Str) -> Bool {
  a = read_text(first, centimetres) else panic("it's an amount")
  a.overlaps(read_text(second, centimetres) else panic("it's an amount"))
}

expect overlap("5-10 cm", "100-150 mm")
expect overlap("up to 10 cm", "at least 10 cm")
expect overlap("over 10 cm", "under 100.000001 mm")
expect not overlap("under 10 cm", "10-15 cm")
expect not overlap("up to 1 ft", "over 12 in")

test "an amount that's shown reads back the same" (a: u8, b: u8, length: Length) {
  unit = Unit.length(length)
  (low, high) = ("{min(a, b)}.25", "{max(a, b)}.5 {length.symbol}")
  text = each("{low}-{high}", "over {low} to {high}", "under {low} or over {high}", "up to {high}")
  amounts = read_text(text, unit) else panic("it's an amount")
  expect read_text(show(amounts, unit), unit) == amounts
  expect read_text(show(amounts.complement(), unit), unit) == amounts.complement()
}

expect round_number(3, 19, :count) == 10
expect round_number(4, 5, :count) == 4
expect round_number(22, 29, :count) == 25
expect round_number(0, 1, :count) == 0
expect round_number(1, 99, centimetres) is none
