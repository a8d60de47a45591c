// Compares how states, kinds, months and denials are read with the slow model in trial.tests.
import ./samples { kept }
import ./trial { Few, Form, Several, Trial, Wording, any_of, denial }

// `fits` has the colours that a specimen may turn out to be.
table Colour   | words: Str          | fits: Str {
  green        | "green"             | "green,yellow-green,pale yellow-green,dark green"
  yellow_green | "yellow-green"      | "yellow-green,pale yellow-green"
  pale         | "pale yellow-green" | "pale yellow-green"
  dark         | "dark green"        | "dark green"
  yellow       | "yellow"            | "yellow"
  evergreen    | "evergreen"         | "evergreen"
  white        | "white"             | "white,creamy white"
  creamy       | "creamy white"      | "creamy white"
}

fn colour_specimens() -> Set<Text> { Set.of(Colour.all.map(each => Text(each.words)) + ["other"]) }

fn colours(listed: [Colour], has_commas: Bool) -> Wording {
  parts = listed.map(colour => Wording {
    text: colour.words,
    fits: Set.of(colour.fits.split(',').map(name => Text(name))),
  })

  any_of(parts, has_commas)
}

// A description picks from the colours that the file names, since no others are recognized.
fn colour_description(named: [Colour], picks: [u8], form: Form) -> Wording {
  stated = colours(picks.map(pick => named[pick % named.size]), form is :with_commas)
  if form is :denied { denial("not ", stated, colour_specimens()) } else { stated }
}

test "states and their kinds are read as the model has them" (
  records: Several<Few<Colour>>,
  said: [(Few<u8>, Form); 3],
  has_unknown: Bool,
) {
  named = records.flat_map(record => record)
  descriptions = said.map(((picks, form)) => colour_description(named, picks, form))
  Trial {
    heading: "Flower colour",
    cells: records.map(record => colours(record, has_commas: true)),
    before: descriptions[0],
    first: descriptions[1],
    second: descriptions[2],
  }.check(has_unknown)
}

const calendar: List<Text> = [
  "January", "February", "March", "April", "May", "June", "July", "August", "September",
  "October", "November", "December",
]

type Month = Int where 0 <= it <= 11
type Spelling = full | short | shortest

table Joint | words: Str {
  word      | " to "
  hyphen    | "-"
  dash      | " – "
}

// One month, or a range of them.
data Season { from: Month, to: Month?, spelling: Spelling, joint: Joint }

fn month_text(month: Month, spelling: Spelling) -> Text {
  match spelling {
    :full => calendar[month]
    :short if month == 8 => "Sept"
    else => calendar[month][..3]
  }
}

fn Season.wording(self) -> Wording {
  var month = @from
  var season = Wording { text: month_text(month, @spelling), fits: Set.of([calendar[month]]) }
  last = @to else return season
  while month != last {
    month = if month == 11 { 0 } else { month + 1 }
    season.fits.add(calendar[month])
  }

  season.text.add("{@joint.words}{month_text(last, @spelling)}")
  season
}

fn seasons(listed: [Season], form: Form) -> Wording {
  stated = any_of(listed.map(season => season.wording()), form is :with_commas)
  if form is :denied { denial("not ", stated, Set.of(calendar)) } else { stated }
}

test "months are read as the model has them" (
  records: Several<Few<Season>>,
  said: [(Few<Season>, Form); 3],
  has_unknown: Bool,
) {
  descriptions = said.map(((listed, form)) => seasons(listed, form))
  Trial {
    heading: "Flowering months",
    cells: records.map(record => seasons(record, :with_commas)),
    before: descriptions[0],
    first: descriptions[1],
    second: descriptions[2],
    is_estimated: said[1].0.size > 1,
  }.check(has_unknown)
}

table Denier | words: Str {
  by_not     | "not "
  by_non     | "non-"
  by_no      | "no "
  by_without | "without "
  by_never   | "never "
}

type Record<T, One> = one_of(Few<T>) | denies(Denier, One)

test "cells that deny a state are read as the model has them" (
  records: Several<Record<Colour, Colour>>,
  said: [(Few<u8>, Form); 3],
  has_unknown: Bool,
) {
  var named = List<Colour>(), cells = List<Wording>()
  for record in records {
    match record {
      :one_of(listed) => {
        named += listed
        cells.push(colours(listed, has_commas: true))
      }
      :denies(denier, colour) => {
        named.push(colour)
        cells.push(denial(denier.words, colours([colour], has_commas: false), colour_specimens()))
      }
    }
  }

  [before, first, second] = said.map(((picks, form)) => colour_description(named, picks, form))
    else panic("three were drawn")
  Trial { heading: "Flower colour", cells, before, first, second }.check(has_unknown)
}

test "a list with a non- in it keeps every plant that it fits" (
  listed: Few<(Bool, Colour)>,
  has_commas: Bool,
) {
  cells = Colour.all.map(colour => colours([colour], has_commas: false))
  parts = listed.map(((is_denied, colour)) => {
    part = cells[Int(colour)]
    if is_denied { denial("non-", part, colour_specimens()) } else { part }
  })

  said = any_of(parts, has_commas)
  tried = Trial { heading: "Flower colour", cells, before: said, first: said, second: said }
  flora = tried.flora(has_unknown: false)
  possible = kept(flora, "Flowers {said.text}")
  expect tried.plants_with(said.fits).all(at => possible.has(at))
}

test "cells that deny a month are read as the model has them" (
  records: Several<Record<Season, Month>>,
  said: [(Season, Form); 3],
  has_unknown: Bool,
) {
  cells = records.map(record => match record {
    :one_of(listed) => seasons(listed, :with_commas)
    :denies(denier, month) => {
      denied = Season { from: month, to: none, spelling: :full, joint: :word }
      denial(denier.words, denied.wording(), Set.of(calendar))
    }
  })

  [before, first, second] =
    said.map(((season, form)) => seasons([season], form)) else panic("three were drawn")
  Trial { heading: "Flowering months", cells, before, first, second }.check(has_unknown)
}

const cell_joints: List<Text> = [
  "/", " or ", ", ", "; ", " to ", " rarely ", ", rarely ", " or sometimes ", " but sometimes ",
  " and occasionally ", ", very rarely ", " but only seldom ", " often ", " and ", ", and ",
  " and/or ",
]

// A number may begin a state, or end it.
const shapes: List<Text> = [
  "oval", "heart-shaped", "3-5 lobed", "2 or 4 angled", "whorls of 3", "type 2",
]

fn shape(at: Size) -> Wording { Wording { text: shapes[at], fits: Set.of([shapes[at]]) } }

// Checks the cell beside a plant for each shape, under a description of each shape.
fn check_shapes(cell: Wording) {
  singles = List.filled_by(shapes.size, shape)
  for first in singles {
    Trial {
      heading: "Leaf shape",
      cells: [cell] + singles,
      before: any_of(singles, has_commas: false),
      first,
      second: denial("not ", first, Set.of(shapes)),
    }.check(has_unknown: false)
  }
}

test "a cell has both of its states, however they're joined" {
  (a, b) = (shape(each(0..shapes.size)), shape(each(0..shapes.size)))
  for joint in cell_joints {
    // "Type 2 or 3-5 lobed" can't be told from one state such as "2 or 4 angled".
    is_between_numbers = a.text.bytes[a.text.size - 1].is_digit() and b.text.bytes[0].is_digit()
    if is_between_numbers and joint is "/" | " or " | " to " | " and " | " and/or " { continue }

    check_shapes(Wording { text: "{a.text}{joint}{b.text}", fits: a.fits.union(b.fits) })
  }
}

test "a cell that gives only the exception allows any state" {
  hedge = each("rarely", "Sometimes", "occasionally", "seldom", "very rarely", "rarely not")
  rest = if hedge == "rarely not" { "" } else { each("", " and oval") }
  check_shapes(Wording {
    text: "{hedge} {shapes[each(0..shapes.size)]}{rest}",
    fits: Set.of(shapes),
  })
}
