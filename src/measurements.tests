// Compares how measurements and counts are read with the slow model in trial.tests.
//
// Every number is one of five rungs, which are written out by hand in each unit. The model does no
// arithmetic on them. A specimen is at a rung, or somewhere between that and the next.
import ./samples { hedgerow_csv, listed_in }
import ./trial { Few, Form, Several, Trial, Wording, any_of, denial }

type Rung = Int where 0 <= it <= 4

table Scale   | symbol: Str | spelled: Str   | rungs: Str {
  millimetres | " mm"       | " millimetres" | "0 76.2 304.8 312.42 3048"
  centimetres | " cm"       | " centimeters" | "0 7.62 30.48 31.242 304.8"
  metres      | " m"        | " metres"      | "0 .0762 0.3048 0.31242 3.048"
  inches      | " in"       | " inches"      | "0 3 12 12.3 120"
  feet        | " ft"       | " feet"        | "0 0.25 1.0 1.025 10"
  grams       | " g"        | " G"           | "0 0.000001 0.5 2 1000"
  count       | ""          | ""             | "0 1 2 3 4"
}

const lengths: List<Scale> = [:millimetres, :centimetres, :metres, :inches, :feet]

// Rung n is at 2 * n. A count is never between two rungs.
fn Scale.places(self) -> List<Int> {
  if self is :count { [0, 2, 4, 6, 8, 10] } else { List.filled_by(10, place => place) }
}

type End = included | excluded | open

// A stands for the lower number and B for the higher, which is also the only one if there's no A.
table Pattern    | words: Str               | low: End  | high: End {
  exactly        | "B"                      | :included | :included
  hyphen         | "A-B"                    | :included | :included
  dash           | "A – B"                  | :included | :included
  to             | "A to B"                 | :included | :included
  from           | "from A to B"            | :included | :included
  between        | "between A and B"        | :included | :included
  between_dash   | "between A-B"            | :included | :included
  under          | "under B"                | :open     | :excluded
  below          | "below B"                | :open     | :excluded
  less           | "less than B"            | :open     | :excluded
  fewer          | "fewer than B"           | :open     | :excluded
  smaller        | "smaller than B"         | :open     | :excluded
  less_sign      | "<B"                     | :open     | :excluded
  over           | "over B"                 | :excluded | :open
  above          | "above B"                | :excluded | :open
  more           | "more than B"            | :excluded | :open
  greater        | "greater than B"         | :excluded | :open
  larger         | "larger than B"          | :excluded | :open
  bigger         | "bigger than B"          | :excluded | :open
  more_sign      | "> B"                    | :excluded | :open
  only_to        | "to B"                   | :open     | :included
  up_to          | "up to B"                | :open     | :included
  at_most        | "at most B"              | :open     | :included
  or_less        | "B or less"              | :open     | :included
  at_most_sign   | "≤ B"                    | :open     | :included
  at_most_signs  | "<=B"                    | :open     | :included
  at_least       | "at least B"             | :included | :open
  or_more        | "B or more"              | :included | :open
  plus           | "B+"                     | :included | :open
  at_least_sign  | "≥B"                     | :included | :open
  at_least_signs | ">= B"                   | :included | :open
  over_to        | "over A to B"            | :excluded | :included
  over_up_to     | "over A and up to B"     | :excluded | :included
  to_under       | "A to under B"           | :included | :excluded
  least_under    | "at least A but under B" | :included | :excluded
  over_to_under  | "over A to under B"      | :excluded | :excluded
  over_under     | "over A and below B"     | :excluded | :excluded
}

// `brief` leaves out each unit that the reader can take from a later number or from the heading.
type Spelling = symbol | joined | spelled | brief

data Number { rung: Rung, length: u8 }

// The pattern is a number, since drawn cases would favour the first few.
data Amount { pattern: u8, ends: [Number; 2], spelling: Spelling }

// A length may be in any unit of length.
fn Number.scale(self, column: Scale) -> Scale {
  if lengths.has(column) { lengths[@length % lengths.size] } else { column }
}

fn Number.text(self, column: Scale, spelling: Spelling, implied: Scale?) -> Text {
  scale = @scale(column)
  unit: Str = match spelling {
    :brief if implied == scale => ""
    :brief | :symbol => scale.symbol
    :joined => scale.symbol.trim()
    :spelled => scale.spelled
  }

  "{scale.rungs.words().list()[@rung]}{unit}"
}

fn Amount.wording(self, column: Scale, implied: Scale?) -> Wording {
  pattern = Pattern.all[@pattern % Pattern.all.size]
  ends = @ends.sorted_by(end => end.rung)
  (a, b) = if pattern.words.contains("A") { (ends[0], ends[1]) } else { (@ends[0], @ends[0]) }
  fitting = column.places().filter(place => {
    (place > 2 * a.rung
        or pattern.low is :open
        or (place == 2 * a.rung and pattern.low is :included))
      and (place < 2 * b.rung
        or pattern.high is :open
        or (place == 2 * b.rung and pattern.high is :included))
  })

  Wording {
    text: pattern.words
      .replace("A", a.text(column, @spelling, b.scale(column)))
      .replace("B", b.text(column, @spelling, implied)),
    fits: Set.of(fitting.map(place => "{place}")),
  }
}

// Two single lengths that are next to each other in a list fit all from the one to the other.
fn with_between(take stated: Wording, listed: [Amount], column: Scale) -> Wording {
  var all = stated
  for at in 1..listed.size {
    pair = listed[at - 1..=at]
    if lengths.has(column)
        and pair.all(amount => Pattern.all[amount.pattern % Pattern.all.size] is :exactly) {
      rungs = pair.map(amount => amount.ends[0].rung).sorted()
      for place in 2 * rungs[0]..=2 * rungs[1] { all.fits.add("{place}") }
    }
  }

  all
}

// Only a cell's last number can take the heading's unit, if others have units of their own.
fn cell(listed: [Amount], column: Scale) -> Wording {
  parts = List.filled_by(
    listed.size,
    at => listed[at].wording(column, if at + 1 == listed.size { column } else { none }),
  )

  with_between(any_of(parts, has_commas: true), listed, column)
}

fn description(listed: [Amount], form: Form, column: Scale) -> Wording {
  parts = listed.map(amount => amount.wording(column, none))
  stated = with_between(any_of(parts, form is :with_commas), listed, column)
  everything = Set.of(column.places().map(place => "{place}"))
  if form is :denied { denial("not ", stated, everything) } else { stated }
}

fn check(column: Scale, records: [Few<Amount>], said: [(Few<Amount>, Form)], has_unknown: Bool) {
  descriptions = said.map(((listed, form)) => description(listed, form, column))
  var tried = Trial {
    heading: match column {
      :count => "Petals"
      :grams => "Seed weight"
      else => "Leaf length"
    },
    unit: if column is :count { "" } else { " ({column.symbol.trim()})" },
    cells: records.map(record => cell(record, column)),
    before: descriptions[0],
    first: descriptions[1],
    second: descriptions[2],
    is_estimated: not is_cut(descriptions[1], column),
  }

  // A cell that nothing fits, such as "under 0", is refused.
  if tried.cells.any(each_cell => each_cell.fits.is_empty()) {
    expect tried.flora(has_unknown) fails _
    tried.cells.retain(each_cell => not each_cell.fits.is_empty())
  }

  if not tried.cells.is_empty() { tried.check(has_unknown) }
}

// Do the words fit just the specimens on one side of some place? A suggestion is always such a cut.
fn is_cut(said: Wording, column: Scale) -> Bool {
  column.places().map(place => said.fits.has("{place}")).chunks_by(fits => fits).size <= 2
}

test "lengths are read as the model has them, in any units" (
  column: u8,
  records: Several<Few<Amount>>,
  said: [(Few<Amount>, Form); 3],
  has_unknown: Bool,
) {
  check(lengths[column % lengths.size], records, said, has_unknown)
}

test "counts and weights are read as the model has them" (
  is_count: Bool,
  records: Several<Few<Amount>>,
  said: [(Few<Amount>, Form); 3],
  has_unknown: Bool,
) {
  check(if is_count { :count } else { :grams }, records, said, has_unknown)
}

// Drawn trials could miss a pattern, or never put a specimen right at its end.
test "every pattern has the model's ends, in a cell and in a description" {
  column = each(Scale.all)
  ends = [Number { rung: 1, length: 1 }, Number { rung: 3, length: 3 }]
  for pattern in Pattern.all {
    said: Few<Amount> = [Amount { pattern: u8(Int(pattern)), ends, spelling: :brief }]
    var records: List<Few<Amount>> = [said]
    for rung in 0..=4 {
      records.push([
        Amount { pattern: 0, ends: [Number { rung, length: 0 }; 2], spelling: :symbol },
      ])
    }

    anything: Few<Amount> = [
      Amount {
        pattern: u8(Int(Pattern.at_least)),
        ends: [Number { rung: 0, length: 0 }; 2],
        spelling: :symbol,
      },
    ]
    check(column, records, [(anything, :with_or), (said, :with_or), (said, :denied)], false)
  }
}

// Few drawn lists have two single numbers in a row. The middle one is sometimes a range.
test "lists of single numbers are read as the model has them" (
  column: u8,
  lists: [Few<(Bool, [Number; 2], Spelling)>; 5],
  forms: [Form; 3],
) {
  amounts = lists.map(
    list => Few.of(List.filled_by(list.size, at => {
      (is_range, ends, spelling) = list[at]
      Amount {
        pattern: u8(Int(if is_range and at == 1 { Pattern.hyphen } else { Pattern.exactly })),
        ends,
        spelling,
      }
    })) else panic("it's as long as the list")
  )

  said = List.filled_by(3, at => (amounts[at], forms[at]))
  check(Scale.all[column % Scale.all.size], amounts[3..], said, has_unknown: false)
}

test "a length between two single ones fits them, however the or is written" {
  cells = ["1.5", "2", "2.5", "3", "3.5"].map(text => Wording { text, fits: Set.of([Text(text)]) })
  text =
    each("2 or 3 m", "3 or 2 m", "200 cm or 3 m", "2 m, or 3 m", "2 m/3 m", "2 m, 2.6 m or 3 m")
  said = Wording { text, fits: Set.of(["2", "2.5", "3"]) }
  Trial {
    heading: "Leaf length",
    unit: " (m)",
    cells: cells + [Wording { ..said, text: text.replace(", or", " or") }],
    before: said,
    first: said,
    second: said,
  }.check(has_unknown: false)
}

const count_headings: List<Text> = [
  "Petals", "Number of petals", "Petal count", "No. of petals", "No of petals",
]

// The amount takes the place of the #.
const count_frames: List<Text> = [
  "# petals", "Petals # in number", "Petals - #", "Petals – #", "Number of petals #",
  "Petal count: #", "No. of petals #", "No of petals: #", "No. petals #", "Petal no. #",
]

fn count_wording(pattern: Pattern, rungs: [Rung; 2]) -> Wording {
  ends = [Number { rung: rungs[0], length: 0 }, Number { rung: rungs[1], length: 0 }]
  Amount { pattern: u8(Int(pattern)), ends, spelling: :symbol }.wording(:count, none)
}

test "a count means the same, however the heading and the description name it" {
  (heading, frame) =
    (count_headings[each(0..count_headings.size)], count_frames[each(0..count_frames.size)])
  cells = List.filled_by(5, rung => count_wording(:exactly, [Rung(rung); 2]))
  anything = count_wording(:at_least, [0, 0])
  for pattern in Pattern.all {
    said = count_wording(pattern, [1, 3])
    opposite = denial(if pattern is :more | :fewer { "no " } else { "not " }, said, anything.fits)
    [before, first, second] = [anything, said, opposite].map(amount => {
      Wording { ..amount, text: frame.replace("#", amount.text) }
    }) else panic("there are three")

    Trial { heading, is_trait_named: true, cells, before, first, second, is_estimated: true }.check(
      has_unknown: false
    )
  }
}

test "the usual ways to write a count aren't taken for a denial, a length or a limit" {
  file = "Name,Petals,Petal length (cm)\nA,4,1\nB,5,1\nC,6,1\n"
  expect listed_in(file, each("No. of petals 5", "Petals 5 in number", "Petals - 5")) == ["B"]
}

test "the No. in a heading doesn't swallow a description's denial" {
  expect listed_in("Name,No. of petals\nA,4\nB,5\n", "No more than 4 petals") == ["A"]
}

test "a no that may be short for number rules nothing out" {
  expect listed_in("Name,Petals\nA,4\nB,5\n", "Petal no 4") == ["A", "B"]
  expect listed_in("Name,Petal no\nA,4\nB,5\n", "No more than 4 petals") == ["A", "B"]
  expect listed_in("Name,Thorns\nA,yes\nB,no\n", "Thorns: no. and so smooth") == ["A", "B"]
}

expect listed_in("Name,Leaf length (cm)\nA,4\nB,5\nC,6\n", "Leaves -5 cm") == ["A", "B"]

test "two single lengths joined by or include what's between" {
  expect listed_in(hedgerow_csv, "2 or 3 m tall") == ["Bramble", "Balsam", "Buddleia"]
  expect listed_in(hedgerow_csv, "Under 1 or over 4 m tall") == ["Ground ivy", "Ivy"]
  expect listed_in(hedgerow_csv.replace("2.5", "2 or 3"), "2.4-2.6 m tall")
    == ["Bramble", "Buddleia"]
}
