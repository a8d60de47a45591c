// Compares the editor with a slow model, on drawn species files and keys. The model knows which
// specimens each cell and description fits, and uses none of the program's reading of words.
import ./contrast { Fork }
import ./draft { Draft }
import ./profile
import ./reading
import ./review
import ./samples { key_of }
import ./species { Species }
import ./species_file
import ./suggest

// Some words, and the specimens that they fit.
data Wording { text: Text, fits: Set<Text> }

// A file with one trait, and what's said of it on the way to a pair and in the pair's choices.
data Trial {
  heading: Text,
  cells: List<Wording>,
  before: Wording,
  first: Wording,
  second: Wording,
  // Among many states the suggestion is an estimate, which the first choice may then beat.
  is_estimated: Bool = false,
}

fn Trial.flora(self, has_unknown: Bool) -> Species {
  var file = "Name,{@heading}\n"
  for at, cell in @cells { file.add("p{at},\"{cell.text}\"\n") }
  if has_unknown { file.add("unknown,?\n") }
  species_file.parse(file)
}

// Returns the plants with a record that allows one of these specimens.
fn Trial.plants_with(self, specimens: Set<Text>) -> List<Size> {
  everyone: List<Size> = List.filled_by(@cells.size, at => at)
  everyone.filter(at => @cells[at].fits.has_any(specimens))
}

fn Trial.check(self, has_unknown: Bool) {
  flora = @flora(has_unknown)
  (first, second) =
    (@before.fits.intersection(@first.fits), @before.fits.intersection(@second.fits))
  written = Draft.new(
    key_of([
      "{@heading} {@before.text} > 2",
      "",
      "{@heading} {@first.text} > p0",
      "{@heading} {@second.text} > p0",
    ]),
    Frozen.of(flora),
  )

  for (choice, fitting) in [(2, first), (3, second)] {
    finding = written.review.findings[choice]
    expect finding.possible == @plants_with(fitting) + if has_unknown { [@cells.size] } else { [] }
    expect finding.flags.has(:contradicts_record(0)) == not @cells[0].fits.has_any(fitting)
  }

  fork = review.fork_at(written.key, 1, written.review.readings)
  stranded = fork.left_out(flora) + fork.gaps(flora).flat_map(gap => gap.plants)
  expect fork.overlaps() == first.has_any(second)
  expect stranded.sorted() == @plants_with(@before.fits.difference(first).difference(second))
  @check_suggestion(flora, fork.before)
}

// The suggestion has no overlap or gap, and is as even as the first choice and its opposite.
fn Trial.check_suggestion(self, flora: Species, before: List<profile.Statement>) {
  var larger_side = profile.possible_plants(flora.plants, before).size
  if suggest.best(flora, before) is some(found) {
    fork = Fork {
      before,
      first: reading.read(found.first.text, flora.traits).statements(),
      second: reading.read(found.second.text, flora.traits).statements(),
    }

    expect not fork.overlaps() and fork.left_out(flora) == [] and fork.gaps(flora) == []
    sides =
      [fork.first, fork.second].map(side => profile.possible_plants(flora.plants, before + side))
    expect sides[0].size == found.first.plant_count and sides[1].size == found.second.plant_count
    larger_side = max(sides[0].size, sides[1].size)
  }

  if @is_estimated { return }

  (inside, outside) = (@before.fits.intersection(@first.fits), @before.fits.difference(@first.fits))
  unknown_count = flora.plants.size - @cells.size
  expect larger_side <= unknown_count + max(@plants_with(inside).size, @plants_with(outside).size)
}

fn denial(word: Str, denied: Wording, specimens: Set<Text>) -> Wording {
  Wording { text: "{word}{denied.text}", fits: specimens.difference(denied.fits) }
}

// Lists the alternatives as "a or b or c", or as "a, b or c".
fn any_of(parts: [Wording], has_commas: Bool) -> Wording {
  var all = parts[0]
  for at in 1..parts.size {
    all.text.add(if has_commas and at + 1 < parts.size { ", " } else { " or " })
    all.text.add(parts[at].text)
    all.fits.add_all(parts[at].fits)
  }

  all
}

// `fits` has the colours that a specimen may turn out to be.
table Colour   | words: Str          | fits: Str {
  green        | "green"             | "green,yellow-green,pale yellow-green,dark green"
  yellow_green | "yellow-green"      | "yellow-green,pale yellow-green"
  pale         | "pale yellow-green" | "pale yellow-green"
  dark         | "dark green"        | "dark green"
  yellow       | "yellow"            | "yellow"
  evergreen    | "evergreen"         | "evergreen"
  white        | "white"             | "white,creamy white"
  creamy       | "creamy white"      | "creamy white"
}

fn colour_specimens() -> Set<Text> { Set.of(Colour.all.map(each => Text(each.words)) + ["other"]) }

fn colours(listed: [Colour], has_commas: Bool) -> Wording {
  var distinct = List<Colour>()
  for colour in listed { distinct.push_unique(colour) }
  parts = distinct.map(colour => Wording {
    text: colour.words,
    fits: Set.of(colour.fits.split(',').map(name => Text(name))),
  })

  any_of(parts, has_commas)
}

type Few<T> = List<T> where 1 <= it.size <= 3
type Several<T> = List<T> where 1 <= it.size <= 6

// How a description lists its alternatives.
type Form = with_or | with_commas | denied

// A description picks from the colours that the file names, since no others are recognized.
fn colour_description(named: [Colour], picks: [u8], form: Form) -> Wording {
  stated = colours(picks.map(pick => named[pick % named.size]), form is :with_commas)
  if form is :denied { denial("not ", stated, colour_specimens()) } else { stated }
}

test "states and their kinds are read as the model has them" (
  records: Several<Few<Colour>>,
  said: [(Few<u8>, Form); 3],
  has_unknown: Bool,
) {
  named = records.flat_map(record => record)
  descriptions = said.map(((picks, form)) => colour_description(named, picks, form))
  Trial {
    heading: "Flower colour",
    cells: records.map(record => colours(record, has_commas: true)),
    before: descriptions[0],
    first: descriptions[1],
    second: descriptions[2],
  }.check(has_unknown)
}

const calendar: List<Text> = [
  "January", "February", "March", "April", "May", "June", "July", "August", "September",
  "October", "November", "December",
]

type Month = Int where 0 <= it <= 11
type Spelling = full | short | shortest

table Joint | words: Str {
  word      | " to "
  hyphen    | "-"
  dash      | " – "
}

// One month, or a range of them.
data Season { from: Month, to: Month?, spelling: Spelling, joint: Joint }

fn month_text(month: Month, spelling: Spelling) -> Text {
  match spelling {
    :full => calendar[month]
    :short if month == 8 => "Sept"
    else => calendar[month][..3]
  }
}

fn Season.wording(self) -> Wording {
  var month = @from
  var season = Wording { text: month_text(month, @spelling), fits: Set.of([calendar[month]]) }
  last = @to else return season
  while month != last {
    month = if month == 11 { 0 } else { month + 1 }
    season.fits.add(calendar[month])
  }

  season.text.add("{@joint.words}{month_text(last, @spelling)}")
  season
}

fn seasons(listed: [Season], form: Form) -> Wording {
  stated = any_of(listed.map(season => season.wording()), form is :with_commas)
  if form is :denied { denial("not ", stated, Set.of(calendar)) } else { stated }
}

test "months are read as the model has them" (
  records: Several<Few<Season>>,
  said: [(Few<Season>, Form); 3],
  has_unknown: Bool,
) {
  descriptions = said.map(((listed, form)) => seasons(listed, form))
  Trial {
    heading: "Flowering months",
    cells: records.map(record => seasons(record, :with_commas)),
    before: descriptions[0],
    first: descriptions[1],
    second: descriptions[2],
    is_estimated: said[1].0.size > 1,
  }.check(has_unknown)
}

table Denier | words: Str {
  by_not     | "not "
  by_non     | "non-"
  by_no      | "no "
  by_without | "without "
}

type Record<T, One> = one_of(Few<T>) | denies(Denier, One)

test "cells that deny a state are read as the model has them" (
  records: Several<Record<Colour, Colour>>,
  said: [(Few<u8>, Form); 3],
  has_unknown: Bool,
) {
  var named = List<Colour>(), cells = List<Wording>()
  for record in records {
    match record {
      :one_of(listed) => {
        named += listed
        cells.push(colours(listed, has_commas: true))
      }
      :denies(denier, colour) => {
        named.push(colour)
        cells.push(denial(denier.words, colours([colour], has_commas: false), colour_specimens()))
      }
    }
  }

  [before, first, second] = said.map(((picks, form)) => colour_description(named, picks, form))
    else panic("three were drawn")
  Trial { heading: "Flower colour", cells, before, first, second }.check(has_unknown)
}

test "a list with a non- in it keeps every plant that it fits" (
  listed: Few<(Bool, Colour)>,
  has_commas: Bool,
) {
  cells = Colour.all.map(colour => colours([colour], has_commas: false))

  // A state that's repeated after a comma narrows the list, which reading.tests shows.
  parts = (if has_commas { Set.of(listed).keys() } else { listed }).map(((is_denied, colour)) => {
    part = cells[Int(colour)]
    if is_denied { denial("non-", part, colour_specimens()) } else { part }
  })

  said = any_of(parts, has_commas)
  trial = Trial { heading: "Flower colour", cells, before: said, first: said, second: said }
  flora = trial.flora(has_unknown: false)
  statements = reading.read("Flowers {said.text}", flora.traits).statements()
  possible = profile.possible_plants(flora.plants, statements)
  expect trial.plants_with(said.fits).all(at => possible.has(at))
}

test "cells that deny a month are read as the model has them" (
  records: Several<Record<Season, Month>>,
  said: [(Season, Form); 3],
  has_unknown: Bool,
) {
  cells = records.map(record => match record {
    :one_of(listed) => seasons(listed, :with_commas)
    :denies(denier, month) => {
      denied = Season { from: month, to: none, spelling: :full, joint: :word }
      denial(denier.words, denied.wording(), Set.of(calendar))
    }
  })

  [before, first, second] =
    said.map(((season, form)) => seasons([season], form)) else panic("three were drawn")
  Trial { heading: "Flowering months", cells, before, first, second }.check(has_unknown)
}
