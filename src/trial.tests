// Compares the editor with a slow model, on drawn species files and keys. The model knows which
// specimens each cell and description fits, and uses none of the program's reading of words.
import ./contrast { Fork }
import ./draft { Draft }
import ./key { Term }
import ./profile
import ./reading
import ./review
import ./samples { key_of }
import ./species { Species }
import ./species_file
import ./suggest

// Some words, and the specimens that they fit.
pub data Wording { text: Text, fits: Set<Text> }

// A file with one trait, and what's said of it on the way to a pair and in the pair's choices.
pub data Trial {
  heading: Text,
  // This follows the heading in the file, but not in a description.
  unit: Text = "",
  // Otherwise each description begins with the heading.
  is_trait_named: Bool = false,
  cells: List<Wording>,
  before: Wording,
  first: Wording,
  second: Wording,
  // The suggestion doesn't try every split of this kind, so the first choice may beat it.
  is_estimated: Bool = false,
}

pub fn Trial.flora(self, has_unknown: Bool) -> Species {
  var file = "Name,{@heading}{@unit}\n"
  for at, cell in @cells { file.add("p{at},\"{cell.text}\"\n") }
  if has_unknown { file.add("unknown,?\n") }
  species_file.parse(file)
}

// Returns the plants with a record that allows one of these specimens.
pub fn Trial.plants_with(self, specimens: Set<Text>) -> List<Size> {
  everyone: List<Size> = List.filled_by(@cells.size, at => at)
  everyone.filter(at => @cells[at].fits.has_any(specimens))
}

pub fn Trial.check(self, has_unknown: Bool) {
  flora = @flora(has_unknown)
  (first, second) =
    (@before.fits.intersection(@first.fits), @before.fits.intersection(@second.fits))
  lead_in = if @is_trait_named { "" } else { @heading }
  written = Draft.new(
    key_of([
      "{lead_in} {@before.text} > 2",
      "",
      "{lead_in} {@first.text} > p0",
      "{lead_in} {@second.text} > p0",
    ]),
    Frozen.of(flora),
  )

  for (choice, fitting) in [(2, first), (3, second)] {
    finding = written.review.findings[choice]
    expect finding.possible == @plants_with(fitting) + if has_unknown { [@cells.size] } else { [] }
    expect finding.flags.has(:contradicts_record(0)) == not @cells[0].fits.has_any(fitting)
  }

  fork = review.fork_at(written.key, 1, written.review.readings)
  stranded = fork.left_out(flora) + fork.gaps(flora).flat_map(gap => gap.plants)
  expect fork.overlaps() == first.has_any(second)
  expect stranded.sorted() == @plants_with(@before.fits.difference(first).difference(second))
  @check_suggestion(flora, fork.before)
  @check_terms(flora, lead_in)
  @check_otherwise(flora, lead_in)
}

// "Not as above" fits the specimens that the first choice doesn't.
fn Trial.check_otherwise(self, flora: Species, lead_in: Str) {
  key = key_of(["{lead_in} {@before.text} > 2", "", "{lead_in} {@first.text} > p0", "Not as above"])
  reviewed = Draft.new(key, Frozen.of(flora)).review
  expect reviewed.pair_flags[1] == []
  expect reviewed.findings[3].possible
    == @plants_with(@before.fits.difference(@first.fits))
      + if flora.plants.size > @cells.size { [@cells.size] } else { [] }
}

// A term fits the specimens that its meaning does, however it's denied or joined to another.
fn Trial.check_terms(self, flora: Species, lead_in: Str) {
  terms: List<Term> = [
    Term { words: "Like this", meaning: "{lead_in} {@first.text}" },
    Term { words: "Like that", meaning: "{lead_in} {@second.text}" },
  ]

  (this, either) = (@first.fits, @first.fits.union(@second.fits))
  for (text, fitting, is_list) in [
    ("like  THIS (look)", @before.fits.intersection(this), false),
    ("Not like this", @before.fits.difference(this), false),
    ("Like never that", @before.fits.difference(@second.fits), false),
    ("Like this or that", @before.fits.intersection(either), true),
  ] {
    key = key_of(["{lead_in} {@before.text} > 2", "", text, ""], terms)
    possible = Draft.new(key, Frozen.of(flora)).review.findings[2].possible
    expected = @plants_with(fitting)
      + if flora.plants.size > @cells.size { [@cells.size] } else { [] }

    // Two single lengths bring in what's between them, which the model leaves to a plain test.
    if is_list and not @unit.is_empty() {
      expect expected.all(plant => possible.has(plant))
    } else {
      expect possible == expected
    }
  }
}

// The suggestion has no overlap or gap, and is as even as the first choice and its opposite.
fn Trial.check_suggestion(self, flora: Species, before: List<profile.Statement>) {
  var larger_side = profile.possible_plants(flora.plants, before).size
  if suggest.best(flora, before) is some(found) {
    fork = Fork {
      before,
      first: reading.read(found.first.text, flora.traits).statements(),
      second: reading.read(found.second.text, flora.traits).statements(),
    }

    expect not fork.overlaps() and fork.left_out(flora) == [] and fork.gaps(flora) == []
    sides =
      [fork.first, fork.second].map(side => profile.possible_plants(flora.plants, before + side))
    expect sides[0].size == found.first.plant_count and sides[1].size == found.second.plant_count
    larger_side = max(sides[0].size, sides[1].size)
  }

  if @is_estimated { return }

  (inside, outside) = (@before.fits.intersection(@first.fits), @before.fits.difference(@first.fits))
  unknown_count = flora.plants.size - @cells.size
  expect larger_side <= unknown_count + max(@plants_with(inside).size, @plants_with(outside).size)
}

pub fn denial(word: Str, denied: Wording, specimens: Set<Text>) -> Wording {
  Wording { text: "{word}{denied.text}", fits: specimens.difference(denied.fits) }
}

// Lists the alternatives as "a or b or c", or as "a, b or c".
pub fn any_of(parts: [Wording], has_commas: Bool) -> Wording {
  var all = parts[0]
  for at in 1..parts.size {
    all.text.add(if has_commas and at + 1 < parts.size { ", " } else { " or " })
    all.text.add(parts[at].text)
    all.fits.add_all(parts[at].fits)
  }

  all
}

pub type Few<T> = List<T> where 1 <= it.size <= 3
pub type Several<T> = List<T> where 1 <= it.size <= 6

// How a description lists its alternatives.
pub type Form = with_or | with_commas | denied
