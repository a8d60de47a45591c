// Reads a species file: a CSV table with a row for each plant, and a column for each trait.
import csv
import unicode
import ./amounts { Unit }
import ./months
import ./species { Kind, Plant, Recorded, Species, State, Trait, absent, is_record_of, present }
import ./stating
import ./values { Values }
import ./vocabulary
import ./words { Word }

pub data Mistake { line: Int, message: Text }

data Row { line: Int, cells: List<Text> }

// A cell that says something about its plant, which is a position among the plants.
data Cell { plant: Size, line: Int, text: Text }

// One of the states that a cell lists. The name and the words leave out a denial's "not".
data Term { name: Text, words: List<Word>, is_denied: Bool } where words.size > 0

pub fn parse(text: Str) -> Species {
  rows = read_rows(text)
  if rows.size < 2 {
    fail Mistake { line: 1, message: "expected a row of headings, and then a row for each plant" }
  }

  (headings, body) = (rows[0], rows[1..])
  var traits = List<Trait>(), plants = name_plants(body, headings.cells.size)
  var trait_headings = List<Text>()
  for column in 1..headings.cells.size {
    invariant every plant in plants { is_record_of(plant, traits) }

    heading = headings.cells[column]
    cells = known_cells(body, column)
    if is_remarks(heading) or (heading.is_empty() and cells.is_empty()) { continue }

    column_trait = read_heading(heading, cells)
    if column_trait.words.is_empty() or column_trait.words.any(word => words.is_mark(word)) {
      fail Mistake {
        line: headings.line,
        message: "column {column + 1} needs a heading in plain words",
      }
    }

    if traits.any(other => other.words == column_trait.words) {
      fail Mistake { line: headings.line, message: "there are two columns for {column_trait.name}" }
    }

    traits.push(column_trait)
    trait_headings.push(heading)
    for cell in cells {
      plants[cell.plant].record[traits.size - 1] = read_cell(column_trait, cell)
    }
  }

  // This waits for every column, since one may take the words that would state another. A column of
  // states has none while all its cells are unknown, and then there's nothing to contradict.
  for trait_id, heading in trait_headings {
    if traits[trait_id].kind != :states([]) and not stating.can_be_stated(trait_id, traits) {
      fail Mistake {
        line: headings.line,
        message: "no description could state “{heading}”, so it needs a plainer heading, such as “Thorns” or “Height (m)”",
      }
    }
  }

  Species.new(traits, plants)
}

fn read_rows(text: Str) -> List<Row> {
  var reader = csv.reader(text, csv.guess_separator(text)), rows = List<Row>()
  loop {
    has_row = reader.next() catch e { fail Mistake { line: e.line, message: "{e.kind.message()}" } }
    if not has_row { return rows }

    cells = reader.row.map(cell => words.tidy(cell))
    if cells.any(cell => not cell.is_empty()) { rows.push(Row { line: reader.line, cells }) }
  }
}

fn name_plants(rows: [Row], column_count: Size) -> List<Plant> {
  claim if succeeds {
    every plant in result { plant.record.size == 0 }
  }

  var plants = List<Plant>(), seen = Set<Text>()
  for row in rows {
    (line, name) = (row.line, row.cells[0])
    if row.cells.size != column_count {
      fail Mistake { line, message: "expected {column_count} cells, but found {row.cells.size}" }
    }

    if name.is_empty() { fail Mistake { line, message: "this plant has no name" } }
    if seen.has(species.name_key(name)) { fail Mistake { line, message: "{name} is listed twice" } }

    seen.add(species.name_key(name))
    plants.push(Plant { name, record: Map() })
  }

  plants
}

fn known_cells(rows: [Row], column: Size) -> List<Cell> {
  var cells = List<Cell>()
  for plant, row in rows {
    text = row.cells[column]
    if not is_unknown(text) { cells.push(Cell { plant, line: row.line, text }) }
  }

  cells
}

// A plant that's "pink or unknown" may be any colour.
fn is_unknown(cell: Str) -> Bool {
  written = words.split(cell)
  var start: Size = 0
  for at, word in written {
    is_in_na = written.get(at - 1)?.text is some("n") and written.get(at + 1)?.text is some("a")
    is_joint =
      word.text is "," | ";" | "or" | "to" | "and" | "but" or vocabulary.is_hedge(word.text)
    if is_joint and not is_in_na {
      if means_unknown(cell[start..word.start]) { return true }
      start = word.end
    }
  }

  cell.is_empty() or means_unknown(cell[start..])
}

fn means_unknown(text: Str) -> Bool {
  word = text.trim().trim_suffix(".").lower_ascii()
  word is "?" | "-" | "–" | "n/a" | "na" | "n.a" | "unknown" | "not known" | "not recorded"
    or word is "variable" | "varies" | "various" | "varied" | "any" | "tbc" | "tbd" | "unsure"
}

// Columns such as "Scientific name" and "Notes" aren't traits.
fn is_remarks(heading: Str) -> Bool {
  heading.starts_with("#") or words.texts(heading).last() is some("name" | "note")
}

fn read_heading(heading: Str, cells: [Cell]) -> Trait {
  (name, unit) = split_unit(heading.replace("_", " "))
  kind: Kind = if cells.any(cell => read_months(cell.text) is not none) {
    :months
  } else if cells.any(cell => says_yes(cell.text)) {
    :presence
  } else if unit is some(given) {
    :measured(given)
  } else if cells.any(cell => is_amount(cell.text)) {
    :measured(:count)
  } else if not cells.is_empty() and cells.all(cell => read_presence(cell.text) is not none) {
    :presence
  } else {
    :states(column_states(cells))
  }

  own_name = if kind is :presence { without_present(name) } else { name }
  Trait { name: unicode.lower(own_name), words: name_words(own_name), kind }
}

// A yes under "Thorns present" says what it does under "Thorns". A no under "Thorns always
// present" doesn't say that they're always absent.
fn without_present(name: Str) -> Text {
  written = words.split(name)
  [.., before, last] = written else return name
  is_qualified = before.text == "or"
    or written.any(
      word => vocabulary.is_cell_denial(word.text) or vocabulary.says_how_often(word.text)
    )
  if last.text == "present" and not is_qualified { name[..before.end] } else { name }
}

// Takes apart "Leaf length (cm)", "leaf length (in cm.)", "leaf length cm" or "leaf length in cm".
fn split_unit(heading: Str) -> (Text, Unit?) {
  (name, rest) = if heading.ends_with(")") { heading.cut_last('(') } else { heading.cut_last(' ') }
  written = (rest else return (heading, none)).trim_suffix(")").trim()
  unit = words.texts(written).join(" ")
  if amounts.length_named(unit.trim_suffix(" ;").trim_prefix("in ")) is some(length) {
    return (name.trim().trim_suffix(" in"), :length(length))
  }

  if not heading.ends_with(")") { return (heading, none) }

  (name.trim(), if unit is "count" | "number" { :count } else { :other(written) })
}

// "Length of leaf" is named like "leaf length", and "number of petals" like "petals".
fn name_words(name: Str) -> List<Text> {
  var named = words.texts(name)
  if named.find("of") is some(at) { named = named[at + 1..] + named[..at] }
  named.filter(word => word is not "number" | "count" | "the" | "plant")
}

fn is_amount(text: Str) -> Bool {
  read_amounts(text, :count) is not none or read_amounts(text, :length(:metre)) is not none
}

fn read_amounts(text: Str, unit: Unit) -> Values? {
  // The mark would otherwise be dropped, and 6' be taken for 6 of the heading's unit.
  written = alternatives(text.replace("'", " ft ").replace("’", " ft "))
  (try amounts.read(written, unit, needs_unit: false)).values()
}

// In a cell, a comma or a semicolon means "or".
fn alternatives(text: Str) -> List<Text> {
  words.texts(text.trim_suffix(".")).map(word => if word is "," | ";" { "or" } else { word })
}

fn says_yes(text: Str) -> Bool {
  split_terms(text).any(
    term => not term.is_denied and term.words.size == 1 and vocabulary.is_yes(term.words[0].text)
  )
}

fn read_presence(text: Str) -> Values? {
  claim if result is some(read) {
    every value: Int {
      if read.has(value) { value <= present }
    }
  }

  written = text.lower_ascii().replace("not present", "absent").replace("never present", "absent")
  var found = Values {}, is_hedged = false
  for word in alternatives(written) {
    match word {
      _ if vocabulary.is_yes(word) => found = found.union(Values.only(present))
      _ if vocabulary.is_no(word) => found = found.union(Values.only(absent))
      _ if vocabulary.is_hedge(word) => is_hedged = true
      else => if word is not "or" | "and" { return none }
    }
  }

  // Thorns that are "rarely present" are absent the rest of the time.
  if is_hedged and not found.is_empty() { Values.between(absent, present) } else { found }
}

// Returns the months that the cell names, whether or not it denies them.
fn read_months(text: Str) -> Values? {
  written = months.texts(words.split(text)).filter(word => not vocabulary.is_cell_denial(word))
  months.read(
    written.filter(word => word is not "," | ";" | "or" | "and" and not vocabulary.is_hedge(word)),
    needs_or: false,
  )
}

fn read_cell(column_trait: Trait, cell: Cell) -> Recorded {
  claim if succeeds { column_trait.can_have_all(result) }

  // A flora's "-5 m" is up to 5 m, but "-20 C" is below zero, and no value is.
  if column_trait.kind is not :measured(:count | :length(_)) and has_minus(cell.text) {
    fail Mistake {
      line: cell.line,
      message: "{column_trait.name} is “{cell.text}”, but a number can't be negative",
    }
  }

  terms = if column_trait.kind is :states(_) | :months { split_terms(cell.text) } else { [] }
  (found, expected): (Values?, Str) = match column_trait.kind {
    :presence => (read_presence(cell.text), "yes or no, like others in its column")
    :months => (read_months(cell.text), "months such as June-October, like others in its column")
    :measured(:count) => {
      (
        read_amounts(cell.text, :count),
        "a count such as 4-5, or a heading with a unit such as (cm)",
      )
    }
    :measured(unit) => (read_amounts(cell.text, unit), "a number or a range such as 1.5-3")
    :states(states) => (read_states(states, terms), "plain words such as white/pink")
  }

  if found is not none and mixes_denial(terms, column_trait.kind) {
    fail Mistake {
      line: cell.line,
      message: "{column_trait.name} is “{cell.text}”, but a denial has to be of one state, with nothing else in its cell",
    }
  }

  named = column_trait.with_kinds(found else Values {})
  is_denied = found is not none and terms.any(term => term.is_denied)

  recorded = if found is not none and gives_only_exception(cell.text, terms) {
    column_trait.other_than(Values {})
  } else if is_denied {
    column_trait.other_than(named)
  } else {
    named
  }

  Recorded.of(recorded) else fail Mistake {
    line: cell.line,
    message: "{column_trait.name} is “{cell.text}”, but expected {expected}",
  }
}

// Does the cell, or one of its alternatives, begin with a dash and a number?
fn has_minus(text: Str) -> Bool {
  words.split(text).split_where(word => word.text is "," | ";" | "or").any(alternative => {
    alternative.first() is some(first) and words.is_dash(text[first.start..first.end])
  })
}

// A stem that's just "rarely hollow", or "rarely hollow and ribbed", is something else the rest of
// the time.
fn gives_only_exception(text: Str, terms: [Term]) -> Bool {
  first = terms.first() else return false
  words.texts(text[..first.words[0].start]).any(word => vocabulary.marks_exception(word))
    and terms[1..].all(
      term => text[..term.words[0].start].trim_end().lower_ascii().ends_with("and")
    )
}

// Returns the states that the cells name, in the order that they're first met, except that a
// state's kinds come right after it. That makes them one span of values, however many there are.
fn column_states(cells: [Cell]) -> List<State> {
  var states = List<State>()
  for cell in cells {
    for term in split_terms(cell.text) {
      if term.find_in(states) is some(value) {
        if term.is_denied {
          states[value].is_ever_denied = true
        } else {
          states[value].is_only_denied = false
        }
      } else {
        states.push(State {
          name: term.name,
          words: term.texts(),
          is_only_denied: term.is_denied,
          is_ever_denied: term.is_denied,
          means_no: term.texts() == no_words,
        })
      }
    }
  }

  ordered = states.sorted_by(state => lineage(state, states))
  ordered.map(general => {
    var kinds = Values {}
    for value, state in ordered {
      if is_kind_of(state.words, general.words) { kinds = kinds.union(Values.only(value)) }
    }

    State { ..general, kinds }
  })
}

// Returns the positions of the state and of those that it's a kind of, the most general first.
fn lineage(state: State, states: [State]) -> List<Size> {
  var found = List<Size>()
  for at, other in states {
    if other.words == state.words or is_kind_of(state.words, other.words) { found.push(at) }
  }

  found.sorted_by(at => states[at].words.size)
}

// "Yellow-green" is a kind of "green", and not of "yellow". "Lacking sap" plainly has no sap.
fn is_kind_of(state: [Text], general: [Text]) -> Bool {
  state.size > general.size
    and as_state(state.last_items(general.size)) == general
    and not state[..state.size - general.size].any(word => vocabulary.is_denial_in_name(word))
}

// Returns the states that the cell names, whether or not it denies them.
fn read_states(states: [State], terms: [Term]) -> Values? {
  var found = Values {}
  for term in terms {
    if term.words.any(word => words.is_mark(word.text)) { return none }

    value = term.find_in(states) else panic("a trait has every state that its column names")
    found = found.union(Values.only(value))
  }

  found
}

fn split_terms(text: Str) -> List<Term> {
  split_states(words.split(text)).filter_map(alternative => {
    // A plant that's "rarely pink" can be pink.
    var named = alternative.filter(word => not vocabulary.is_hedge(word.text))

    // "Not present" is shown as "absent", since "not present or curved" would seem to deny both.
    if named.size > 1 and is_just_no(named.map(word => word.text)) {
      return Term { name: "absent", words: named, is_denied: false }
    }

    is_denied = named.size > 1 and vocabulary.is_cell_denial(named[0].text)
    if is_denied {
      has_article =
        named.size > 2 and (vocabulary.is_article(named[1].text) or named[1].text == "any")
      named.remove_range(0, if has_article { 2 } else { 1 })
    }

    name = text[(try named.first()).start..(try named.last()).end]
    Term { name: unicode.lower(name), words: named, is_denied }
  })
}

fn Term.texts(self) -> List<Text> { as_state(@words.map(word => word.text)) }

// These are the words of the state for no, however a cell says it.
const no_words: List<Text> = ["absent"]

fn is_just_no(written: [Text]) -> Bool { vocabulary.no_size(written) == written.size }

fn as_state(written: [Text]) -> List<Text> {
  if is_just_no(written) { no_words } else { written }
}

fn Term.find_in(self, states: [State]) -> Size? {
  texts = @texts()
  states.find_where(state => state.words == texts)
}

// "Solid but not hollow" has one, and "forget-me-not blue" doesn't.
fn Term.has_inner_denial(self) -> Bool {
  texts = @texts()
  for at in 0..texts.size - 1 {
    is_in_name = at > 0 and texts[at - 1] == "me" and @words[at].follows_dash
    if vocabulary.is_cell_denial(texts[at]) and not is_in_name { return true }
  }

  false
}

// Is there a denial in the cell, other than one that denies one state and says no more?
fn mixes_denial(terms: [Term], kind: Kind) -> Bool {
  if terms.any(term => term.has_inner_denial()) { return true }
  if not terms.any(term => term.is_denied) { return false }
  [denied] = terms else return true
  :states(states) = kind else return denied.words.size > 1

  // "White with spots" is one state if some plant has it.
  denied.texts().any(word => word is "and" | "but" | "nor" | "with")
    and states.any(state => state.is_only_denied and state.words == denied.texts())
}

// "Oval to round", "white and pink" and "white rarely pink" are two states each, but "3-5 lobed" is
// one.
fn split_states(written: [Word]) -> List<List<Word>> {
  var groups = List<List<Word>>(), current = List<Word>()
  for at, word in written {
    // This is the dash in "non-3-lobed".
    if word.text == "to" and at > 0 and written[at - 1].text == "non" { continue }

    if word.text is "," | ";"
        or (word.text is "or" | "and" | "to" and not joins_numbers(current, written[at + 1..])) {
      groups.push(replace(edit current, []))
      continue
    }

    if vocabulary.is_hedge(word.text) {
      while current.last()?.text is some("but" | "and" | "very" | "only" | "more") {
        _ = current.pop()
      }

      if may_end_state(current) { groups.push(replace(edit current, [])) }
    }

    current.push(word)
  }

  groups + [current]
}

// Is an "or", an "and" or a "to" between these inside one state, as in "whorls of 3 or more"?
fn joins_numbers(before: [Word], after: [Word]) -> Bool {
  [.., last] = before else return false
  [next, ..] = after else return false
  words.is_number(last.text)
    and (before.size == 1 or words.is_number(next.text) or amounts.is_comparison(next.text))
}

// A hedge begins no new state in "not usually hollow" or "white with often pink spots".
fn may_end_state(written: [Word]) -> Bool {
  last = written.last() else return false
  not vocabulary.is_cell_denial(last.text) and last.text is not "with" | "or" | "to"
}
