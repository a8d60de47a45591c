// Splits a cell into the states that it lists or denies, as in "white, rarely pink" or "not
// hollow".
import unicode
import ./amounts
import ./species { Kind, State }
import ./values { Values }
import ./vocabulary
import ./words { Word }

// One of the states that a cell lists. The name and the words leave out a denial's "not".
pub data CellState {
  name: Text,
  words: List<Word>,
  is_denied: Bool,
  // A word such as "rarely" comes somewhere before it in the cell.
  follows_exception: Bool,
  // It comes straight after an "and", with not even a hedge or a hyphen between them.
  follows_and: Bool,
} where words.size > 0

// The words of one state, and the separator that came before them, if any.
data Group { separator: Word? = none, words: List<Word> = [] }

// `written` are the words of the text.
pub fn split(text: Str, written: [Word]) -> List<CellState> {
  exception = written.first_where(word => vocabulary.marks_exception(word.text))
  group_words(written).filter_map(group => {
    // A plant that's "rarely pink" can be pink.
    var named = group.words.filter(word => not vocabulary.is_hedge(word.text))

    // "Not present" is shown as "absent", since "not present or curved" would seem to deny both.
    is_long_no = named.size > 1 and is_just_no(named.map(word => word.text))
    denial = if is_long_no { 0 } else { denial_size(named) }
    named.remove_range(0, denial)

    (start, end) = ((try named.first()).start, (try named.last()).end)
    CellState {
      name: if is_long_no { "absent" } else { unicode.lower(text[start..end]) },
      words: named,
      is_denied: denial > 0,
      follows_exception: exception is some(hedge) and hedge.start < start,
      follows_and: group.separator is some(separator)
        and text[separator.start..start].trim_end().equals_no_case_ascii("and"),
    }
  })
}

// Returns how many of these words, from the first, deny the rest, as "not a" does in "not a tree".
fn denial_size(named: [Word]) -> Size {
  if named.size < 2 or not vocabulary.is_cell_denial(named[0].text) { return 0 }

  // A cell may also say "without any hairs".
  has_article = named.size > 2 and (vocabulary.is_article(named[1].text) or named[1].text == "any")
  if has_article { 2 } else { 1 }
}

// "Oval to round", "white and pink" and "white rarely pink" are two states each, but "3-5 lobed" is
// one.
fn group_words(written: [Word]) -> List<Group> {
  var groups = List<Group>(), current = Group {}
  for at, word in written {
    // This is the dash in "non-3-lobed".
    if word.text == "to" and at > 0 and written[at - 1].text == "non" { continue }

    if vocabulary.separates(word.text, :states)
        and not joins_numbers(current.words, written[at..]) {
      groups.push(replace(edit current, Group { separator: word }))
      continue
    }

    if vocabulary.is_hedge(word.text) {
      while current.words.last()?.text is some("but" | "and" | "very" | "only" | "more") {
        _ = current.words.pop()
      }

      if may_end_state(current.words) { groups.push(replace(edit current, Group {})) }
    }

    current.words.push(word)
  }

  groups + [current]
}

// Is the separator that `rest` begins with inside one state, as the "or" is in "whorls of 3 or
// more"? A comma or a semicolon never is.
fn joins_numbers(before: [Word], rest: [Word]) -> Bool {
  [.., last] = before else return false
  [separator, next, ..] = rest else return false
  words.is_number(last.text)
    and not words.is_mark(separator.text)
    and (before.size == 1 or words.is_number(next.text) or amounts.is_comparison(next.text))
}

// A hedge begins no new state in "not usually hollow" or "white with often pink spots".
fn may_end_state(written: [Word]) -> Bool {
  last = written.last() else return false
  not vocabulary.is_cell_denial(last.text) and last.text is not "with" | "or" | "to"
}

pub fn CellState.texts(self) -> List<Text> { as_state(@words.map(word => word.text)) }

// These are the words of the state for no, however a cell says it.
pub const no_words: List<Text> = ["absent"]

fn is_just_no(written: [Text]) -> Bool { vocabulary.no_size(written) == written.size }

pub fn as_state(written: [Text]) -> List<Text> {
  if is_just_no(written) { no_words } else { written }
}

pub fn CellState.find_in(self, states: [State]) -> Size? {
  texts = @texts()
  states.find_where(state => state.words == texts)
}

// Returns the states that the cell names, whether or not it denies them.
pub fn values_of(states: [State], listed: [CellState]) -> Values? {
  var found = Values {}
  for one in listed {
    if one.words.any(word => words.is_mark(word.text)) { return none }

    value = one.find_in(states) else panic("a trait has every state that its column names")
    found = found.union(Values.only(value))
  }

  found
}

// A stem that's just "rarely hollow", or "rarely hollow and ribbed", is something else the rest of
// the time.
pub fn gives_only_exception(listed: [CellState]) -> Bool {
  first = listed.first() else return false
  first.follows_exception and listed[1..].all(one => one.follows_and)
}

// Is there a denial in the cell, other than one that denies one state and says no more?
pub fn mixes_denial(listed: [CellState], kind: Kind) -> Bool {
  if listed.any(one => one.has_inner_denial()) { return true }
  if not listed.any(one => one.is_denied) { return false }
  [denied] = listed else return true
  :states(states) = kind else return denied.words.size > 1

  // "White with spots" is one state if some plant has it.
  denied.texts().any(word => word is "and" | "but" | "nor" | "with")
    and states.any(state => state.is_only_denied and state.words == denied.texts())
}

// "Solid but not hollow" has one, and "forget-me-not blue" doesn't.
fn CellState.has_inner_denial(self) -> Bool {
  texts = @texts()
  for at in 0..texts.size - 1 {
    is_in_name = at > 0 and texts[at - 1] == "me" and @words[at].follows_dash
    if vocabulary.is_cell_denial(texts[at]) and not is_in_name { return true }
  }

  false
}
