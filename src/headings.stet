// Makes a column's trait, with the name and the unit of its heading, and the kind of its cells.
import unicode
import ./amounts { Unit }
import ./cells { Cell }
import ./kinds
import ./species { Kind, Trait }
import ./vocabulary
import ./words

// Columns such as "Scientific name" and "Notes" aren't traits.
pub fn is_remarks(heading: Str) -> Bool {
  heading.starts_with("#") or words.texts(heading).last() is some("name" | "note")
}

pub fn read(heading: Str, column: [Cell]) -> Trait {
  (name, unit) = split_unit(heading.replace("_", " "))
  kind: Kind = if column.any(cell => cell.read_months() is not none) {
    :months
  } else if column.any(cell => cell.says_yes()) {
    :presence
  } else if unit is some(given) {
    :measured(given)
  } else if column.any(cell => cell.is_amount()) {
    :measured(:count)
  } else if not column.is_empty() and column.all(cell => cell.read_presence() is not none) {
    :presence
  } else {
    :states(kinds.column_states(column))
  }

  own_name = if kind is :presence { without_present(name) } else { name }
  Trait { name: unicode.lower(own_name), words: name_words(own_name), kind }
}

// A yes under "Thorns present" says what it does under "Thorns". A no under "Thorns always
// present" doesn't say that they're always absent.
fn without_present(name: Str) -> Text {
  written = words.split(name)
  [.., before, last] = written else return name
  is_qualified = before.text == "or"
    or written.any(
      word => vocabulary.is_cell_denial(word.text) or vocabulary.says_how_often(word.text)
    )
  if last.text == "present" and not is_qualified { name[..before.end] } else { name }
}

// Takes apart "Leaf length (cm)", "leaf length (in cm.)", "leaf length cm" or "leaf length in cm".
fn split_unit(heading: Str) -> (Text, Unit?) {
  (name, rest) = if heading.ends_with(")") { heading.cut_last('(') } else { heading.cut_last(' ') }
  written = (rest else return (heading, none)).trim_suffix(")").trim()
  unit = words.texts(written).join(" ")
  if amounts.length_named(unit.trim_suffix(" ;").trim_prefix("in ")) is some(length) {
    return (name.trim().trim_suffix(" in"), :length(length))
  }

  if not heading.ends_with(")") { return (heading, none) }

  (name.trim(), if unit is "count" | "number" { :count } else { :other(written) })
}

// "Length of leaf" is named like "leaf length", and "number of petals" like "petals".
fn name_words(name: Str) -> List<Text> {
  var named = words.texts(name)
  if named.find("of") is some(at) { named = named[at + 1..] + named[..at] }
  named.filter(word => word is not "number" | "count" | "the" | "plant")
}
