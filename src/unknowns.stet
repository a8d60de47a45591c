// Finds the cells of a species file that say nothing about their plant.
import ./vocabulary
import ./words

// A plant that's "pink or unknown" may be any colour.
pub fn is_unknown(cell: Str) -> Bool {
  written = words.split(cell)
  var start: Size = 0
  for at, word in written {
    is_in_na = written.get(at - 1)?.text is some("n") and written.get(at + 1)?.text is some("a")
    is_joint =
      word.text is "," | ";" | "or" | "to" | "and" | "but" or vocabulary.is_hedge(word.text)
    if is_joint and not is_in_na {
      if means_unknown(cell[start..word.start]) { return true }
      start = word.end
    }
  }

  cell.is_empty() or means_unknown(cell[start..])
}

fn means_unknown(text: Str) -> Bool {
  word = text.trim().trim_suffix(".").lower_ascii()
  word is "?" | "-" | "–" | "n/a" | "na" | "n.a" | "unknown" | "not known" | "not recorded"
    or word is "variable" | "varies" | "various" | "varied" | "any" | "tbc" | "tbd" | "unsure"
}
