// Finds the cells of a species file that say nothing about their plant.
import ./cells { Cell }
import ./vocabulary
import ./words { Word }

// A plant that's "pink or unknown" may be any colour.
pub fn is_unknown(cell: Cell) -> Bool {
  var start: Size = 0
  for at, word in cell.words {
    if vocabulary.separates(word.text, :unknowns) and not is_slash_in_na(cell.words, at) {
      if means_unknown(cell.text[start..word.start]) { return true }
      start = word.end
    }
  }

  cell.text.is_empty() or means_unknown(cell.text[start..])
}

fn is_slash_in_na(written: [Word], at: Size) -> Bool {
  written.get(at - 1)?.text is some("n") and written.get(at + 1)?.text is some("a")
}

fn means_unknown(text: Str) -> Bool {
  word = text.trim().trim_suffix(".").lower_ascii()
  word is "?" | "-" | "–" | "n/a" | "na" | "n.a" | "unknown" | "not known" | "not recorded"
    or word is "variable" | "varies" | "various" | "varied" | "any" | "tbc" | "tbd" | "unsure"
}
