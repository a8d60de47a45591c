// Splits text into words, numbers and marks, so that "Leaves heart-shaped" in a key meets "leaf"
// and "heart shaped" in the species file.
import printf
import unicode

// `text` is in lower case and singular. `start` and `end` are byte offsets in what was written.
pub data Word {
  text: Text,
  start: Size,
  end: Size,
  follows_dash: Bool = false,
  // It's a "to" that was written as a dash and a space.
  is_spaced_dash: Bool = false,
}

pub fn split(text: Str) -> List<Word> {
  var found = List<Word>(), start: Size = 0, follows_dash = false
  while start < text.size {
    rest = text[start..]
    (letters, _) = unicode.split_prefix_where(rest, is_letter)
    size = max(number_size(rest), letters.size)
    written = if size > 0 { rest[..size] } else { unicode.first_graphemes(rest, 1) }
    end = start + written.size
    after = text[end..]
    spelled = if size > 0 { spell(written, after) } else { mark(written, after) }
    if not spelled.is_empty() {
      is_spaced_dash = is_dash(written) and not is_number(after)
      found.push(Word { text: spelled, start, end, follows_dash, is_spaced_dash })
    }

    follows_dash = spelled.is_empty() and (follows_dash or is_dash(written))
    start = end

    // The slash in "and/or" is an "or" too, and the three are one word.
    if found is [.., first, slash, last]
        and first.text == "and"
        and last.text == "or"
        and text[slash.start..slash.end] == "/" {
      joined = Word { ..first, text: "or", end: last.end }
      found.truncate(found.size - 3)
      found.push(joined)
    }
  }

  found
}

pub fn texts(text: Str) -> List<Text> { split(text).map(word => word.text) }

pub fn is_number(word: Str) -> Bool { number_size(word) > 0 }

pub fn is_mark(word: Str) -> Bool { not is_number(word) and not word.chars.all(is_letter) }

// Puts the text on one line, and makes it safe to show on a terminal.
pub fn tidy(text: Str) -> Text { printf.replace_control_chars(unicode.words(text).join(" ")) }

fn is_letter(char: Char) -> Bool {
  if Int(char) < 128 { return char is 'a'..='z' | 'A'..='Z' }
  not char.is_space() and not unicode.is_punctuation_or_symbol(char)
}

// "1,5" and "1/2" stay whole. They're then refused as numbers, and not mistaken for two of them.
fn number_size(text: Str) -> Size {
  var size: Size = 0
  for at, byte in text.bytes {
    if byte.is_digit() {
      size = at + 1
    } else if at > size or not (byte == '.' or (at > 0 and byte is ',' | '/')) {
      break
    }
  }

  size
}

pub fn is_dash(written: Str) -> Bool { written is "-" | "–" | "—" }

// Returns what a mark stands for, or nothing if it only separates words.
fn mark(written: Str, after: Str) -> Text {
  next = unicode.trim(after)
  match written {
    _ if is_dash(written) => if is_number(next) { "to" } else { "" }
    // The stop in "5 in. long" doesn't end a sentence.
    "." => if next.chars.first() is some(char) and not unicode.is_upper(char) { "" } else { ";" }
    "/" | "|" => "or"
    "[" => "("
    "]" => ")"
    ":" | "_" | "'" | "’" => ""
    else => unicode.trim(written)
  }
}

// Returns what a word stands for, or nothing if it only joins others.
fn spell(written: Str, after: Str) -> Text {
  word = root(unicode.name_key(written))
  match word {
    "no" if abbreviates_number(after) => "number"
    // "Leaflets 5 in number" aren't 5 inches long.
    "in" if unicode.trim(after).starts_with("number") => ""
    else => word
  }
}

// Is a "no" that comes before this text the one in "No. of petals" or "Petal no. 5"?
fn abbreviates_number(after: Str) -> Bool {
  rest = after.strip_prefix(".") else return after.first_bytes(4).equals_no_case_ascii(" of ")
  next = unicode.trim(rest).chars.first() else return false
  not unicode.is_upper(next) and next is not '(' | ')' | '[' | ']' | ',' | ';'
}

// Returns the singular, in British spelling. It can't tell a plural from a word such as "always".
pub fn root(word: Str) -> Text {
  match word {
    "leaves" => "leaf"
    "color" | "colors" => "colour"
    "gray" => "grey"
    _ if word.size <= 3 or word.ends_with("ss") or word.ends_with("us") => word
    _ if word.ends_with("ies") => word.trim_suffix("ies") + "y"
    _ if word.ends_with("ches") or word.ends_with("shes") => word.trim_suffix("es")
    else => word.trim_suffix("s")
  }
}

expect texts("Leaves heart-shaped") == texts("leaf  Heart shaped")
expect texts("Berries, branches/STEMS") == ["berry", ",", "branch", "or", "stem"]
expect texts("5–10.5cm") == ["5", "to", "10.5", "cm"]
expect texts("1,5 or 1/2, 3. Then .5") == ["1,5", "or", "1/2", ",", "3", ";", "then", ".5"]
expect texts("5 in. long.") == ["5", "in", "long", ";"]
expect texts("No. of bracts 5 in number") == ["number", "of", "bract", "5", "number"]
expect texts("Thorns: no. Hairs: no.") == ["thorn", "no", ";", "hair", "no", ";"]
expect texts("3-lobed [Épineux]") == ["3", "lobed", "(", "épineux", ")"]
expect split("a-b c – d").map(word => word.follows_dash) == [false, true, false, true]
expect tidy(" a\r\n b\x1b") == "a b\u{fffd}"
expect split(" ab c")[0] == Word { text: "ab", start: 1, end: 3 }

test "words are in order, and inside the text" (text: Text) {
  var end = 0
  for word in split(text) {
    expect end <= word.start < word.end <= text.size
    end = word.end
  }
}
