// Reads a choice's whole description: finds the statements in it, and the prose that's left.
//
// Semicolons and full stops divide it into clauses, and commas divide those into phrases. What's in
// brackets is a remark, which never states anything.
import ./amounts
import ./months
import ./phrase { Meaning, Subject }
import ./profile { Statement }
import ./species { Kind, Trait, TraitId }
import ./values { Span, Values, largest }
import ./words { Word }

// `start` and `end` are byte offsets in the description.
pub data Stated { statement: Statement, start: Size, end: Size }

pub data Prose { reason: Reason, start: Size, end: Size }

// Why some words rule nothing out.
pub type Reason =
  | remark
  | unrecognized
  | ambiguous(List<TraitId>)
  // They were recognized, but other words may take them back, as in "white, rarely pink".
  | qualified

pub data Reading { stated: List<Stated> = [], prose: List<Prose> = [] }

pub spec fn Reading.said(self) -> [Statement] { @stated.map(stated => stated.statement) }

pub fn Reading.statements(self) -> List<Statement> {
  claim result == @said()

  @stated.map(stated => stated.statement)
}

// Words that are read together. Clauses are numbered from 0.
data Piece {
  words: List<Word>,
  clause: Int,
  is_remark: Bool = false,
  // It hangs on the statement before it, as "with thorns" does in "shrub with thorns".
  is_attached: Bool = false,
} where words.size > 0

// `texts` are the words of its last phrase, without an "and" before them.
data Found { stated: Stated, clause: Int, texts: List<Text>, listed: Values, is_negated: Bool }

type Reader {
  found: List<Found> = [],
  unread: List<(Piece, Reason)> = [],
  subject: Subject = :unstated,
}

pub fn read(text: Str, traits: [Trait]) -> Reading {
  var reader = Reader {}, clause = 0
  for piece in split_pieces(words.split(text)) {
    if replace(edit clause, piece.clause) != piece.clause { reader.subject = :unstated }
    if piece.is_remark { reader.unread.push((piece, :remark)) } else { reader.add(piece, traits) }
  }

  var reading = Reading {}
  for found in reader.found {
    if reader.unread.any(
      ((piece, _)) => may_qualify(piece, found, reader.goes_on(piece, found, traits), traits)
    ) or reader.found.any(other => may_share_words(other, found, traits)) {
      reading.prose.push(Prose {
        reason: :qualified,
        start: found.stated.start,
        end: found.stated.end,
      })
    } else {
      reading.stated.push(found.stated)
    }
  }

  for (piece, reason) in reader.unread {
    reading.prose.push(Prose { reason, start: piece.start(), end: piece.end() })
  }

  reading
}

fn Piece.start(self) -> Size { @words[0].start }
fn Piece.end(self) -> Size { @words[@words.size - 1].end }
fn Piece.texts(self) -> List<Text> { @words.map(word => word.text) }

fn split_pieces(written: [Word]) -> List<Piece> {
  var pieces = List<Piece>(), current = List<Word>(), remark = List<Word>(), clause = 0, depth = 0
  for word in written {
    if word.text == "(" {
      depth += 1
    } else if depth > 0 and word.text == ")" {
      depth -= 1
      if depth == 0 { end_piece(edit pieces, edit remark, clause, is_remark: true) }
    } else if depth > 0 {
      remark.push(word)
    } else if word.text is "," | ";" {
      end_piece(edit pieces, edit current, clause)
      if word.text == ";" { clause += 1 }
    } else {
      current.push(word)
    }
  }

  end_piece(edit pieces, edit current, clause)
  end_piece(edit pieces, edit remark, clause, is_remark: true)
  pieces
}

fn end_piece(
  edit pieces: List<Piece>,
  edit pending: List<Word>,
  clause: Int,
  is_remark: Bool = false,
) {
  if pending.is_empty() { return }
  pieces.push(Piece { words: replace(edit pending, []), clause, is_remark })
}

fn Reader.add(edit self, take piece: Piece, traits: [Trait]) {
  var rest = piece
  while @add_up_to_joint(rest, traits) is some(remainder) { rest = remainder }

  texts = rest.texts()
  continues = texts[0] is "or" | "and"
  reason: Reason = match phrase.read(
    rest.words[if continues { 1 } else { 0 }..],
    traits,
    @subject,
  ) {
    :recognized(meaning) => if @accept(rest, meaning, traits) { return } else { :unrecognized }
    :ambiguous(trait_ids) => :ambiguous(trait_ids)
    :unrecognized => :unrecognized
  }

  @unread.push((rest, reason))
  @subject = subject_after_prose(texts, traits, @subject)
}

// Takes the first statement of a piece such as "shrub with thorns", and returns the rest. It leaves
// one that's a single statement, such as "petals between 4 and 6".
fn Reader.add_up_to_joint(edit self, piece: Piece, traits: [Trait]) -> Piece? {
  texts = piece.texts()
  for at in 1..texts.size - 1 {
    if texts[at] is not "and" | "with" | "without" { continue }
    :recognized(meaning) = phrase.read(piece.words[..at], traits, @subject) else continue

    // It isn't plain how far the "not" reaches in "not a shrub with thorns".
    if meaning.is_negated and texts[at] != "and" { return none }
    if phrase.read(piece.words, traits, @subject) is :recognized(_) { return none }
    if not @accept(Piece { ..piece, words: piece.words[..at] }, meaning, traits) { return none }
    return Piece { ..piece, words: piece.words[at..], is_attached: texts[at] != "and" }
  }

  none
}

// Adds the statement, or joins it to those before in a list such as "white, pink or red". Returns
// false if it isn't plain how they go together.
fn Reader.accept(edit self, piece: Piece, meaning: Meaning, traits: [Trait]) -> Bool {
  var next = Found {
    stated: Stated { statement: meaning.statement, start: piece.start(), end: piece.end() },
    clause: piece.clause,
    texts: piece.texts()[if piece.words[0].text == "and" { 1 } else { 0 }..],
    listed: meaning.listed,
    is_negated: meaning.is_negated,
  }

  if @found.last() is some(last) and next.may_continue(last) {
    if last.is_negated { return false }
  } else if piece.words[0].text == "or" {
    return false
  }

  // An "or" makes a list even of phrases that overlap, as in "2-5 cm, 5-8 cm or over 20 cm". Months
  // need none, as in "May to July, July to September".
  kind = traits[meaning.statement.trait_id].kind
  is_list = kind is :months or has_alternative(piece.texts(), kind)
  while @found.last() is some(last)
      and next.may_continue(last)
      and (is_list or not last.listed.overlaps(next.listed)) {
    next.join_to(last)
    _ = @found.pop()
  }

  @found.push(next)
  @subject = meaning.subject
  true
}

fn Found.may_continue(self, last: Found) -> Bool {
  last.clause == @clause
    and last.stated.statement.trait_id == @stated.statement.trait_id
    and not @is_negated
}

fn Found.join_to(edit self, last: Found) {
  @stated.statement.allowed = last.stated.statement.allowed.union(@stated.statement.allowed)
  @stated.start = last.stated.start
  @listed = last.listed.union(@listed)
}

// The "or" in "5 cm or more" doesn't bring in an alternative.
fn has_alternative(texts: [Text], kind: Kind) -> Bool {
  at = texts.find("or") else return false
  at == 0 or kind is not :measured(_) or texts[at..].any(word => words.is_number(word))
}

// A clause is still about leaves after "glossy" or "Leaves glossy", but anything longer may have
// changed the subject.
fn subject_after_prose(texts: [Text], traits: [Trait], before: Subject) -> Subject {
  if texts.last() is some(last) and phrase.is_part(last) and texts.size > 1 { return :unknown }

  match texts {
    [first] | [first, _] if traits.any(known => known.words[0] == first) => :part([first])
    [only] if before is :part(_) and not phrase.is_part(only) => before
    else => :unknown
  }
}

// Do these unread words come straight after the statement, and name no other part of the plant?
fn Reader.goes_on(self, piece: Piece, found: Found, traits: [Trait]) -> Bool {
  (from, to) = (found.stated.start, piece.start())
  if to < from
      or @found.any(other => from < other.stated.start < to)
      or @unread.any(((other, _)) => not other.is_remark and from < other.start() < to) {
    return false
  }

  // "Filled with pith" is still about the stems.
  texts = piece.texts()
  own_words = traits[found.stated.statement.trait_id].words
  not texts[..texts.find("with") else texts.size].any(
    word => phrase.is_part(word) and not own_words.has(word)
  )
}

// Could these unread words allow something that the statement doesn't?
fn may_qualify(piece: Piece, found: Found, goes_on: Bool, traits: [Trait]) -> Bool {
  texts = piece.texts()
  is_condition = texts[0] is "if" | "when" | "otherwise" | "else" and not piece.is_remark
  if is_condition or texts[0] is "or" | "unless" | "except" { return true }
  if piece.clause != found.clause and not goes_on and not texts.any(word => words.is_hedge(word)) {
    return false
  }

  if texts.all(
    word => words.is_hedge(word) or phrase.is_negation(word) or word is "but" | "alway"
  ) {
    return true
  }

  if piece.clause == found.clause and may_list_other_traits(piece, found, traits) { return true }

  stated_trait = traits[found.stated.statement.trait_id]
  is_exception = goes_on and texts.any(word => words.marks_exception(word))
  match stated_trait.kind {
    // Only a record such as "not hollow" allows a state that no cell names.
    :states(states) => {
      states.any(state => state.words.all(word => texts.has(word)))
        or ((is_exception or (goes_on and texts.has("or")))
          and states.any(state => state.is_ever_denied))
    }
    _ if is_exception => true
    :months =>
      texts.any(word => months.named(word) is not none or (goes_on and is_time_of_year(word)))
    :presence => {
      texts.any(word => is_verdict(word) or means_without(word, stated_trait))
        or may_end_list(piece, found, traits)
        or (piece.clause == found.clause and not piece.is_remark and found.is_bare())
    }
    :measured(_) => {
      texts.split_where(word => word is "and" | "with").any(part => may_measure(part, stated_trait))
        or may_follow_number(texts[texts.size - 1])
    }
  }
}

fn may_measure(texts: [Text], measured: Trait) -> Bool {
  texts.any(
    word => words.is_number(word) or amounts.is_comparison(word) or spells_amount(word, measured)
  ) and not phrase.names_other_dimension(texts, measured)
}

// Is the word part of an amount that has no digits, such as "six" or "two metres"?
fn spells_amount(word: Str, measured: Trait) -> Bool {
  if word is "half" | "twice" | "double" { return true }
  if measured.kind is not :measured(:count) {
    return word != "in" and amounts.length_named(word) is not none
  }

  word is "one" | "two" | "three" | "four" | "five" | "six" | "seven" | "eight" | "nine" | "ten"
    or word is "eleven" | "twelve" | "dozen" | "twenty" | "few" | "several" | "many" | "numerous"
    or word is "zero" | "none"
    or is_absence(word)
}

fn is_time_of_year(word: Str) -> Bool {
  word is "spring" | "summer" | "autumn" | "fall" | "winter" | "frost" | "year"
    or word is "earlier" | "later" | "onward"
}

fn is_absence(word: Str) -> Bool { word is "absent" | "missing" | "wanting" }

// Is the word one such as "thornless"?
fn means_without(word: Str, had: Trait) -> Bool {
  word == "unarmed" or (word.strip_suffix("less") is some(lacked) and had.words.has(Text(lacked)))
}

// Could the word end a phrase that widens a number, as in "5 cm and up" or "5, sometimes absent"?
fn may_follow_number(word: Str) -> Bool {
  word is "up" | "upward" | "least" | "most" | "min" | "minimum" | "max" | "maximum"
    or is_absence(word)
}

// Does the word say whether the plant has something?
fn is_verdict(word: Str) -> Bool {
  word == "present" or is_absence(word) or phrase.is_negation(word)
}

// In "with thorns, spines or prickles", the unread words make the thorns one of three alternatives.
fn may_end_list(piece: Piece, found: Found, traits: [Trait]) -> Bool {
  texts = piece.texts()
  piece.start() > found.stated.start
    and texts.has("or")
    and not found.texts.any(word => is_verdict(word))
    and not traits.any(other => other.kind is not :presence and texts.has(other.words[0]))
}

// In "stems hollow, leaves opposite or flowers white", any one of the three will do.
fn may_list_other_traits(piece: Piece, found: Found, traits: [Trait]) -> Bool {
  if piece.is_remark or piece.is_attached or piece.start() < found.stated.start { return false }

  for at, word in piece.words {
    if word.text == "or"
        and topic(piece.words[..at], traits) is some(before)
        and topic(piece.words[at + 1..], traits) is some(after)
        and before != after {
      return true
    }
  }

  false
}

// Returns the words of the trait that these words state, or else the part that they name.
fn topic(written: [Word], traits: [Trait]) -> List<Text>? {
  if phrase.read(written, traits, :unstated) is :recognized(meaning) {
    return traits[meaning.statement.trait_id].words
  }

  named = try written.first_where(
    word => phrase.is_part(word.text) or traits.any(known => known.words[0] == word.text)
  )
  [named.text]
}

// A bare "thorns" may be part of a list that other words deny, as in "lacks hairs, thorns and sap".
fn Found.is_bare(self) -> Bool {
  not @texts.any(word => is_verdict(word) or word is "with" | "has" | "have")
}

// Could some words of the other statement be meant for this one too?
fn may_share_words(other: Found, found: Found, traits: [Trait]) -> Bool {
  if other.clause != found.clause or other.stated.start == found.stated.start { return false }

  is_earlier = other.stated.start < found.stated.start
  stated_trait = traits[found.stated.statement.trait_id]
  match stated_trait.kind {
    // "Without thorns and hollow stems" has no hollow stems, unlike "without thorns, stems hollow".
    :states(_)
        if is_earlier
          and found.is_bare()
          and stated_trait.words.has(found.texts[found.texts.size - 1]) => {
      other.texts.any(word => word is "without" | "lacking")
    }
    // Neither "without thorns and tendrils" nor "tendrils and thorns absent" has any tendrils.
    :presence if found.is_bare() => {
      if is_earlier { return other.is_negated }

      traits[other.stated.statement.trait_id].kind is :presence
        and other.stated.statement.allowed.overlaps(Values.only(species.absent))
        and is_verdict(other.texts[other.texts.size - 1])
    }
    // "Up to 10 cm long and 5 cm wide" isn't exactly 5 cm wide.
    :measured(unit) if is_earlier and words.is_number(found.texts[0]) => {
      :measured(other_unit) = traits[other.stated.statement.trait_id].kind else return false
      (unit is :count) == (other_unit is :count)
        and found.listed.spans.all(span => span.low == span.high)
        and (other.is_negated or other.listed.spans.any(span => is_open_ended(span)))
    }
    else => false
  }
}

fn is_open_ended(span: Span) -> Bool { span.low == 0 or span.high == largest }
