// Reads a choice's whole description: finds the statements in it, and the prose that's left.
//
// Semicolons and full stops divide it into clauses, and commas divide those into phrases. What's in
// brackets is a remark, which never states anything.
part alternatives, doubts, joining, otherwise

import ./amounts
import ./months
import ./phrase { Meaning, Outcome, Subject }
import ./profile { Statement }
import ./species { Kind, State, Trait, TraitId }
import ./specimen { Condition, Specimen }
import ./term_phrase { Definition, Lead }
import ./values { Span, Value, Values, largest }
import ./vocabulary
import ./words { Word }

// `start` and `end` are byte offsets in the description. `terms` is as in a Meaning.
pub data Stated {
  statement: Statement,
  start: Size,
  end: Size,
  terms: List<Size>,
  // Its words join values without an "or", as in "white and pink". The statement allows each of
  // them, but a plant that has just one may not fit the words, so there's no telling what their
  // opposite is.
  may_mean_all: Bool = false,
}

pub data Prose { reason: Reason, start: Size, end: Size }

// Why some words rule nothing out.
pub type Reason =
  | remark
  | unrecognized
  | ambiguous(List<TraitId>)
  // They were recognized, but other words may take them back, as in "white, rarely pink".
  | qualified
  // They were recognized, but may be one of several alternatives, as in "shrub, climber or
  // creeper".
  | in_unclear_list
  // They give a height that may not be the plant's, as in "flowers in spikes, 30 cm tall".
  | height_of_a_part
  // They're "Not as above", and a plant may fail the first choice by words that weren't recognized.
  | unclear_first_choice
  // They're "Not as above", after a first choice such as "Flowers white and pink".
  | joined_first_choice

pub data Reading { stated: List<Stated> = [], prose: List<Prose> = [] }

pub spec fn Reading.said(self) -> [Statement] { @stated.map(stated => stated.statement) }

pub fn Reading.statements(self) -> List<Statement> {
  claim result == @said()

  @stated.map(stated => stated.statement)
}

pub fn Reading.is_wholly_recognized(self) -> Bool {
  not @stated.is_empty() and @prose.all(prose => prose.reason is :remark)
}

pub fn Reading.may_mean_all(self) -> Bool { @stated.any(stated => stated.may_mean_all) }

// Words that are read together. Clauses are numbered from 0.
data Piece {
  words: List<Word>,
  clause: Int,
  is_remark: Bool = false,
  // It hangs on the statement before it, as "with thorns" does in "shrub with thorns".
  is_attached: Bool = false,
} where words.size > 0

type Reader {
  terms: [Definition],
  // Each piece that's been read is either a phrase of one of these statements, or else unread.
  found: List<Found> = [],
  unread: List<(Piece, Reason)> = [],
  subject: Subject = :unstated,
  lead: Lead = Lead {},
  // The clause has named a part other than the stems.
  has_named_part: Bool = false,
  // The clauses that have a word such as "wide".
  clauses_with_width: List<Int>,
}

fn Reader.new(text: Str, traits: [Trait], terms: [Definition]) -> Reader {
  pieces = split_pieces(words.split(text))
  with_width = pieces.filter(piece => piece.words.any(word => phrase.is_crosswise(word.text)))
  var reader = Reader { terms, clauses_with_width: with_width.map(piece => piece.clause) }
  reference = find_reference(pieces)
  var clause = 0
  for at, piece in take pieces {
    if replace(edit clause, piece.clause) != piece.clause {
      (reader.subject, reader.lead, reader.has_named_part) = (:unstated, Lead {}, false)
    }

    if piece.is_remark {
      reader.unread.push((piece, :remark))
    } else if reference == at {
      // "Not as above" never denies a term or a state that's called "as above".
      reader.unread.push((piece, :unrecognized))
    } else {
      reader.add(piece, traits)
    }
  }

  reader
}

pub fn read(text: Str, traits: [Trait], terms: [Definition] = []) -> Reading {
  Reader.new(text, traits, terms).finish(traits)
}

fn Reader.finish(self, traits: [Trait]) -> Reading {
  var reading = Reading {}
  unclear = @in_unclear_lists(traits)
  for at, found in @found {
    (start, end) = (found.start, found.end)
    if found.may_be_of_a_part {
      reading.prose.push(Prose { reason: :height_of_a_part, start, end })
    } else if @is_doubtful(found, traits) {
      reading.prose.push(Prose { reason: :qualified, start, end })
    } else if unclear.has(at) {
      reading.prose.push(Prose { reason: :in_unclear_list, start, end })
    } else {
      reading.stated.push(Stated {
        statement: found.statement,
        start,
        end,
        terms: found.terms,
        may_mean_all: found.may_mean_all(@terms),
      })
    }
  }

  for (piece, reason) in @unread {
    reading.prose.push(Prose { reason, start: piece.start(), end: piece.end() })
  }

  reading
}

// Returns the first phrase of the text that wasn't recognized, without its remarks, or an "and" or
// an "or" before it.
pub fn Reading.first_unrecognized(self, text: Str) -> Text? {
  prose = try @prose.first_where(found => found.reason is :unrecognized | :ambiguous(_))
  var written = text[prose.start..prose.end], kept = "", depth = 0
  if words.split(written) is [first, _, ..] and first.text is "and" | "or" {
    written = written[first.end..]
  }

  for char in written.chars {
    if char is '(' | '[' {
      depth += 1
    } else if depth > 0 and char is ')' | ']' {
      depth -= 1
      kept.push(' ')
    } else if depth == 0 {
      kept.push_char(char)
    }
  }

  words.tidy(kept)
}

// How a term's meaning is worded, so that the term joins a list as its meaning would. `listed` is
// none for a denial, or for several statements.
pub data Listing { texts: List<Text>, listed: Values? = none, lengths: List<Value?> = [none] }

pub fn listing(meaning: Str, traits: [Trait]) -> Listing {
  found = Reader.new(meaning, traits, []).found
  last = found.last() else panic("a meaning that's recognized states something")
  if found.size > 1 or last.is_negated { return Listing { texts: last.texts } }
  Listing { texts: last.texts, listed: last.listed, lengths: last.lengths }
}

fn Piece.start(self) -> Size { @words[0].start }
fn Piece.end(self) -> Size { @words[@words.size - 1].end }
fn Piece.texts(self) -> List<Text> { @words.map(word => word.text) }

fn split_pieces(written: [Word]) -> List<Piece> {
  var pieces = List<Piece>(), current = List<Word>(), remark = List<Word>(), clause = 0, depth = 0
  for word in written {
    if word.text == "(" {
      depth += 1
    } else if depth > 0 and word.text == ")" {
      depth -= 1
      if depth == 0 { end_piece(edit pieces, edit remark, clause, is_remark: true) }
    } else if depth > 0 {
      remark.push(word)
    } else if word.text is "," | ";" {
      end_piece(edit pieces, edit current, clause)
      if word.text == ";" { clause += 1 }
    } else {
      current.push(word)
    }
  }

  end_piece(edit pieces, edit current, clause)
  end_piece(edit pieces, edit remark, clause, is_remark: true)
  pieces
}

fn end_piece(
  edit pieces: List<Piece>,
  edit pending: List<Word>,
  clause: Int,
  is_remark: Bool = false,
) {
  if pending.is_empty() { return }
  pieces.push(Piece { words: replace(edit pending, []), clause, is_remark })
}

fn Reader.add(edit self, take piece: Piece, traits: [Trait]) {
  if @lead.word.is_empty() { @lead.word = piece.words[0].text }

  var rest = piece
  while @add_up_to_joint(rest, traits) is some(remainder) { rest = remainder }

  texts = rest.texts()
  reason: Reason = match @read_past_joint(rest.words, rest.is_attached, traits) {
    :recognized(meaning) => if @accept(rest, meaning, traits) { return } else { :unrecognized }
    :ambiguous(trait_ids) => :ambiguous(trait_ids)
    :unrecognized => :unrecognized
  }

  @unread.push((rest, reason))
  @move_past(rest, subject_after_prose(texts, traits, @subject), traits)

  // "Hairy on the underside" is still about the leaves.
  end = texts.find_where(word => vocabulary.begins_detail(word))
  @lead = @lead.after(texts[..end else texts.size], traits)
}

fn Reader.is_term(self, written: [Word]) -> Bool {
  term_phrase.find(written.map(word => word.text), @lead, @terms) is not none
}

// Reads the words as one phrase. `is_attached` is as in a Piece.
fn Reader.read_phrase(self, written: [Word], is_attached: Bool, traits: [Trait]) -> Outcome {
  outcome = @read_words(written, traits)
  if outcome is :recognized(_) or not is_attached or written[0].text != "with" { return outcome }

  // The "with" in "shrub with leaves in pairs" is no part of the term.
  rest = @read_words(written[1..], traits)
  if rest is :recognized(meaning) and not meaning.terms.is_empty() { rest } else { outcome }
}

// Likewise, but passes over an "or" or an "and" that joins it to the phrase before.
fn Reader.read_past_joint(self, written: [Word], is_attached: Bool, traits: [Trait]) -> Outcome {
  if written[0].text is "or" | "and" and not @is_term(written) {
    return @read_words(written[1..], traits)
  }

  @read_phrase(written, is_attached, traits)
}

fn Reader.read_words(self, written: [Word], traits: [Trait]) -> Outcome {
  term_phrase.read(written, traits, @subject, @lead, @terms)
}

fn Reader.move_past(edit self, piece: Piece, take subject: Subject, traits: [Trait]) {
  // A term may be about a part that its words don't name.
  if piece.words.any(word => vocabulary.is_part_other_than_stem(word.text, traits))
      or (subject is :part([part, ..]) and vocabulary.is_part_other_than_stem(part, traits)) {
    @has_named_part = true
  }

  @subject = subject
}

// Takes the first statement of a piece such as "shrub with thorns", and returns the rest. It leaves
// one that's a single statement, such as "petals between 4 and 6".
fn Reader.add_up_to_joint(edit self, piece: Piece, traits: [Trait]) -> Piece? {
  texts = piece.texts()
  for at in 1..texts.size - 1 {
    if not vocabulary.is_joint(texts[at]) { continue }

    :recognized(meaning) = @read_phrase(piece.words[..at], piece.is_attached, traits) else continue
    rest = Piece { ..piece, words: piece.words[at..], is_attached: texts[at] != "and" }

    // The term in "leaves in pairs with one at the tip" is inside a longer phrase.
    has_terms = not meaning.terms.is_empty()
    if has_terms and not @begins_with_phrase(rest, meaning.subject, traits) { continue }

    // It isn't plain how far the "not" reaches in "not a shrub with thorns".
    has_denial =
      meaning.is_negated or (has_terms and texts[..at].any(word => vocabulary.is_denial(word)))
    if has_denial and rest.is_attached { return none }
    if @read_phrase(piece.words, piece.is_attached, traits) is :recognized(_) { return none }
    if not @accept(Piece { ..piece, words: piece.words[..at] }, meaning, traits) { return none }
    return rest
  }

  none
}

// Would these words be recognized, up to a joint or their end, after a phrase about the subject?
fn Reader.begins_with_phrase(self, piece: Piece, take subject: Subject, traits: [Trait]) -> Bool {
  ahead = Reader { terms: @terms, subject, lead: @lead, clauses_with_width: [] }
  for end in 2..=piece.words.size {
    if piece.words.get(end) is some(next) and not vocabulary.is_joint(next.text) { continue }
    if ahead.read_past_joint(piece.words[..end], piece.is_attached, traits) is :recognized(_) {
      return true
    }
  }

  false
}

// Adds what the piece states. Returns false if the rest of its clause leaves that unclear.
fn Reader.accept(edit self, piece: Piece, meaning: Meaning, traits: [Trait]) -> Bool {
  next = @found_in(piece, meaning, traits)
  if @may_be_a_width(piece, meaning, traits) or not @can_join(piece, next) { return false }

  @join(next, piece, meaning.subject, traits[meaning.statement.trait_id].kind)
  @move_past(piece, meaning.subject, traits)
  if meaning.subject is :part(part) { @lead = @lead.after(part, traits) }
  true
}

// In "leaves 1 cm, 2 cm or 3 cm wide", the first isn't a length.
fn Reader.may_be_a_width(self, piece: Piece, meaning: Meaning, traits: [Trait]) -> Bool {
  meaning.terms.is_empty()
    and @clauses_with_width.has(piece.clause)
    and phrase.may_be_crosswise(piece.texts(), traits[meaning.statement.trait_id], traits)
}

// A clause is still about leaves after "glossy" or "Leaves glossy", but anything longer may have
// changed the subject.
fn subject_after_prose(texts: [Text], traits: [Trait], before: Subject) -> Subject {
  if texts.last() is some(last) and vocabulary.is_basic_part(last) and texts.size > 1 {
    return :unknown
  }

  match texts {
    [first] | [first, _] if traits.any(known => known.words[0] == first) => :part([first])
    [only] if before is :part(_) and not vocabulary.is_basic_part(only) => before
    else => :unknown
  }
}
