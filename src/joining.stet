// Joins the phrases about one trait into one statement, as in "Flowers white, pink or purple".
part of reading

// A statement, and the phrases that make it. Its other fields are as in a Stated or a Meaning.
// `texts` are the words of its last phrase, without an "and" before them. If that uses a term,
// `meant` are those of the term's meaning. `first_word` is its clause's.
data Found {
  statement: Statement,
  start: Size,
  end: Size,
  terms: List<Size>,
  phrases: List<Phrase>,
  clause: Int,
  first_word: Text,
  texts: List<Text>,
  meant: List<Text>,
  listed: Values,
  lengths: List<Value?>,
  is_negated: Bool,
  // This is what `makes_list` says of its last phrase.
  is_list: Bool,
  may_be_of_a_part: Bool,
}

// A piece that was recognized. `subject` is as in its Meaning.
data Phrase { piece: Piece, subject: Subject, link: Link }

// How a phrase goes with the statement before it.
type Link =
  | apart
  // It's an alternative, as "pink" is in "Flowers white, pink".
  | joined
  // It names some of the same states again, as "tree" does in "Shrub or tree, tree".
  | narrowing

// Returns what the piece states by itself.
fn Reader.found_in(self, piece: Piece, meaning: Meaning, traits: [Trait]) -> Found {
  (texts, stated_trait) = (piece.texts(), traits[meaning.statement.trait_id])
  meant: List<Text> = if meaning.terms.last() is some(term) { @terms[term].meant } else { [] }
  Found {
    statement: meaning.statement,
    start: piece.start(),
    end: piece.end(),
    terms: meaning.terms,
    phrases: [],
    clause: piece.clause,
    first_word: @lead.word,
    texts: texts[if texts is ["and", _, ..] { 1 } else { 0 }..],
    meant,
    listed: meaning.listed,
    lengths: meaning.lengths,
    is_negated: meaning.is_negated,
    is_list: makes_list(texts, stated_trait.kind) or makes_list(meant, stated_trait.kind),
    may_be_of_a_part: @has_named_part and phrase.assumes_whole_height(texts + meant, stated_trait),
  }
}

// It isn't plain how far the "not" reaches in "flowers not white, pink", or what an "or" goes with
// in "flowers white, or stems hollow".
fn Reader.can_join(self, piece: Piece, next: Found) -> Bool {
  if @found.last() is some(last) and next.may_continue(last) { return not last.is_negated }
  piece.words[0].text != "or" or @is_term(piece.words)
}

// Adds what the piece states, in place of the statements before it that it's an alternative to.
fn Reader.join(edit self, take found: Found, piece: Piece, take subject: Subject, kind: Kind) {
  link = @link_of(found, kind)
  var next = found
  while @link_of(next, kind) is :joined { next.take_in(@found.remove(@found.size - 1)) }

  // The "or" in "2 m, or 3 m" joins two lengths, though they're in different phrases.
  if next.is_list and not next.is_negated {
    next.statement.allowed = amounts.with_between(next.statement.allowed, next.lengths)
  }

  next.phrases.push(Phrase { piece, subject, link })
  @found.push(next)
}

// Does a recognized phrase make a list even of those that it overlaps, as the last does in "2-5 cm,
// 5-8 cm or over 20 cm"? That takes an "or", other than the one in "5 cm or more". Months need
// none, as in "May to July, July to September".
fn makes_list(texts: [Text], kind: Kind) -> Bool {
  if kind is :months { return true }

  at = texts.find("or") else return false
  at == 0 or kind is not :measured(_) or texts[at..].any(word => words.is_number(word))
}

fn Reader.link_of(self, next: Found, kind: Kind) -> Link {
  last = @found.last() else return :apart
  if not next.may_continue(last) { return :apart }
  if next.is_list or not last.listed.overlaps(next.listed) { return :joined }
  if kind is :states(_) { :narrowing } else { :apart }
}

fn Found.may_continue(self, last: Found) -> Bool {
  last.clause == @clause and last.statement.trait_id == @statement.trait_id and not @is_negated
}

fn Found.take_in(edit self, take earlier: Found) {
  @statement.allowed = earlier.statement.allowed.union(@statement.allowed)
  @start = earlier.start
  @terms = earlier.terms + @terms
  @phrases = take earlier.phrases + replace(edit @phrases, [])
  @listed = earlier.listed.union(@listed)
  @lengths = earlier.lengths + @lengths
  @may_be_of_a_part = @may_be_of_a_part or earlier.may_be_of_a_part
}

// Could a volunteer take its words to ask for all of its values at once? Only a written "or" shows
// that they're alternatives, and not one in a term's meaning.
fn Found.may_mean_all(self, terms: [Definition]) -> Bool {
  // A later "or" makes alternatives of "white, pink", but not of "white and pink".
  has_and =
    @phrases.any(one => one.link is not :apart and vocabulary.is_joint(one.piece.words[0].text))
  ends_without_or =
    @phrases.last() is some(last) and last.link is not :apart and not @texts.has("or")
  has_and or ends_without_or or term_phrase.may_mean_all(@terms, terms)
}
