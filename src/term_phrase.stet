// Recognizes a phrase in the author's own terms, such as "leaves in pairs".
import ./amounts
import ./key { Term }
import ./phrase { Meaning, Outcome, Subject }
import ./profile { Statement }
import ./species { Trait }
import ./values { Value, Values }
import ./vocabulary
import ./words { Word }

// A term that can be used. `words` are its own, and `meant` are those of its meaning's last phrase.
// `may_mean_all` is what the reading of its meaning found, as for "Flowers white and pink".
pub data Definition {
  term: Term,
  words: List<Text>,
  meant: List<Text>,
  meaning: Meaning,
  may_mean_all: Bool,
} where words.size > 0

// Does any of the terms at these positions join values without an "or"?
pub fn may_mean_all(used: [Size], terms: [Definition]) -> Bool {
  used.any(term => terms[term].may_mean_all)
}

// Could these unrecognized words speak of the term, as "rarely in pairs" does? `first_word` is that
// of the clause that they'd take back.
pub fn Definition.is_mentioned(self, texts: [Text], first_word: Str, traits: [Trait]) -> Bool {
  (first, rest) = (@words[0], @words[1..])
  if not rest.all(word => texts.has(word)) { return false }
  if texts.has(first) { return true }

  // "Flowers in pairs" doesn't speak of leaves, nor "a garden plant" of a woody one.
  rest is not [] | ["plant"]
    and not (texts.first() is some(word) and vocabulary.is_any_part(word, traits))
    and (vocabulary.is_any_part(first, traits)
      or (first == first_word and not vocabulary.is_denial(first)))
}

// Do its words name a part and then say something of it?
pub fn Definition.describes_part(self, traits: [Trait]) -> Bool {
  vocabulary.is_any_part(@words[0], traits)
    and not vocabulary.is_any_part(@words[@words.size - 1], traits)
}

// Returns what later phrases are about, once a term with these words has stated the trait.
pub fn subject_after(written: [Text], stated: Trait, traits: [Trait]) -> Subject {
  if written.find_where(word => vocabulary.is_any_part(word, traits)) is some(first) {
    rest = written[first..]
    return :part(
      rest[..rest.find_where(word => not vocabulary.is_any_part(word, traits)) else rest.size]
    )
  }

  if written.has("plant") or not vocabulary.is_any_part(stated.words[0], traits) {
    return :unstated
  }

  // "Blooms snowy" is about the flowers, but "Canes prickly" isn't about the thorns.
  if stated.kind is :presence { :unknown } else { :part(phrase.part_words(stated)) }
}

// How a clause began, and the parts that it last named, if any.
pub data Lead { word: Text = "", parts: List<Text> = [] }

pub fn Lead.after(self, texts: [Text], traits: [Trait]) -> Lead {
  parts = texts.filter(word => vocabulary.is_any_part(word, traits))
  if parts.is_empty() { self } else { Lead { ..self, parts } }
}

// The first word goes without saying in "Leaves undivided, in pairs". It doesn't in "Leaves
// undivided, flowers white, in pairs", or in "Not a climber, woody".
fn Definition.may_be_shortened(self, lead: Lead) -> Bool {
  @words.size > 1
    and @words[0] == lead.word
    and not vocabulary.is_denial(lead.word)
    and (lead.parts.is_empty() or @meaning.subject == :part(lead.parts))
}

// Returns the term that these words begin with, up to an "or" or their end, and how many of them
// name it. The longest wins, and then one that's written in full.
fn next_term(texts: [Text], leads: [Lead], terms: [Definition]) -> (Size, Size)? {
  var best: Size? = none, best_size = 0
  for left_out in 0..=1 {
    for at, known in terms {
      own = known.words[left_out..]
      if own.size > best_size
          and texts.starts_with(own)
          and texts[own.size..] is [] | ["or", ..]
          and (left_out == 0
            or (texts[0] != known.words[0] and leads.any(lead => known.may_be_shortened(lead)))) {
        (best, best_size) = (at, own.size)
      }
    }
  }

  (try best, best_size)
}

// Returns the term that these words are, with or without its first word.
pub fn find(texts: [Text], lead: Lead, terms: [Definition]) -> Size? {
  (term, size) = try next_term(texts, [lead], terms)
  if size == texts.size { term } else { none }
}

// Reads a phrase that may or may not use terms.
pub fn read(
  written: [Word],
  traits: [Trait],
  subject: Subject,
  lead: Lead,
  terms: [Definition],
) -> Outcome {
  if terms.is_empty() { return phrase.read(written, traits, subject) }
  if find(written.map(word => word.text), lead, terms) is some(term) {
    return :recognized(terms[term].meaning)
  }

  // A term such as "Green" mustn't change what "Flowers white or green" says.
  plain = phrase.read(written, traits, subject)
  if plain is :recognized(_) { return plain }

  :recognized(
    read_list(written, traits, lead, terms)
      else read_denial(written, traits, lead, terms)
      else return plain
  )
}

// Reads "not a woody plant" or "leaves never in pairs or in rings".
fn read_denial(written: [Word], traits: [Trait], lead: Lead, terms: [Definition]) -> Meaning? {
  at = try written.first_items(2).find_where(word => vocabulary.is_not(word.text))
  rest = copy written[..at] + written[at + 1..]
  denied = try read_list(rest, traits, lead, terms, follows_denial: at == 0)
  if may_mean_all(denied.terms, terms) { return none }

  statement = denied.statement
  allowed = traits[statement.trait_id].other_than(statement.allowed)
  Meaning { ..denied, statement: Statement { ..statement, allowed }, is_negated: true }
}

// One alternative of a list. Words that aren't a term may have an "or" of their own.
type Alternative = term(Size) | plain([Word])

fn split_list(
  written: [Word],
  lead: Lead,
  terms: [Definition],
  follows_denial: Bool,
) -> List<Alternative> {
  texts = written.map(word => word.text)

  // "Leaves in pairs or in rings" needn't begin its clause.
  leads = [lead, Lead { word: texts.first() else "" }]
  var found = List<Alternative>(), plain_start: Size = 0, at: Size = 0
  while at < texts.size {
    var start = at, next = next_term(texts[at..], leads, terms)
    if next is none and vocabulary.is_indefinite_article(texts[at]) and (at > 0 or follows_denial) {
      (start, next) = (at + 1, next_term(texts[at + 1..], leads, terms))
    }

    if next is some((term, size)) {
      if plain_start < at { found.push(:plain(written[plain_start..at - 1])) }
      found.push(:term(term))
      at = start + size + 1
      plain_start = at
    } else {
      at += (texts[at..].find("or") else texts.size - at) + 1
    }
  }

  if plain_start <= texts.size { found.push(:plain(written[plain_start..])) }
  found
}

// Reads alternatives about one trait, of which one at least is a term, such as "climber or tree".
fn read_list(
  written: [Word],
  traits: [Trait],
  lead: Lead,
  terms: [Definition],
  follows_denial: Bool = false,
) -> Meaning? {
  alternatives = split_list(written, lead, terms, follows_denial)
  used = alternatives.filter_map(one => if one is :term(term) { term } else { none })
  last = terms[try used.last()].meaning
  trait_id = last.statement.trait_id
  var allowed = Values {}, listed = Values {}, lengths = List<Value?>()
  for alternative in alternatives {
    meaning = match alternative {
      :term(term) => terms[term].meaning
      :plain(own) => {
        outcome = phrase.read(own, traits, :part(phrase.part_words(traits[trait_id])))
        :recognized(plain) = outcome else return none
        plain
      }
    }

    if meaning.statement.trait_id != trait_id or meaning.is_negated { return none }
    allowed = allowed.union(meaning.statement.allowed)
    listed = listed.union(meaning.listed)
    lengths += meaning.lengths
  }

  statement = Statement { trait_id, allowed: amounts.with_between(allowed, lengths) }
  Meaning { statement, listed, lengths, is_negated: false, subject: last.subject, terms: used }
}
