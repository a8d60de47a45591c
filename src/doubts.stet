// Decides whether the words around a statement may take it back, so that it rules nothing out.
part of reading

fn Reader.is_doubtful(self, found: Found, traits: [Trait]) -> Bool {
  @unread.any(((piece, _)) => {
    may_qualify(piece, found, @goes_on(piece, found, traits), traits, @terms)
      and not restates_term(piece, found, traits, @terms)
  }) or @found.any(other => may_share_words(other, found, traits, @terms))
}

// Returns the terms for the statement's trait that these unread words may speak of.
fn mentioned_terms(
  texts: [Text],
  found: Found,
  traits: [Trait],
  terms: [Definition],
) -> List<Definition> {
  terms.filter(known => {
    known.meaning.statement.trait_id == found.statement.trait_id
      and known.is_mentioned(texts, found.first_word, traits)
  })
}

// Is this a remark that only says the statement again, in terms or out of them, as in "Leaves in
// pairs (opposite)" or "Leaves alternate (not in pairs)"?
fn restates_term(piece: Piece, found: Found, traits: [Trait], terms: [Definition]) -> Bool {
  if not piece.is_remark or terms.is_empty() { return false }

  stated = found.statement
  subject: Subject = :part(phrase.part_words(traits[stated.trait_id]))
  outcome = term_phrase.read(piece.words, traits, subject, Lead { word: found.first_word }, terms)
  :recognized(remark) = outcome else return false
  said = remark.statement.allowed
  difference = if remark.is_negated {
    stated.allowed.without(said)
  } else {
    said.without(stated.allowed)
  }

  (found.has_terms() or not remark.terms.is_empty())
    and remark.statement.trait_id == stated.trait_id
    and difference.is_empty()
}

fn Found.has_terms(self) -> Bool { not @terms.is_empty() }

// Could the words bring in a term that the statement doesn't allow, or cast doubt on one that it
// does?
fn may_name_term(piece: Piece, found: Found, traits: [Trait], terms: [Definition]) -> Bool {
  texts = piece.texts()
  mentioned_terms(texts, found, traits, terms).any(known => {
    // "Vine (a climber on other plants)" is still a vine.
    not piece.is_remark
      or texts.any(word => vocabulary.is_hedge(word) or vocabulary.is_denial(word) or word == "or")
      or not known.meaning.statement.allowed.without(found.statement.allowed).is_empty()
  })
}

// Do these unread words come straight after the statement, and name no other part of the plant?
fn Reader.goes_on(self, piece: Piece, found: Found, traits: [Trait]) -> Bool {
  (from, to) = (found.start, piece.start())
  if to < from
      or @found.any(other => from < other.start < to)
      or @unread.any(((other, _)) => not other.is_remark and from < other.start() < to) {
    return false
  }

  // A term such as "Stems prickly" may name another part than its trait does.
  texts = piece.texts()
  own_words = traits[found.statement.trait_id].words
    + found.terms.flat_map(term => @terms[term].words)
    + mentioned_terms(texts, found, traits, @terms).flat_map(known => known.words)

  // "Filled with pith" is still about the stems.
  not texts[..texts.find("with") else texts.size].any(
    word => vocabulary.is_basic_part(word) and not own_words.has(word)
  )
}

// Could these unread words allow something that the statement doesn't?
fn may_qualify(
  piece: Piece,
  found: Found,
  goes_on: Bool,
  traits: [Trait],
  terms: [Definition],
) -> Bool {
  texts = piece.texts()
  is_condition = texts[0] is "if" | "when" | "otherwise" | "else" and not piece.is_remark
  if is_condition or texts[0] is "or" | "unless" | "except" { return true }
  if piece.clause != found.clause
      and not goes_on
      and not texts.any(word => vocabulary.is_hedge(word)) {
    return false
  }

  if texts.all(
    word => vocabulary.says_how_often(word) or vocabulary.is_denial(word) or word == "but"
  ) {
    return true
  }

  if piece.clause == found.clause and may_list_other_traits(piece, found, traits, terms) {
    return true
  }

  if may_name_term(piece, found, traits, terms) { return true }

  stated_trait = traits[found.statement.trait_id]
  is_exception = goes_on and texts.any(word => vocabulary.marks_exception(word))
  match stated_trait.kind {
    // Only a record such as "not hollow" allows a state that no cell names.
    :states(states) => {
      states.any(state => may_name(texts, state))
        or ((is_exception or (goes_on and texts.has("or")))
          and states.any(state => state.is_ever_denied))
    }
    _ if is_exception => true
    :months =>
      texts.any(word => months.named(word) is not none or (goes_on and is_time_of_year(word)))
    :presence => {
      texts.any(word => vocabulary.is_verdict(word) or means_without(word, stated_trait))
        or may_end_list(piece, found, traits)
        or (piece.clause == found.clause
          and not piece.is_remark
          and is_bare(found.texts + found.meant))
    }
    :measured(_) => {
      texts.split_where(word => word is "and" | "with").any(part => may_measure(part, stated_trait))
        or may_follow_number(texts[texts.size - 1])
        or begins_by_widening(texts, stated_trait)
    }
  }
}

fn may_name(texts: [Text], state: State) -> Bool {
  if state.means_no {
    return texts.any(word => vocabulary.is_no(word) or word == "present")
  }

  state.words.all(word => texts.has(word))
}

fn may_measure(texts: [Text], measured: Trait) -> Bool {
  texts.any(
    word => words.is_number(word) or amounts.is_comparison(word) or spells_amount(word, measured)
  ) and not phrase.names_other_dimension(texts, measured)
}

// Is the word part of an amount that has no digits, such as "six" or "two metres"?
fn spells_amount(word: Str, measured: Trait) -> Bool {
  if word is "half" | "twice" | "double" { return true }
  if measured.kind is not :measured(:count) {
    return word != "in" and amounts.length_named(word) is not none
  }

  word is "one" | "two" | "three" | "four" | "five" | "six" | "seven" | "eight" | "nine" | "ten"
    or word is "eleven" | "twelve" | "dozen" | "twenty" | "few" | "several" | "many" | "numerous"
    or word is "zero" | "none"
    or vocabulary.is_absence(word)
}

fn is_time_of_year(word: Str) -> Bool {
  word is "spring" | "summer" | "autumn" | "fall" | "winter" | "frost" | "year"
    or word is "earlier" | "later" | "onward"
}

// Is the word one such as "thornless"?
fn means_without(word: Str, had: Trait) -> Bool {
  word == "unarmed" or (word.strip_suffix("less") is some(lacked) and had.words.has(Text(lacked)))
}

// Could the word end a phrase that widens a number, as in "5 cm and up" or "5, sometimes absent"?
fn may_follow_number(word: Str) -> Bool {
  word is "up" | "upward" | "least" | "most" | "min" | "minimum" | "max" | "maximum"
    or word is "about" | "approx" | "approximately" | "roughly"
    or vocabulary.is_absence(word)
}

// Do the words begin as they do after the number in "18 cm and up long"? Those in "and up to 2 cm
// wide" have a number of their own, and "and wider below" is about another dimension.
fn begins_by_widening(texts: [Text], measured: Trait) -> Bool {
  is_widening = match texts {
    ["at", "least" | "most", ..] => true
    ["and", "up" | "upward" | "onward" | "beyond" | "down" | "downward", ..] => true
    ["and", word, ..] =>
      amounts.is_comparison(word) and not phrase.names_other_dimension([word], measured)
    else => false
  }

  is_widening
    and not (texts[2..].first_where(word => word is not "to" | "than") is some(next)
      and words.is_number(next))
}

// In "with thorns, spines or prickles", the unread words make the thorns one of three alternatives.
fn may_end_list(piece: Piece, found: Found, traits: [Trait]) -> Bool {
  texts = piece.texts()
  piece.start() > found.start
    and texts.has("or")
    and not (found.texts + found.meant).any(word => vocabulary.is_verdict(word))
    and not traits.any(other => other.kind is not :presence and texts.has(other.words[0]))
}

// In "stems hollow, leaves opposite or flowers white", any one of the three will do.
fn may_list_other_traits(piece: Piece, found: Found, traits: [Trait], terms: [Definition]) -> Bool {
  if piece.is_remark or piece.is_attached or piece.start() < found.start { return false }

  for at, word in piece.words {
    if word.text == "or"
        and topic(piece.words[..at], found.first_word, traits, terms) is some(before)
        and topic(piece.words[at + 1..], found.first_word, traits, terms) is some(after)
        and before != after {
      return true
    }
  }

  false
}

// Returns the words of the trait that these words state, or else the part that they name.
fn topic(written: [Word], first_word: Str, traits: [Trait], terms: [Definition]) -> List<Text>? {
  lead = Lead { word: first_word }
  if term_phrase.read(written, traits, :unstated, lead, terms) is :recognized(meaning) {
    return traits[meaning.statement.trait_id].words
  }

  texts = written.map(word => word.text)
  if terms.first_where(known => known.is_mentioned(texts, first_word, traits)) is some(known) {
    return traits[known.meaning.statement.trait_id].words[..1]
  }

  named = try written.first_where(
    word => vocabulary.is_basic_part(word.text) or traits.any(known => known.words[0] == word.text)
  )
  [named.text]
}

// A bare "thorns" may be part of a list that other words deny, as in "lacks hairs, thorns and sap".
fn is_bare(texts: [Text]) -> Bool {
  not texts.any(word => vocabulary.is_verdict(word) or word is "with" | "has" | "have")
}

// Does the statement allow a plant that doesn't have the thing at all?
fn Found.allows_none(self, traits: [Trait]) -> Bool {
  value = match traits[@statement.trait_id].kind {
    :presence => species.absent
    :states(states) => states.find_where(state => state.means_no) else return false
    else => return false
  }

  @statement.allowed.overlaps(Values.only(value))
}

// Could some words of the other statement be meant for this one too?
fn may_share_words(other: Found, found: Found, traits: [Trait], terms: [Definition]) -> Bool {
  if other.clause != found.clause or other.start == found.start { return false }

  is_earlier = other.start < found.start
  stated_trait = traits[found.statement.trait_id]
  match stated_trait.kind {
    // "Without thorns and hollow stems" has no hollow stems, unlike "without thorns, stems hollow".
    :states(_)
        if is_earlier
          and is_bare(found.texts)
          and stated_trait.words.has(found.texts[found.texts.size - 1]) => {
      other.texts.any(word => vocabulary.is_without(word))
    }
    // Neither "without thorns and tendrils" nor "tendrils and thorns absent" has any tendrils.
    :presence if is_bare(found.texts) => {
      // A term such as "Prickles" may be an item of such a list, but "Stems prickly" can't be.
      if found.terms.last() is some(term) and terms[term].describes_part(traits) { return false }

      if is_earlier { return other.may_deny(found) }

      other.allows_none(traits) and vocabulary.is_verdict(other.texts[other.texts.size - 1])
    }
    // "Up to 10 cm long and 5 cm wide" isn't exactly 5 cm wide.
    :measured(unit) if is_earlier and words.is_number(found.texts[0]) => {
      :measured(other_unit) = traits[other.statement.trait_id].kind else return false
      (unit is :count) == (other_unit is :count)
        and found.listed.spans.all(span => span.low == span.high)
        and (other.is_negated or other.listed.spans.any(span => is_open_ended(span)))
    }
    else => false
  }
}

// A term says its own yes or no, so only a word such as "without" reaches it, or reaches out of it.
fn Found.may_deny(self, later: Found) -> Bool {
  if @has_terms() or later.has_terms() {
    if @texts.any(word => vocabulary.is_without(word)) { return true }
  }

  (@is_negated and not later.has_terms()) or @texts.any(word => vocabulary.is_denying_no(word))
}

fn is_open_ended(span: Span) -> Bool { span.low == 0 or span.high == largest }
