// Decides whether the words around a statement may take it back, so that it rules nothing out.
part of reading

fn Reader.is_doubtful(self, found: Found, traits: [Trait]) -> Bool {
  @unread.any(((piece, _)) => {
    aside = @aside(piece, found, traits)
    aside.may_qualify() and not aside.restates_term()
  }) or @found.any(other => may_share_words(other, found, traits, @terms))
}

// Some unread words, beside a statement that they may take back.
type Aside {
  piece: read Piece,
  texts: List<Text>,
  found: read Found,
  // The words come straight after the statement, and name no other part of the plant.
  goes_on: Bool,
  traits: [Trait],
  terms: [Definition],
}

// Could the words allow something that the statement doesn't? Each example follows a statement such
// as "Flowers white", "Thorns" or "Petals 5".
fn Aside.may_qualify(self) -> Bool {
  if @sets_condition() { return true }  // "unless young"
  if not @is_near() { return false }

  @only_hedges()  // "but not always"
    or @may_list_other_traits()  // "leaves opposite or stems hollow"
    or @may_name_term()          // "lower leaves in pairs"
    or @may_make_exception()     // "rarely lots"
    or @may_give_other_value()   // "six in gardens"
    or @may_list_bare_trait()    // "spines or prickles"
    or @may_widen_number()       // "and up"
}

fn Reader.aside(self, piece: Piece, found: Found, traits: [Trait]) -> Aside {
  texts = piece.texts()
  goes_on = @comes_next(piece, found) and not names_other_part(texts, found, traits, @terms)
  Aside { piece, texts, found, goes_on, traits, terms: @terms }
}

// Is there nothing but remarks between the statement and the piece?
fn Reader.comes_next(self, piece: Piece, found: Found) -> Bool {
  (from, to) = (found.start, piece.start())
  from <= to
    and not @found.any(other => from < other.start < to)
    and not @unread.any(((other, _)) => not other.is_remark and from < other.start() < to)
}

fn names_other_part(texts: [Text], found: Found, traits: [Trait], terms: [Definition]) -> Bool {
  // A term such as "Stems prickly" may name another part than its trait does.
  own_words = traits[found.statement.trait_id].words
    + found.terms.flat_map(term => terms[term].words)
    + mentioned_terms(texts, found, traits, terms).flat_map(known => known.words)

  // "Filled with pith" is still about the stems.
  texts[..texts.find("with") else texts.size].any(
    word => vocabulary.is_basic_part(word) and not own_words.has(word)
  )
}

// Returns the terms for the statement's trait that these unread words may speak of.
fn mentioned_terms(
  texts: [Text],
  found: Found,
  traits: [Trait],
  terms: [Definition],
) -> List<Definition> {
  terms.filter(known => {
    known.meaning.statement.trait_id == found.statement.trait_id
      and known.is_mentioned(texts, found.first_word, traits)
  })
}

fn Aside.stated_trait(self) -> read Trait { @traits[@found.statement.trait_id] }

fn Aside.is_in_same_clause(self) -> Bool { @piece.clause == @found.clause }

// A condition or an "or" may be about any of the description, however far away it is.
fn Aside.sets_condition(self) -> Bool {
  @texts[0] is "or" | "unless" | "except"
    or (@texts[0] is "if" | "when" | "otherwise" | "else" and not @piece.is_remark)
}

// Words in another clause matter only if they go on from the statement, or have a hedge.
fn Aside.is_near(self) -> Bool {
  @is_in_same_clause() or @goes_on or @texts.any(word => vocabulary.is_hedge(word))
}

// In "Flowers white (usually)", there's nothing else for the words to be about.
fn Aside.only_hedges(self) -> Bool {
  @texts.all(word => vocabulary.says_how_often(word) or vocabulary.is_denial(word) or word == "but")
}

// In "stems hollow, leaves opposite or flowers white", any one of the three will do.
fn Aside.may_list_other_traits(self) -> Bool {
  if not @is_in_same_clause() or @piece.start() < @found.start { return false }
  if @piece.is_remark or @piece.is_attached { return false }

  for at, word in @texts {
    if word == "or"
        and topic(@piece.words[..at], @found.first_word, @traits, @terms) is some(before)
        and topic(@piece.words[at + 1..], @found.first_word, @traits, @terms) is some(after)
        and before != after {
      return true
    }
  }

  false
}

// Returns the words of the trait that these words state, or else the part that they name.
fn topic(written: [Word], first_word: Str, traits: [Trait], terms: [Definition]) -> List<Text>? {
  lead = Lead { word: first_word }
  if term_phrase.read(written, traits, :unstated, lead, terms) is :recognized(meaning) {
    return traits[meaning.statement.trait_id].words
  }

  texts = written.map(word => word.text)
  if terms.first_where(known => known.is_mentioned(texts, first_word, traits)) is some(known) {
    return traits[known.meaning.statement.trait_id].words[..1]
  }

  named = try written.first_where(
    word => vocabulary.is_basic_part(word.text) or traits.any(known => known.words[0] == word.text)
  )
  [named.text]
}

// Could the words bring in a term that the statement doesn't allow, or cast doubt on one that it
// does?
fn Aside.may_name_term(self) -> Bool {
  mentioned_terms(@texts, @found, @traits, @terms).any(known => {
    // "Vine (a climber on other plants)" is still a vine.
    not @piece.is_remark
      or @texts.any(word => vocabulary.is_hedge(word) or vocabulary.is_denial(word) or word == "or")
      or not known.meaning.statement.allowed.without(@found.statement.allowed).is_empty()
  })
}

// Could the words go on to a value that the editor has no word for, as in "Petals 5, rarely lots"?
fn Aside.may_make_exception(self) -> Bool {
  if not @goes_on { return false }

  is_marked = @texts.any(word => vocabulary.marks_exception(word))
  :states(states) = @stated_trait().kind else return is_marked

  // Only a record such as "not hollow" allows a state that no cell names.
  (is_marked or @texts.has("or")) and states.any(state => state.is_ever_denied)
}

// Do the words have what looks like a value of the statement's trait, as "turning pink" does?
fn Aside.may_give_other_value(self) -> Bool {
  stated = @stated_trait()
  match stated.kind {
    :states(states) => states.any(state => may_name(@texts, state))
    :months =>
      @texts.any(word => months.named(word) is not none or (@goes_on and is_time_of_year(word)))
    :presence => @texts.any(word => vocabulary.is_verdict(word) or means_without(word, stated))
    :measured(_) =>
      @texts.split_where(word => word is "and" | "with").any(part => may_measure(part, stated))
  }
}

fn may_name(texts: [Text], state: State) -> Bool {
  if state.means_no {
    return texts.any(word => vocabulary.is_no(word) or word == "present")
  }

  state.words.all(word => texts.has(word))
}

fn may_measure(texts: [Text], measured: Trait) -> Bool {
  texts.any(
    word => words.is_number(word) or amounts.is_comparison(word) or spells_amount(word, measured)
  ) and not phrase.names_other_dimension(texts, measured)
}

// Is the word part of an amount that has no digits, such as "six" or "two metres"?
fn spells_amount(word: Str, measured: Trait) -> Bool {
  if word is "half" | "twice" | "double" { return true }
  if measured.kind is not :measured(:count) {
    return word != "in" and amounts.length_named(word) is not none
  }

  word is "one" | "two" | "three" | "four" | "five" | "six" | "seven" | "eight" | "nine" | "ten"
    or word is "eleven" | "twelve" | "dozen" | "twenty" | "few" | "several" | "many" | "numerous"
    or word is "zero" | "none"
    or vocabulary.is_absence(word)
}

fn is_time_of_year(word: Str) -> Bool {
  word is "spring" | "summer" | "autumn" | "fall" | "winter" | "frost" | "year"
    or word is "earlier" | "later" | "onward"
}

// Is the word one such as "thornless"?
fn means_without(word: Str, had: Trait) -> Bool {
  word == "unarmed" or (word.strip_suffix("less") is some(lacked) and had.words.has(Text(lacked)))
}

// Could a yes-or-no trait be one item of a list that these words deny, or make alternatives of?
fn Aside.may_list_bare_trait(self) -> Bool {
  if @stated_trait().kind is not :presence { return false }

  own = @found.texts + @found.meant
  if @is_in_same_clause() and not @piece.is_remark and is_bare(own) { return true }

  // In "with thorns, spines or prickles", the thorns are one of three alternatives.
  @piece.start() > @found.start
    and @texts.has("or")
    and not own.any(word => vocabulary.is_verdict(word))
    and not @traits.any(other => other.kind is not :presence and @texts.has(other.words[0]))
}

// A bare "thorns" may be part of a list that other words deny, as in "lacks hairs, thorns and sap".
fn is_bare(texts: [Text]) -> Bool {
  not texts.any(word => vocabulary.is_verdict(word) or word is "with" | "has" | "have")
}

// Could the words make a number just a limit or a guess, as in "18 cm and up" or "5 (approx)"?
fn Aside.may_widen_number(self) -> Bool {
  if @stated_trait().kind is not :measured(_) { return false }
  if widens(@texts[@texts.size - 1], :last) { return true }

  // More words may follow, as in "and up long". But "and wider below" is about another dimension,
  // and "and up to 2 cm wide" has a number of its own.
  [first, second, ..] = @texts else return false
  next = @texts[2..].first_where(word => word is not "to" | "than")
  ((first == "and" and widens(second, :after_and)) or (first == "at" and widens(second, :after_at)))
    and not phrase.names_other_dimension([second], @stated_trait())
    and not (next is some(word) and words.is_number(word))
}

// Where a word is in its piece: at the end, or just after an "and" or an "at" that begins it.
type Place = last | after_and | after_at

table widens(word: Str, place: Place) -> Bool {
  "up" or "upward"                         | :last or :after_and => true
  "least" or "most"                        | :last or :after_at  => true
  "onward" or "beyond" or "down" or "downward" | :after_and      => true
  "min" or "minimum" or "max" or "maximum" | :last               => true
  "about" or "approx" or "approximately" or "roughly" | :last    => true
  // "5, sometimes absent" goes down to none.
  _                                        | :last               => vocabulary.is_absence(word)
  _                                        | :after_and          => amounts.is_comparison(word)
  _                                        | :after_at           => false
}

// Is this a remark that only says the statement again, in terms or out of them, as in "Leaves in
// pairs (opposite)" or "Leaves alternate (not in pairs)"?
fn Aside.restates_term(self) -> Bool {
  if not @piece.is_remark or @terms.is_empty() { return false }

  stated = @found.statement
  subject: Subject = :part(phrase.part_words(@stated_trait()))
  lead = Lead { word: @found.first_word }
  :recognized(remark) =
    term_phrase.read(@piece.words, @traits, subject, lead, @terms) else return false
  said = remark.statement.allowed
  difference = if remark.is_negated {
    stated.allowed.without(said)
  } else {
    said.without(stated.allowed)
  }

  (@found.has_terms() or not remark.terms.is_empty())
    and remark.statement.trait_id == stated.trait_id
    and difference.is_empty()
}

fn Found.has_terms(self) -> Bool { not @terms.is_empty() }

// Does the statement allow a plant that doesn't have the thing at all?
fn Found.allows_none(self, traits: [Trait]) -> Bool {
  value = match traits[@statement.trait_id].kind {
    :presence => species.absent
    :states(states) => states.find_where(state => state.means_no) else return false
    else => return false
  }

  @statement.allowed.overlaps(Values.only(value))
}

// Could some words of the other statement be meant for this one too?
fn may_share_words(other: Found, found: Found, traits: [Trait], terms: [Definition]) -> Bool {
  if other.clause != found.clause or other.start == found.start { return false }

  is_earlier = other.start < found.start
  stated_trait = traits[found.statement.trait_id]
  match stated_trait.kind {
    // "Without thorns and hollow stems" has no hollow stems, unlike "without thorns, stems hollow".
    :states(_)
        if is_earlier
          and is_bare(found.texts)
          and stated_trait.words.has(found.texts[found.texts.size - 1]) => {
      other.texts.any(word => vocabulary.is_without(word))
    }
    // Neither "without thorns and tendrils" nor "tendrils and thorns absent" has any tendrils.
    :presence if is_bare(found.texts) => {
      // A term such as "Prickles" may be an item of such a list, but "Stems prickly" can't be.
      if found.terms.last() is some(term) and terms[term].describes_part(traits) { return false }

      if is_earlier { return other.may_deny(found) }

      other.allows_none(traits) and vocabulary.is_verdict(other.texts[other.texts.size - 1])
    }
    // "Up to 10 cm long and 5 cm wide" isn't exactly 5 cm wide.
    :measured(unit) if is_earlier and words.is_number(found.texts[0]) => {
      :measured(other_unit) = traits[other.statement.trait_id].kind else return false
      (unit is :count) == (other_unit is :count)
        and found.listed.spans.all(span => span.low == span.high)
        and (other.is_negated or other.listed.spans.any(span => is_open_ended(span)))
    }
    else => false
  }
}

// A term says its own yes or no, so only a word such as "without" reaches it, or reaches out of it.
fn Found.may_deny(self, later: Found) -> Bool {
  if @has_terms() or later.has_terms() {
    if @texts.any(word => vocabulary.is_without(word)) { return true }
  }

  (@is_negated and not later.has_terms()) or @texts.any(word => vocabulary.is_denying_no(word))
}

fn is_open_ended(span: Span) -> Bool { span.low == 0 or span.high == largest }
