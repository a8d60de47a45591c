// Reads "Not as above" and "Otherwise", which say that a plant doesn't fit its pair's first choice.
part of reading

// Reads a pair's second choice. `first` is the reading of its first.
pub fn read_second(text: Str, first: Reading, traits: [Trait], terms: [Definition]) -> Reading {
  // A choice that uses neither wording is read as any other is.
  claim if not refers_above(text) {
    read(text, traits, terms) returns _ and result == read(text, traits, terms)
  }

  if first == Reading {} or not refers_above(text) { return read(text, traits, terms) }

  var reader = Reader.new(text, traits, terms)
  at = reader.unread.find_where(((piece, _)) => not piece.is_remark)
    else panic("the wording is left unread")
  (reference, _) = reader.unread.remove(at)
  (start, end) = (reference.start(), reference.end())
  var reading = reader.finish(traits)
  statement = first.opposite(traits) else {
    reason: Reason = if first.is_wholly_recognized() {
      :joined_first_choice
    } else {
      :unclear_first_choice
    }

    reading.prose.push(Prose { reason, start, end })
    return reading
  }

  opposite = Stated { statement, start, end, terms: [] }
  reader.unread.retain(((piece, _)) => piece.clause > 0 or makes_exception(piece))
  if reader.doubts_opposite(opposite, traits) {
    reading.prose.push(Prose { reason: :qualified, start, end })
  } else {
    reading.stated.insert(0, opposite)
  }

  reading
}

// Returns the statement that a specimen doesn't fit this description. There's none unless all of it
// was recognized, since a herb with no smell doesn't fit "Herb; smells of garlic". Nor is there
// one for "Flowers white and pink", which a plain white flower doesn't fit.
fn Reading.opposite(self, traits: [Trait]) -> Statement? {
  require @stated.all(stated => stated.statement.or_else.is_empty())  // It's a first choice.
  claim (result is not none) == (@is_wholly_recognized() and not @may_mean_all())
  claim if result is some(opposite) {
    every one: Specimen {
      if every trait_id, known in traits { known.can_have(one.value(trait_id)) } {
        opposite.fits(one) == any statement in @said() { not statement.fits(one) }
      }
    }
  }

  if not @is_wholly_recognized() or @may_mean_all() { return none }

  // Failing it in any one trait is enough.
  failures = profile.gather(@statements()).allowed.map((trait_id, allowed) => {
    Condition { trait_id, allowed: traits[trait_id].other_than(allowed) }
  })

  Statement { trait_id: failures[0].trait_id, allowed: failures[0].allowed, or_else: failures[1..] }
}

// Would other words take back any of the opposite's conditions, if it were written in the wording's
// place as a denial such as "not herb"?
fn Reader.doubts_opposite(self, opposite: Stated, traits: [Trait]) -> Bool {
  opposite.statement.conditions().any(condition => {
    statement = Statement { trait_id: condition.trait_id, allowed: condition.allowed }
    denial = Found {
      statement,
      start: opposite.start,
      end: opposite.end,
      terms: [],
      phrases: [],
      clause: 0,
      first_word: "not",
      texts: ["not"],
      meant: [],
      listed: Values {},
      lengths: [],
      is_negated: true,
      is_list: false,
      may_be_of_a_part: false,
    }

    @is_doubtful(denial, traits)
  })
}

// "(rarely a herb)" may take the wording back, but "(a shrub or tree)" or "(see 4)" can't.
fn makes_exception(remark: Piece) -> Bool {
  texts = remark.texts()
  texts[0] == "or"
    or texts.any(
      word => vocabulary.says_how_often(word) or word is "but" | "also" | "except" | "unless"
    )
}

// Is either wording the whole first clause, apart from remarks?
pub fn refers_above(text: Str) -> Bool {
  find_reference(split_pieces(words.split(text))) is not none
}

// Returns the position of the piece that has the wording.
fn find_reference(pieces: [Piece]) -> Size? {
  at = try pieces.find_where(piece => not piece.is_remark)
  is_whole_clause = pieces[at].clause == 0
    and not pieces[at + 1..].any(piece => piece.clause == 0 and not piece.is_remark)
  if is_whole_clause and pieces[at].texts() is ["not", "as", "above"] | ["otherwise"] {
    at
  } else {
    none
  }
}
