// Decides which of a key's terms can be used with this species file, and what each one states.
import ./key { Term }
import ./phrase { Meaning }
import ./profile { Statement, all_allow, could_be, gets_past, is_known_to_fail }
import ./reading { Reading }
import ./species { Plant, Trait }
import ./specimen { Specimen }
import ./term_phrase { Definition }
import ./values { Values }
import ./words

pub table Refusal      | why: Str {
  no_words             | "its words are empty"
  punctuated           | "its words have a comma, a semicolon, a full stop or a bracket"
  repeated             | "its words are another term's"
  already_recognized   | "its words are recognized without terms"
  words_refer_above    | "its words are kept for a pair's second choice"
  meaning_refers_above | "its meaning depends on a pair's first choice"
  unrecognized_meaning | "its meaning isn't wholly recognized without terms"
  several_traits       | "its meaning states more than one trait"
}

pub fn Refusal.is_of_words(self) -> Bool {
  self is not :meaning_refers_above | :unrecognized_meaning | :several_traits
}

pub data Glossary {
  // These are for the terms that can be used, in the key's order.
  definitions: List<Definition> = [],
  // This has an item for each of the key's terms. One that would be refused is ignored.
  refusals: List<Refusal?> = [],
}

pub fn Glossary.new(terms: [Term], traits: [Trait]) -> Glossary {
  claim result.refusals.size == terms.size
  claim every at, term in terms {
    result.refusals[at] is not none or any known in result.definitions { known.term == term }
  }

  claim every known in result.definitions {
    terms.has(known.term)
      and stands_for(known.meaning.statement, reading.read(known.term.meaning, traits))
  }

  var tally = Map<List<Text>, Int>(), made = Glossary {}
  for term in terms { tally.increment(words.texts(term.words)) }
  for term in terms {
    meant = reading.read(term.meaning, traits)
    is_repeated = tally[words.texts(term.words)] > 1
    refusal =
      words_refusal(term.words, is_repeated, traits) else meaning_refusal(term.meaning, meant)
    if refusal is none {
      made.definitions.push(
        define(term, made.definitions.size, combined(meant), meant.may_mean_all(), traits)
      )
    }

    made.refusals.push(refusal)
  }

  made
}

// All of the meaning was recognized, but for its remarks, and the statement allows just what it
// does.
pub spec fn stands_for(statement: Statement, meant: Reading) -> Bool {
  meant.stated.size > 0
    and (every said in meant.said() + [statement] { said.or_else.is_empty() })
    and (every prose in meant.prose { prose.reason is :remark })
    and every trait_id: Int, value: Int {
      all_allow([statement], trait_id, value) == all_allow(meant.said(), trait_id, value)
    }
}

// Whatever else a path states, a term leaves just the plants that its meaning would.
pub proof fn a_term_rules_out_what_its_meaning_does(
  statement: Statement,
  meant: Reading,
  others: [Statement],
  plant: Plant,
) {
  require stands_for(statement, meant)
  claim could_be(plant, others + [statement]) == could_be(plant, others + meant.said())

  prove every one: Specimen {
    is_known_to_fail(plant, one, [statement]) == is_known_to_fail(plant, one, meant.said())
  }
}

fn words_refusal(text: Str, is_repeated: Bool, traits: [Trait]) -> Refusal? {
  if text.bytes.any(byte => byte is ',' | ';' | '.' | '(' | ')' | '[' | ']') { return :punctuated }
  if words.split(text).is_empty() { return :no_words }
  if reading.refers_above(text) { return :words_refer_above }
  if is_repeated { return :repeated }
  if reading.read(text, traits).is_wholly_recognized() { :already_recognized } else { none }
}

fn meaning_refusal(text: Str, meant: Reading) -> Refusal? {
  if not meant.is_wholly_recognized() {
    return if reading.refers_above(text) { :meaning_refers_above } else { :unrecognized_meaning }
  }

  if states_one_trait(meant) { none } else { :several_traits }
}

fn states_one_trait(meant: Reading) -> Bool {
  meant.stated.all(stated => {
    stated.statement.trait_id == meant.stated[0].statement.trait_id
      and stated.statement.or_else.is_empty()
  })
}

fn define(
  term: Term,
  position: Size,
  take statement: Statement,
  may_mean_all: Bool,
  traits: [Trait],
) -> Definition {
  claim result.term == term and result.meaning.statement == statement

  written = words.texts(term.words)
  listing = reading.listing(term.meaning, traits)
  subject = term_phrase.subject_after(written, traits[statement.trait_id], traits)
  Definition {
    term,
    words: written,
    meant: listing.texts,
    meaning: Meaning {
      listed: listing.listed else statement.allowed,
      lengths: listing.lengths,
      statement,
      is_negated: false,
      subject,
      terms: [position],
    },
    may_mean_all,
  }
}

// Makes one statement of a meaning such as "Leaves over 5 cm, under 10 cm".
fn combined(meant: Reading) -> Statement {
  claim if meant.is_wholly_recognized() and states_one_trait(meant) { stands_for(result, meant) }

  statements = meant.statements()
  trait_id = statements[0].trait_id
  allowed = profile.gather(statements).narrow(trait_id, statements[0].allowed)

  // The union puts the spans in order, so that `==` can tell if two statements say the same.
  Statement { trait_id, allowed: allowed.union(Values {}) }
}
