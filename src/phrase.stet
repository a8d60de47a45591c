// Recognizes one phrase, such as "leaves not opposite", as a statement about one trait.
//
// A wrong reading would strike off the wrong plants, so a phrase is recognized only if every word
// of it is understood, and just one trait fits.
import ./amounts { Unit }
import ./months
import ./profile { Statement }
import ./species { State, Trait, TraitId }
import ./values { Value, Values }
import ./vocabulary
import ./words { Word }

// What the clause has been talking about, as "Leaves opposite, 5 cm long" goes on about leaves.
pub type Subject = unstated | part(List<Text>) | unknown

// `listed` has the values as they were written, without their kinds or what's between two lengths.
// `lengths` is as in an Amount. `subject` is for the next phrase. `terms` are those that it uses,
// as positions among the key's definitions.
pub data Meaning {
  statement: Statement,
  listed: Values,
  lengths: List<Value?>,
  is_negated: Bool,
  subject: Subject,
  terms: List<Size> = [],
}

pub type Outcome = recognized(Meaning) | ambiguous(List<TraitId>) | unrecognized

// How a phrase reads for one trait. `named` has those words of the trait's name that it uses.
data Fit {
  named: List<Text> = [],
  allowed: Values = Values {},
  lengths: List<Value?> = [],
  is_negated: Bool = false,
}

const presence_states: List<State> = [
  State { name: "absent", words: ["absent"] },
  State { name: "present", words: ["present"] },
]

pub fn read(written: [Word], traits: [Trait], subject: Subject) -> Outcome {
  texts = written.map(word => word.text)
  about: Subject = if texts.has("plant") { :unstated } else { subject }
  var fits = List<(TraitId, Fit)>()
  for trait_id, candidate in traits {
    fit = fit_to(written, texts, candidate) else continue
    if is_about(candidate, fit, about) and not may_be_of_a_part(candidate, traits, about) {
      fits.push((trait_id, fit))
    }
  }

  exact = fits.filter(((trait_id, fit)) => traits[trait_id].words.all(word => fit.named.has(word)))
  best = if exact.is_empty() { fits } else { exact }
  if best.is_empty() { return :unrecognized }
  if best.size > 1 { return :ambiguous(best.map(((trait_id, _)) => trait_id)) }

  (trait_id, fit) = best[0]
  found = traits[trait_id]
  meant = amounts.with_between(found.with_kinds(fit.allowed), fit.lengths)
  allowed = if fit.is_negated { found.other_than(meant) } else { meant }
  names_part = fit.named.has(found.words[0]) and found.words[0] is not "height" | "length" | "width"
  :recognized(Meaning {
    statement: Statement { trait_id, allowed },
    listed: fit.allowed,
    lengths: fit.lengths,
    is_negated: fit.is_negated,
    subject: if names_part { :part(part_words(found)) } else { about },
  })
}

// Keeps "Stems hollow, hairy" from being taken for hairy leaves.
fn is_about(candidate: Trait, fit: Fit, subject: Subject) -> Bool {
  unnamed = part_words(candidate).filter(word => not fit.named.has(word))
  if unnamed.is_empty() { return true }

  match subject {
    :part(part) =>
      unnamed.all(word => part.has(word)) and part.all(word => candidate.words.has(word))
    // A state of the whole plant can stand by itself, as "Shrub" does. That of a part can't, since
    // "Green, glossy leaves" isn't about flowers.
    :unstated => {
      is_bare_state = candidate.kind is :states(_) | :months and fit.named.is_empty()
      is_bare_state and not candidate.words.any(word => vocabulary.is_basic_part(word))
    }
    :unknown => false
  }
}

// Could this measurement of the whole plant be a part's instead, as in "Leaves oval, 2 cm wide"?
fn may_be_of_a_part(candidate: Trait, traits: [Trait], subject: Subject) -> Bool {
  if subject is :unstated { return false }

  match candidate.words {
    // "Stems hollow, over 2 m tall" is the plant's height, if the file has no other.
    ["height"] => traits.count(other => other.words.has("height")) > 1
    [word] => word is "length" | "width" | "diameter" | "size"
    else => false
  }
}

// Returns the words of the trait's name that can't be left out. "Leaves oval" will do for the leaf
// shape, but "Leaves red" isn't about the leaf stalk.
pub fn part_words(of_trait: Trait) -> List<Text> {
  last = of_trait.words.size - 1
  is_whole =
    last == 0 or of_trait.kind is :presence or vocabulary.is_basic_part(of_trait.words[last])
  copy of_trait.words[..if is_whole { last + 1 } else { last }]
}

// Do the words give the whole plant's height, without saying that it's the plant's?
pub fn assumes_whole_height(written: [Text], stated: Trait) -> Bool {
  stated.kind is :measured(_)
    and stated.words is ["height", ..]
      | ["max" | "maximum" | "mature" | "overall" | "total", "height"]
    and not written.any(word => word is "plant" | "height")
}

fn fit_to(written: [Word], texts: [Text], candidate: Trait) -> Fit? {
  match candidate.kind {
    :months => fit_months(months.texts(written), candidate)
    :measured(unit) => fit_amount(written, texts, candidate, unit)
    :states(states) => {
      fit = try fit_states(texts, candidate, states)
      if fit.allowed.is_empty() { none } else { fit }
    }
    // "With thorns" says that they're present.
    :presence => {
      // The "no." in "thorns: no. and so smooth" was taken for "number".
      if texts.has("number") and not candidate.name.contains("number") { return none }

      var fit = try fit_states(texts, candidate, presence_states)
      if fit.named.is_empty() and fit.allowed.is_empty() { return none }
      if fit.allowed.is_empty() { fit.allowed = Values.only(species.present) }
      fit
    }
  }
}

fn fit_states(written: [Text], candidate: Trait, states: [State]) -> Fit? {
  var fit = Fit {}, at: Size = 0, needs_or = false
  while at < written.size {
    if next_state(written[at..], candidate, states) is some((value, size))
        and (fit.is_negated or not is_only_a_name(states[value], candidate)) {
      if needs_or { return none }

      // "Not woody or climbing" denies both, but "non-woody or climbing" doesn't.
      if not fit.allowed.is_empty() and written[..at].has("non") and not fit.named.has("non") {
        return none
      }

      fit.allowed = fit.allowed.union(Values.only(value))
      needs_or = true
      at += size
      continue
    }

    if needs_or and written[at] is "or" | "nor" | "to" {
      needs_or = false
    } else if not fit.take_word(written[at], candidate, fit.allowed.is_empty()) {
      return none
    }

    at += 1
  }

  if needs_or or fit.allowed.is_empty() { fit } else { none }
}

// The cell "no scent" makes "scent" a state, but in "Flower scent sweet" it still names the trait.
fn is_only_a_name(state: State, candidate: Trait) -> Bool {
  state.is_only_denied and state.words.all(word => candidate.words.has(word))
}

// Returns the state that these words begin with, and how many of them name it.
fn next_state(written: [Text], candidate: Trait, states: [State]) -> (Size, Size)? {
  if longest_state(written, states) is some(value) { return (value, states[value].words.size) }

  size = vocabulary.no_size(written)
  if size == 0 or candidate.words.has(written[0]) { return none }

  // The "no" is a state in "no thorns or curved thorns", but denies one in "no curved thorns".
  end = written.find("or") else written.size
  for at in size..end {
    if longest_state(written[at..], states) is not none { return none }
  }

  (try states.find_where(state => state.means_no), size)
}

fn longest_state(written: [Text], states: [State]) -> Size? {
  var best: Size? = none, best_size = 0
  for value, state in states {
    if state.words.size > best_size and written.first_items(state.words.size) == state.words {
      (best, best_size) = (value, state.words.size)
    }
  }

  best
}

fn fit_months(written: [Text], candidate: Trait) -> Fit? {
  var fit = Fit {}, season = List<Text>()
  for word in written {
    if months.named(word) is not none or (not season.is_empty() and word is "or" | "nor" | "to") {
      season.push(word)
    } else if not fit.take_word(word, candidate, season.is_empty()) {
      return none
    }
  }

  Fit { ..fit, allowed: try months.read(season, needs_or: true) }
}

fn fit_amount(written: [Word], texts: [Text], candidate: Trait, unit: Unit) -> Fit? {
  // "Stems shorter than 1 m" isn't about their diameter.
  if texts.has("shorter") and not candidate.words.any(word => word is "length" | "height") {
    return none
  }

  if unit is :count and has_doubtful_no(texts, candidate) { return none }

  var fit = Fit {}, amount = List<Text>()
  for at, word in texts {
    // The dash in "Petals - 5" doesn't mean "up to".
    if written[at].is_spaced_dash and amount.is_empty() and not fit.named.is_empty() { continue }

    // "Longer" is both the name of a trait and a comparison.
    is_taken = fit.take_word(word, candidate, amount.is_empty())
    if not is_taken and dimension(word) != word { return none }
    if not is_taken or amounts.is_comparison(word) { amount.push(word) }
  }

  // A width has to be called one, since "Stems over 2 m" isn't about their diameter.
  if candidate.words.any(word => is_crosswise(word) and not fit.named.has(word)) { return none }

  alternatives = try amounts.read(amount, unit, needs_unit: true)
  Fit { ..fit, allowed: alternatives.listed, lengths: alternatives.lengths }
}

// With no stop after it, "no" may still be short for "number". It denies only a comparison, as in
// "no more than 4 petals", and not even that if the trait is called "Petal no".
fn has_doubtful_no(written: [Text], counted: Trait) -> Bool {
  at = written.find("no") else return false
  is_before_comparison = written.get(at + 1) is some(next) and amounts.is_comparison(next)
  if counted.words.has("no") { is_before_comparison } else { not is_before_comparison }
}

// Takes a word that isn't part of the value. Returns false if it has no place in the phrase.
fn Fit.take_word(edit self, word: Str, candidate: Trait, is_before_value: Bool) -> Bool {
  if candidate.words.first_where(name => name == word or name == dimension(word)) is some(name) {
    @named.push(name)
  } else if vocabulary.is_denial(word) and is_before_value and not @is_negated {
    @is_negated = true
  } else {
    return is_filler(word)
  }

  true
}

table dimension(word: Str) -> Str {
  "long" or "longer"                       => "length"
  "tall" or "taller" or "high" or "higher" => "height"
  "wide" or "wider" or "narrower" or "broad" or "across" => "width"
  else                                     => word
}

pub fn is_crosswise(word: Str) -> Bool {
  dimension(word) is "width" | "breadth" | "thickness" | "thick" | "diameter" | "diam" | "girth"
}

// Do the words leave out which way a part is measured, where the file also has its width?
pub fn may_be_crosswise(written: [Text], measured: Trait, traits: [Trait]) -> Bool {
  last = measured.words.size - 1
  measured.kind is :measured(:length(_))
    and not written.any(
      word => word == "shorter" or word == measured.words[last] or dimension(word) != word
    )
    and traits.any(other => {
      other.words.size == last + 1
        and other.words[..last] == measured.words[..last]
        and is_crosswise(other.words[last])
    })
}

// "2 cm wide" plainly isn't about a length or a count, but may be about a diameter or a size.
pub fn names_other_dimension(written: [Text], measured: Trait) -> Bool {
  has_dimension = measured.words.any(word => word is "length" | "height" | "width")
  if not has_dimension and measured.kind is not :measured(:count) { return false }

  dimensions = written.filter(word => dimension(word) != word)
  not dimensions.is_empty()
    and not dimensions.any(word => measured.words.has(Text(dimension(word))))
}

fn is_filler(word: Str) -> Bool {
  vocabulary.is_article(word)
    or word is "is" | "are" | "has" | "have" | "with" | "of" | "either" | "plant" | "number"
      | "count"
}
