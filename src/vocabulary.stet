// The lists of words that several rules share, and those that are easily taken for one another,
// with the reason wherever two differ. A list that's like no other stays with its rule, as the
// units do in amounts.stet.
//
// Each function takes a word as `words.split` gives it, in lower case and with no plural "s".
import ./species { Trait }
import ./words

// These two lose their last letter, as a plural does.
const always = words.root("always")
const sometimes = words.root("sometimes")

// Yes and no

pub fn is_yes(word: Str) -> Bool { word is "yes" | "present" | "true" }

// Each of these is a whole answer, in a cell or a description.
pub fn is_no(word: Str) -> Bool { word is "no" | "absent" | "false" | "none" }

// Returns how many of these words, from the first, say no.
pub fn no_size(written: [Text]) -> Size {
  match written {
    [first, "present", ..] if is_not(first) => 2
    [first, ..] if is_no(first) => 1
    else => 0
  }
}

// These say in prose that a part isn't there. Unlike `is_no`, the list only serves to take a
// statement back, so it can have words that are never read as an answer.
pub fn is_absence(word: Str) -> Bool { word is "absent" | "missing" | "wanting" }

// Does the word say whether the plant has something?
pub fn is_verdict(word: Str) -> Bool { word == "present" or is_absence(word) or is_denial(word) }

// Denials

// Any of these denies what follows it in a description, as in "flowers neither white nor pink". The
// other lists of denials are parts of this one.
pub fn is_denial(word: Str) -> Bool {
  is_cell_denial(word) or is_denial_in_name(word) or word == "none"
}

// Fewer words deny a state in a cell. There "none" is itself a state, and "neither" or "lacking"
// may be part of one's name.
pub fn is_cell_denial(word: Str) -> Bool { word is "not" | "never" | "non" | "no" | "without" }

// The cell "lacking hairs" names a state of its own, but not one that's a kind of "hairs".
pub fn is_denial_in_name(word: Str) -> Bool { word is "neither" | "lacking" }

// Only these can be put before any words at all, so only they deny a term, or the word "present".
pub fn is_not(word: Str) -> Bool { word is "not" | "never" }

// These reach over a whole list, even to its states and terms, as in "without thorns and hollow
// stems".
pub fn is_without(word: Str) -> Bool { word is "without" | "lacking" }

// These are both denials and answers. "No thorns" may have been read as the answer, and its "no"
// still reaches the bare trait in "no thorns and tendrils".
pub fn is_denying_no(word: Str) -> Bool { word is "no" | "none" }

// Hedges

// Is this a word such as "usually" or "rarely", which says that something else happens too?
pub fn is_hedge(word: Str) -> Bool {
  word is "usually" | "mostly" | "often" or marks_exception(word)
}

// Does the hedge say that what follows is the less common case?
pub fn marks_exception(word: Str) -> Bool {
  word == sometimes or word is "occasionally" | "rarely" | "seldom"
}

// "Always" is no hedge, since it leaves no other case. It still says how often, as in "not always".
pub fn says_how_often(word: Str) -> Bool { is_hedge(word) or word == always }

// Joining words

// These may begin another statement with no comma before it, as in "shrub with thorns".
pub fn is_joint(word: Str) -> Bool { word is "and" | "with" | "without" }

// A part that's named after one of these doesn't end a list of alternatives, as the leaflets don't
// in "Leaves simple, divided into leaflets or pinnate".
pub fn is_preposition(word: Str) -> Bool { begins_detail(word) or word is "in" | "into" }

// A part that's named after one of these is only a detail, so a term that follows "Leaves hairy at
// the base" is still about the leaves. "In" and "into" are left out, since it may be the leaflets
// that are paired in "Leaves divided into leaflets, in pairs".
pub fn begins_detail(word: Str) -> Bool { word is "with" | "without" | "at" | "on" | "along" }

pub fn is_article(word: Str) -> Bool { is_indefinite_article(word) or word == "the" }

// A term may follow one of these, as in "not a climber", but isn't recognized after "the".
pub fn is_indefinite_article(word: Str) -> Bool { word is "a" | "an" }

// What a cell's alternatives are taken to be. Any cell is first searched for a word for unknown.
pub type Alternatives = unknowns | states | months | yes_or_no | numbers

// Does the word come between two alternatives in a cell? A slash has already become an "or".
pub table separates(word: Str, alternatives: Alternatives) -> Bool {
  "," or ";" or "or" | _                    => true
  // "Between 4 and 6" is one alternative.
  "and"              | :numbers             => false
  "and"              | _                    => true
  // Between months or numbers, it makes a range.
  "to"               | :unknowns or :states => true
  // "White but varies" is unknown, but "solid but not hollow" has to stay whole to be refused.
  "but"              | :unknowns            => true
  // A hedge means more than that to states and to yes or no, so their readers look for it.
  _                  | :unknowns or :months => is_hedge(word)
  _                  | _                    => false
}

// Parts of the plant

// These are parts whatever the species file has. They decide how a heading is understood and what
// a phrase is about, so a word that's added here changes which descriptions are recognized.
pub fn is_basic_part(word: Str) -> Bool {
  word is "leaf" | "leaflet" | "flower" | "petal" | "sepal" | "bract" | "fruit" | "berry" | "seed"
    or word is "pod" | "root" | "bark" | "twig" | "branch" | "shoot" | "thorn" | "spine" | "frond"
    or word is "stalk" | "stem" | "underside" | "tip" | "base" | "vein" | "midrib" | "sheath"
    or word is "bud" | "hair" | "node" | "pith" | "sap" | "lobe" | "spot" | "centre" | "center"
}

// This adds the rarer parts, and whatever the species file describes as it would a part. It's for
// noticing that a clause has turned to something else.
pub fn is_any_part(word: Str, traits: [Trait]) -> Bool {
  is_basic_part(word)
    or word is "spike" | "spikelet" | "inflorescence" | "panicle" | "raceme" | "umbel" | "catkin"
    or word is "head" | "flowerhead" | "plume" | "cone" | "rosette" | "tendril" | "petiole"
    or traits.any(
      known => known.words is [part, "colour" | "shape" | "length" | "width" | "diameter"]
        and part == word
    )
}

// A height that comes after such a part may be the part's. The stems are as tall as the plant.
pub fn is_part_other_than_stem(word: Str, traits: [Trait]) -> Bool {
  word != "stem" and is_any_part(word, traits)
}
