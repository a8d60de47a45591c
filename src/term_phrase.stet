// Recognizes a phrase in the author's own terms, such as "leaves in pairs".
import ./key { Term }
import ./phrase { Meaning, Outcome, Subject }
import ./species { Trait }
import ./words { Word }

// A term that can be used. `words` are its own, and `meant` are those of its meaning's last phrase.
pub data Definition { term: Term, words: List<Text>, meant: List<Text>, meaning: Meaning }
  where words.size > 0

// Returns what later phrases are about, once a term with these words has stated the trait.
pub fn subject_after(written: [Text], stated: Trait, traits: [Trait]) -> Subject {
  if written.find_where(word => phrase.names_part(word, traits)) is some(first) {
    rest = written[first..]
    return :part(
      rest[..rest.find_where(word => not phrase.names_part(word, traits)) else rest.size]
    )
  }

  if written.has("plant") or not phrase.names_part(stated.words[0], traits) { return :unstated }

  // "Blooms snowy" is about the flowers, but "Canes prickly" isn't about the thorns.
  if stated.kind is :presence { :unknown } else { :part(phrase.part_words(stated)) }
}

// Reads a phrase that may or may not use terms.
pub fn read(written: [Word], traits: [Trait], subject: Subject, terms: [Definition]) -> Outcome {
  if terms.is_empty() { return phrase.read(written, traits, subject) }

  texts = written.map(word => word.text)
  if terms.first_where(known => known.words == texts) is some(known) {
    return :recognized(known.meaning)
  }

  phrase.read(written, traits, subject)
}
