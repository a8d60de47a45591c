// A key together with its review, which is worked out once for each edit.
import ./key { Key, Term }
import ./profile { Profile, Statement }
import ./reading
import ./review { Review }
import ./species { Species }
import ./terms { Glossary, Refusal }

pub type Draft {
  pub readonly key: Key,
  pub readonly flora: Frozen<Species>,
  pub readonly review: Review,
}
  // The flags that are shown and printed are never those of an earlier version.
  claim @review.is_right_for(@key, @flora.plants)
  claim @review.glossary == Glossary.new(@key.terms, @flora.traits)
  // A choice that uses neither "Not as above" nor "Otherwise" is read by its own words alone.
  claim every at, choice in @key.choices {
    if at % 2 == 0 or not reading.refers_above(choice.text) {
      @review.readings[at] == reading.read(choice.text, @flora.traits, @review.glossary.definitions)
    }
  }
  // "Not as above" always goes by its own pair's first choice, as that now stands.
  claim every at, choice in @key.choices {
    known = @review.glossary.definitions
    if at % 2 == 1 {
      @review.readings[at]
        == reading.read_second(choice.text, @review.readings[at - 1], @flora.traits, known)
    }
  }

pub fn Draft.new(take written: Key, take flora: Frozen<Species>) -> Draft {
  Draft { review: Review.new(written, flora.value), key: written, flora }
}

// Returns what the path to the choice states, and what the choice has begun to state before the
// caret, which is a byte offset in its text.
pub fn Draft.stated_at(self, choice: Size, caret: Size) -> List<Statement> {
  claim every statement: Statement {
    result.has(statement) == any step in @key.path_to(choice) {
      any stated in @review.readings[step].stated {
        stated.statement == statement and (step != choice or stated.start < caret)
      }
    }
  }

  path = @key.path_to(choice)
  begun = @review.readings[choice].stated.filter(stated => stated.start < caret)
  review.stated_along(path[..path.size - 1], @review.readings)
    + begun.map(stated => stated.statement)
}

// Returns the terms that would now be refused, as when the species file has changed.
pub fn Draft.ignored_terms(self) -> List<(Term, Refusal)> {
  var ignored = List<(Term, Refusal)>()
  for at, term in @key.terms {
    if @review.glossary.refusals[at] is some(refusal) { ignored.push((term, refusal)) }
  }

  ignored
}

// Counts the choices in which the term is recognized.
pub fn Draft.use_count(self, term: Term) -> Int {
  position = @review.glossary.definitions.find_where(known => known.term == term) else return 0
  @review.readings.count(read => read.stated.any(stated => stated.terms.has(position)))
}

// Writes what the profile says, with an item for each trait, and for each "or" between traits.
pub fn Draft.describe(self, gathered: Profile) -> List<Text> {
  traits = @flora.traits
  gathered.allowed.map((trait_id, allowed) => traits[trait_id].describe(allowed))
    + gathered.eithers.map(either => {
      either.map(one => traits[one.trait_id].describe(one.allowed)).join(", or ")
    })
}

// Writes what the statements add up to.
pub fn Draft.summary(self, statements: [Statement]) -> List<Text> {
  @describe(profile.gather(statements))
}
