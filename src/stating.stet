// Finds out whether a description can state a trait. If none can, no ending ever contradicts it.
import ./amounts { Length }
import ./months
import ./phrase
import ./reading
import ./species { Trait, TraitId }
import ./values { Values }

// This reads descriptions as a key's are read. A word that's both in the trait's name and in a
// value is taken for just one of them, so it tries several of each.
pub fn can_be_stated(trait_id: TraitId, traits: [Trait]) -> Bool {
  tried = traits[trait_id]
  names: List<Text> = [tried.name, phrase.part_words(tried).join(" "), ""]
  sample_values(tried).any(value => names.any(name => {
    states("{name} {value}", trait_id, traits) or states("{value} {name}", trait_id, traits)
  }))
}

fn states(text: Str, trait_id: TraitId, traits: [Trait]) -> Bool {
  reading.read(text, traits).stated.any(said => said.statement.trait_id == trait_id)
}

fn sample_values(tried: Trait) -> List<Text> {
  // One of these at least isn't in the name.
  numbers = List.filled_by(tried.words.size + 1, number => "{number}")
  match tried.kind {
    :presence => ["present"]
    // A cell's "no scent" makes a state that can only be denied, if the trait is the scent.
    :states(known) => known.flat_map(state => [state.name, "not {state.name}"])
    :months => List.filled_by(12, month => months.show(Values.only(month)))
    :measured(:count) => numbers
    :measured(:other(unit)) => numbers.map(number => "{number} {unit}")
    :measured(:length(_)) =>
      numbers.flat_map(number => Length.all.map(length => "{number} {length.symbol}"))
  }
}
