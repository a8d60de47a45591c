// Gathers a column's states, and finds which are kinds of others, as "finely toothed" is of
// "toothed".
import ./cell_states
import ./cells { Cell }
import ./species { State }
import ./values { Values }
import ./vocabulary

// Returns the states that the cells name, in the order that they're first met, except that a
// state's kinds come right after it. That makes them one span of values, however many there are.
pub fn column_states(column: [Cell]) -> List<State> {
  var states = List<State>()
  for cell in column {
    for one in cell.states() {
      if one.find_in(states) is some(value) {
        if one.is_denied {
          states[value].is_ever_denied = true
        } else {
          states[value].is_only_denied = false
        }
      } else {
        states.push(State {
          name: one.name,
          words: one.texts(),
          is_only_denied: one.is_denied,
          is_ever_denied: one.is_denied,
          means_no: one.texts() == cell_states.no_words,
        })
      }
    }
  }

  ordered = states.sorted_by(state => lineage(state, states))
  ordered.map(general => {
    var kinds = Values {}
    for value, state in ordered {
      if is_kind_of(state.words, general.words) { kinds = kinds.union(Values.only(value)) }
    }

    State { ..general, kinds }
  })
}

// Returns the positions of the state and of those that it's a kind of, the most general first.
fn lineage(state: State, states: [State]) -> List<Size> {
  var found = List<Size>()
  for at, other in states {
    if other.words == state.words or is_kind_of(state.words, other.words) { found.push(at) }
  }

  found.sorted_by(at => states[at].words.size)
}

// "Yellow-green" is a kind of "green", and not of "yellow". "Lacking sap" plainly has no sap.
fn is_kind_of(state: [Text], general: [Text]) -> Bool {
  state.size > general.size
    and cell_states.as_state(state.last_items(general.size)) == general
    and not state[..state.size - general.size].any(word => vocabulary.is_denial_in_name(word))
}
