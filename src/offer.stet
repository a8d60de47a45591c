// What the editor offers to write for the user at a choice.
import ./contrast
import ./draft { Draft }
import ./key { Key, partner }
import ./profile
import ./review
import ./suggest { Suggestion }

pub type Offer =
  // The choice and its partner are both blank.
  | this_pair(Suggestion)
  // The choice is blank, and this text is the opposite of what its partner states.
  | opposite(Text)
  // This divides the plants that the choice leaves possible.
  | next_pair(Suggestion)

pub fn at_choice(written: Draft, choice: Size) -> Offer? {
  path = written.stated_at(choice, written.key.choices[choice].text.size)
  if not written.key.choices[choice].text.is_blank() {
    return :next_pair(try suggest.best(written.flora.value, path))
  }

  if written.key.choices[partner(choice)].text.is_blank() {
    return :this_pair(try suggest.best(written.flora.value, path))
  }

  // The opposite of two statements is that either fails, which a description can't state.
  [statement] = written.review.readings[partner(choice)].statements() else return none
  :opposite(
    try suggest.wording(contrast.opposite(statement, written.flora.value), written.flora.value)
  )
}

// A next pair can only be added to a choice that leads nowhere.
pub fn Offer.can_be_taken(self, written: Draft, choice: Size) -> Bool {
  self is not :next_pair(_) or written.key.choices[choice].leads_to is :nowhere
}

// Returns the key with the offer written in, and the choice that should have the caret.
pub fn Offer.taken(self, written: Draft, choice: Size) -> (Key, Size) {
  require @can_be_taken(written, choice)

  var edited = written.key
  (first, texts): (Size, List<Text>) = match self {
    :this_pair(found) => (choice - choice % 2, [found.first.text, found.second.text])
    :opposite(text) => (choice, [text])
    :next_pair(found) => (2 * edited.branch(choice), [found.first.text, found.second.text])
  }

  for offset, text in texts { edited.set_text(first + offset, text) }

  // A new choice that leaves one plant ends at it, and the caret goes to the first that doesn't.
  readings = review.read_choices(edited, written.flora.value)
  var caret = first
  for at in reverse first..first + texts.size {
    if edited.choices[at].leads_to is not :nowhere { continue }
    match profile.possible_plants(
      written.flora.plants,
      review.stated_along(edited.path_to(at), readings),
    ) {
      [only] => edited.set_ending(at, written.flora.plants[only].name)
      else => caret = at
    }
  }

  (edited, caret)
}
