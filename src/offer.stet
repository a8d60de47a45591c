// What the editor offers to write for the user at a choice.
import ./contrast { Sides, divide, dividing_is_clean }
import ./draft { Draft }
import ./key { Key, is_renumbered, moved, partner, same_links_make_the_same_way, way_to }
import ./profile
import ./reading { Reading }
import ./review { own_fork, said_along }
import ./suggest { Suggestion }

pub type Offer =
  // The choice and its partner are both blank.
  | this_pair(Suggestion)
  // The choice is blank, and this text is the opposite of what its partner states.
  | opposite(Text)
  // This divides the plants that the choice leaves possible.
  | next_pair(Suggestion)

pub fn at_choice(written: Draft, choice: Size) -> Offer? {
  // A volunteer obeys every word of the partner, so an opposite has to answer all but its remarks.
  claim if result is some(:opposite(_)) {
    every prose in written.review.readings[partner(choice)].prose { prose.reason is :remark }
  }

  // A plain white flower would fit neither "Flowers white and pink" nor "not white or pink".
  claim if result is some(:opposite(_)) {
    every stated in written.review.readings[partner(choice)].stated { not stated.may_mean_all }
  }

  (flora, terms) = (written.flora.value, written.review.glossary.definitions)
  path = written.key.path_to(choice)
  if not written.key.choices[choice].text.is_blank() {
    stated = review.stated_along(path, written.review.readings)
    return :next_pair(try suggest.best(flora, stated, terms))
  }

  if written.key.choices[partner(choice)].text.is_blank() {
    before = review.stated_along(path[..path.size - 1], written.review.readings)
    return :this_pair(try suggest.best(flora, before, terms))
  }

  // Writing the first choice would change what "Not as above" says.
  if reading.refers_above(written.key.choices[partner(choice)].text) { return none }

  // The opposite of two statements is that either fails, which only "Not as above" can state.
  other = written.review.readings[partner(choice)]
  [statement] = other.statements() else return none
  if other.prose.any(prose => prose.reason is not :remark) or other.may_mean_all() { return none }

  [opposite] = contrast.opposites(statement, flora) else return none
  :opposite(try suggest.wording(opposite, flora, terms))
}

// A next pair can only be added to a choice that leads nowhere.
pub fn Offer.can_be_taken(self, written: Draft, choice: Size) -> Bool {
  self is not :next_pair(_) or written.key.choices[choice].leads_to is :nowhere
}

// Returns the key with the offer written in, and the choice that should have the caret.
pub fn Offer.taken(self, written: Draft, choice: Size) -> (Draft, Size) {
  require choice < written.key.choices.size and @can_be_taken(written, choice)
  proved require at_choice(written, choice) == self
  claim result.1 < result.0.key.choices.size
  claim own_fork(result.0.key, result.1 / 2, result.0.review.readings)
    .is_clean(result.0.flora.plants)
  claim identical(result.0.flora, written.flora)

  // No choice that already led somewhere is redirected.
  claim every at, before in written.key.choices {
    before.leads_to is :nowhere
      or if self is :next_pair(_) {
        is_renumbered(
          before.leads_to,
          result.0.key.choices[moved(at, result.1 / 2)].leads_to,
          result.1 / 2,
        )
      } else {
        result.0.key.choices[at].leads_to == before.leads_to
      }
  }

  var edited = written.key
  (first, texts): (Size, List<Text>) = match self {
    :this_pair(found) => (choice - choice % 2, [found.first.text, found.second.text])
    :opposite(text) => (choice, [text])
    :next_pair(found) => (2 * edited.branch(choice), [found.first.text, found.second.text])
  }

  for offset, text in texts { edited.set_text(first + offset, text) }
  caret = add_endings(edit edited, first, first + texts.size, written)
  made = Draft.new(edited, written.flora)

  // The path to the pair says what it did when the offer was worked out.
  spec pair = first / 2
  spec way = way_to(written.key.choices, choice / 2)
  spec (was, now) = (written.review.readings, made.review.readings)
  spec plants = written.flora.plants
  proof same_links_make_the_same_way(written.key.choices, made.key.choices, choice / 2)
  prove every at in 0..2 * pair {
    if at % 2 == 0 { now[at] == was[at] }
  }

  prove every at in 0..2 * pair { now[at] == was[at] }
  proof same_readings_say_the_same(
    way + if self is :next_pair(_) { [choice] } else { [] },
    was,
    now,
  )

  // So the offer's words divide the same plants, whichever kind of offer it is.
  prove caret / 2 == pair
  prove said_along([2 * pair], now) == now[2 * pair].said()
  prove said_along([2 * pair + 1], now) == now[2 * pair + 1].said()
  prove made.review.glossary.definitions == written.review.glossary.definitions
  prove not reading.refers_above(made.key.choices[2 * pair + 1].text)
  prove if self is :opposite(_) { now[partner(choice)] == was[partner(choice)] }
  spec sides = own_fork(made.key, pair, now)
  prove if self is :next_pair(_) { way_to(made.key.choices, pair) == way + [choice] }
  prove if self is :next_pair(_) { sides.is_clean(plants) }
  prove if self is :this_pair(_) { sides.is_clean(plants) }
  prove if self is :opposite(_) { sides.first.size == 1 and sides.second.size == 1 }
  prove if self is :opposite(_) {
    divide(plants, sides.before, sides.first[0], sides.second[0])
  }

  prove if self is :opposite(_) { sides.is_clean(plants) } by {
    dividing_is_clean(plants, sides.before, sides.first[0], sides.second[0])
  }

  (made, caret)
}

proof fn same_readings_say_the_same(path: [Int], was: [Reading], now: [Reading]) {
  require every step in path {
    0 <= step < min(was.size, now.size) and now[step] == was[step]
  }

  claim said_along(path, now) == said_along(path, was)
}

// Ends each of these choices that leads nowhere and leaves one plant. Returns the first that still
// leads nowhere, or else the first.
fn add_endings(edit edited: Key, first: Size, end: Size, written: Draft) -> Size {
  require first < end <= edited.choices.size
  claim first <= result < end
  claim edited.choices.size == (old edited).choices.size
  claim every at, before in (old edited).choices {
    edited.choices[at].text == before.text
      and ((at >= first and before.leads_to is :nowhere)
        or edited.choices[at].leads_to == before.leads_to)
  }

  flora = written.flora.value
  readings = review.read_choices(edited, flora, written.review.glossary.definitions)
  var caret = first
  for at in reverse first..end {
    if edited.choices[at].leads_to is not :nowhere { continue }
    match profile.possible_plants(flora.plants, review.stated_along(edited.path_to(at), readings)) {
      [only] => edited.set_ending(at, flora.plants[only].name)
      else => caret = at
    }
  }

  caret
}
