// A key's pairs of choices, in the order that they're numbered, and where each choice leads.
//
// Pairs and choices are known by their positions from 0. Pair `n` is printed as `n + 1`, and has
// the choices `2 * n` and `2 * n + 1`.

// An ending names its plant, so a key outlasts any edit to the species file.
pub type Destination = nowhere | pair(Size) | plant(Text)

pub data Choice { text: Text = "", leads_to: Destination = :nowhere }

// The author's own words for something, such as "Leaves in pairs" for "Leaves opposite". It's kept
// as it was written, so it too outlasts any edit to the species file.
pub data Term { words: Text, meaning: Text }

pub type Key { pub title: Text, pub readonly choices: List<Choice>, pub terms: List<Term> }
  claim is_well_formed(@choices)

// There are only whole pairs. A choice can only lead to a later pair, so nobody goes round in a
// circle, and no two lead to the same one, so each choice has one path.
pub spec fn is_well_formed(choices: [Choice]) -> Bool {
  choices.size >= 2 and choices.size % 2 == 0 and every at, choice in choices {
    if choice.leads_to is :pair(next) {
      at / 2 < next < choices.size / 2 and every other in 0..choices.size {
        other == at or choices[other].leads_to != choice.leads_to
      }
    }
  }
}

pub fn Key.new() -> Key {
  Key { title: "", choices: [Choice {}, Choice {}], terms: [] }
}

// Returns none if the choices aren't well formed.
pub fn Key.of(title: Str, take choices: List<Choice>, take terms: List<Term> = []) -> Key? {
  claim (result is not none) == is_well_formed(choices)
  claim if result is some(made) {
    made.title == title and made.choices == choices and made.terms == terms
  }

  if choices.size < 2 or choices.size % 2 == 1 { return none }
  for at, choice in choices {
    :pair(next) = choice.leads_to else continue
    if not at / 2 < next < choices.size / 2 { return none }
    if choices[..at].any(other => other.leads_to == choice.leads_to) { return none }
  }

  Key { title, choices, terms }
}

// Returns "1a" for the first choice, and then "1b", "2a" and so on.
pub fn label(choice: Size) -> Text { "{choice / 2 + 1}{if choice % 2 == 0 { "a" } else { "b" }}" }

// Returns the other choice of the same pair.
pub fn partner(choice: Size) -> Size {
  if choice % 2 == 0 { choice + 1 } else { choice - 1 }
}

pub fn Key.pair_count(self) -> Size { @choices.size / 2 }

pub fn Key.set_text(edit self, choice: Size, text: Str) { @choices[choice].text = text }

// Ends the choice at a plant, or nowhere. A pair that it led to stays in the key, unattached.
pub fn Key.set_ending(edit self, choice: Size, plant: Text?) {
  @choices[choice].leads_to = if plant is some(name) { :plant(name) } else { :nowhere }
}

// Returns the choice that leads to the pair, if any does.
pub fn Key.choice_leading_to(self, pair: Size) -> Size? {
  require pair < @pair_count()
  claim if result is some(choice) {
    choice < 2 * pair and @choices[choice].leads_to == :pair(pair)
  } else {
    every choice in @choices { choice.leads_to != :pair(pair) }
  }

  @choices[..2 * pair].find_last_where(choice => choice.leads_to == :pair(pair))
}

// No choice leads to an unattached pair, and it isn't where the key starts.
pub fn Key.is_unattached(self, pair: Size) -> Bool { pair > 0 and @choice_leading_to(pair) is none }

// The choices that a reader makes on the way to the pair.
pub spec fn way_to(choices: [Choice], pair: Int) -> [Int] {
  claim every step in result { 0 <= step < 2 * pair and step < choices.size }
  decreases max(pair, 0)

  if not 0 <= 2 * pair <= choices.size { return [] }
  from = choices[..2 * pair].find_last_where(
    choice => choice.leads_to is :pair(next) and next == pair
  ) else return []
  way_to(choices, from / 2) + [from]
}

// The way to a pair depends only on the links to it and to earlier pairs.
pub proof fn same_links_make_the_same_way(a: [Choice], b: [Choice], pair: Int) {
  require 0 <= 2 * pair <= min(a.size, b.size)
  require every at in 0..2 * pair {
    a[at].leads_to == b[at].leads_to or (skips(a[at], pair) and skips(b[at], pair))
  }

  claim way_to(a, pair) == way_to(b, pair)
  decreases pair

  if way_to(a, pair).last() is some(from) { same_links_make_the_same_way(a, b, from / 2) }
}

// The choice leads to neither this pair nor an earlier one.
pub spec fn skips(choice: Choice, pair: Int) -> Bool {
  not (choice.leads_to is :pair(next) and next <= pair)
}

// Returns the choices that a reader makes on the way to this one, which comes last.
pub fn Key.path_to(self, choice: Size) -> List<Size> {
  require choice < @choices.size
  claim result == way_to(@choices, choice / 2) + [choice]
  claim result.last() == choice and every step in result { step < @choices.size }
  claim every at in 1..result.size { @choices[result[at - 1]].leads_to == :pair(result[at] / 2) }
  claim every other in @choices { other.leads_to != :pair(result[0] / 2) }
  claim every step in result[..result.size - 1] { step < choice }

  var path: List<Size> = [choice]
  while @choice_leading_to(path[0] / 2) is some(step) {
    invariant way_to(@choices, path[0] / 2) + path == way_to(@choices, choice / 2) + [choice]
    decreases path[0]

    path.insert(0, step)
  }

  path
}

// What a destination is called once a pair has been inserted at `inserted`.
pub spec fn is_renumbered(before: Destination, after: Destination, inserted: Size) -> Bool {
  if before is :pair(was) {
    after is :pair(now) and now == if was < inserted { was } else { was + 1 }
  } else {
    after == before
  }
}

// Where a choice is once a pair has been inserted at `inserted`.
pub spec fn moved(choice: Int, inserted: Size) -> Int {
  if choice < 2 * inserted { choice } else { choice + 2 }
}

// Inserts a blank pair that nothing leads to, and renumbers those after it.
pub fn Key.insert_pair(edit self, position: Size) {
  require position <= @pair_count()
  claim @title == old @title and @choices.size == (old @choices).size + 2
  claim @choices[2 * position] == Choice {} and @choices[2 * position + 1] == Choice {}
  claim every choice in @choices { choice.leads_to != :pair(position) }
  claim every at, before in old @choices {
    @choices[moved(at, position)].text == before.text
      and is_renumbered(before.leads_to, @choices[moved(at, position)].leads_to, position)
  }

  // Whatever the numbers now are, a reader who follows a choice finds the same two descriptions.
  claim every at, before in old @choices {
    if before.leads_to is :pair(was) {
      @choices[moved(at, position)].leads_to is :pair(now)
        and @choices[2 * now].text == (old @choices)[2 * was].text
        and @choices[2 * now + 1].text == (old @choices)[2 * was + 1].text
    }
  }

  for edit choice in @choices {
    if choice.leads_to is :pair(next) and next >= position { choice.leads_to = :pair(next + 1) }
  }

  @choices.insert(2 * position, Choice {})
  @choices.insert(2 * position, Choice {})
}

// Has the choice lead to a new pair, and returns that pair. If the choice led somewhere, the new
// pair's first choice now leads there.
pub fn Key.branch(edit self, choice: Size) -> Size {
  require choice < @choices.size
  claim @choices.size == (old @choices).size + 2 and choice / 2 < result < @pair_count()
  claim @choices[choice].leads_to == :pair(result)
  claim every at, before in old @choices {
    @choices[moved(at, result)].text == before.text
      and is_renumbered(
        before.leads_to,
        @choices[if at == choice { 2 * result } else { moved(at, result) }].leads_to,
        result,
      )
  }

  position = @position_for_branch(choice)
  @insert_pair(position)
  @choices[2 * position].leads_to = replace(edit @choices[choice].leads_to, :pair(position))
  position
}

// Keeps the key in reading order, in which all that follows a first choice comes before what
// follows the second.
fn Key.position_for_branch(self, choice: Size) -> Size {
  require choice < @choices.size
  claim choice / 2 < result <= @pair_count()
  claim if @choices[choice].leads_to is :pair(next) { result == next }

  if @choices[choice].leads_to is :pair(next) { return next }

  var last: Size = choice / 2, at = 2 * last
  while at / 2 <= last and choice % 2 == 1 {
    if @choices[at].leads_to is :pair(next) { last = max(last, next) }
    at += 1
  }

  last + 1
}

// The choice that led to the pair then leads nowhere, and the pairs that it led to stay in the key.
pub fn Key.remove_pair(edit self, position: Size) {
  require position < @pair_count() and @pair_count() > 1
  claim @choices.size == (old @choices).size - 2
  claim every at, after in @choices {
    before = (old @choices)[moved(at, position)]
    after.text == before.text
      and if before.leads_to == :pair(position) {
        after.leads_to is :nowhere
      } else {
        is_renumbered(after.leads_to, before.leads_to, position)
      }
  }

  @choices.remove_range(2 * position, 2 * position + 2)
  for edit choice in @choices {
    :pair(next) = choice.leads_to else continue
    if next == position { choice.leads_to = :nowhere }
    if next > position { choice.leads_to = :pair(next - 1) }
  }
}

// Returns the pairs that `attach` takes for this choice: those that nothing leads to, apart from
// the one that the choice's own path starts at.
pub fn Key.attachable_pairs(self, choice: Size) -> List<Size> {
  own_start = @path_to(choice)[0] / 2
  pairs: List<Size> = List.filled_by(@pair_count(), pair => pair)
  pairs.filter(pair => pair != own_start and @choice_leading_to(pair) is none)
}

// Has the choice lead to the pair, and renumbers the key in reading order. If that was the first
// pair, the key now starts where the choice's path does. Returns the choice's new position.
pub fn Key.attach(edit self, choice: Size, pair: Size) -> Size {
  require @attachable_pairs(choice).has(pair)

  start = if pair == 0 { @path_to(choice)[0] / 2 } else { 0 }
  var linked = @choices
  linked[choice].leads_to = :pair(pair)

  order = reading_order(linked, start)
  var new_position: List<Size> = List.filled(order.size, 0)
  for now, was in order { new_position[was] = now }

  var renumbered = order.flat_map(was => copy linked[2 * was..2 * was + 2])
  for edit moved_choice in renumbered {
    if moved_choice.leads_to is :pair(was) { moved_choice.leads_to = :pair(new_position[was]) }
  }

  self = Key.of(@title, renumbered, @terms) else panic("reading order puts a pair after its choice")
  2 * new_position[choice / 2] + choice % 2
}

// Lists `start` and all that it leads to, and then does the same for each unattached pair.
fn reading_order(choices: [Choice], start: Size) -> List<Size> {
  var order = List<Size>(), waiting = List<Size>()
  for pair in reverse 0..choices.size / 2 {
    if pair != start and choices.all(choice => choice.leads_to != :pair(pair)) {
      waiting.push(pair)
    }
  }

  waiting.push(start)
  while waiting.pop() is some(pair) {
    order.push(pair)
    for choice in reverse choices[2 * pair..2 * pair + 2] {
      if choice.leads_to is :pair(next) { waiting.push(next) }
    }
  }

  order
}
