// Writes each choice as its label, its text and where it leads, as in "1a x>2".
fn outline(key: Key) -> Text {
  var parts = List<Text>()
  for at, choice in key.choices {
    parts.push(match choice.leads_to {
      :nowhere => "{label(at)} {choice.text}"
      :pair(next) => "{label(at)} {choice.text}>{next + 1}"
      :plant(name) => "{label(at)} {choice.text}={name}"
    })
  }

  parts.map(part => Text(part.trim())).join(", ")
}

fn three_pairs() -> Key {
  var key = Key.new()
  _ = key.branch(1)
  _ = key.branch(0)
  for at, text in ["p", "q", "r", "s", "t", "u"] { key.set_text(at, text) }
  key.set_ending(2, "Ivy")
  key
}

expect outline(three_pairs()) == "1a p>2, 1b q>3, 2a r=Ivy, 2b s, 3a t, 3b u"
expect three_pairs().path_to(5) == [1, 5]

test "an inserted pair renumbers the rest, and the choices follow" {
  var key = three_pairs()
  key.insert_pair(2)
  expect outline(key) == "1a p>2, 1b q>4, 2a r=Ivy, 2b s, 3a, 3b, 4a t, 4b u"
  expect key.is_unattached(2) and not key.is_unattached(each(0, 1, 3))
}

test "a branch takes over the destination of its choice" {
  var key = three_pairs()
  expect key.branch(2) == 2 and key.branch(1) == 3
  expect outline(key) == "1a p>2, 1b q>4, 2a r>3, 2b s, 3a =Ivy, 3b, 4a >5, 4b, 5a t, 5b u"
}

// Returns the pairs in the order that a reader who tries every choice meets them.
fn visited_from(key: Key, pair: Size) -> List<Size> {
  var visited: List<Size> = [pair]
  for choice in key.choices[2 * pair..2 * pair + 2] {
    if choice.leads_to is :pair(next) { visited += visited_from(key, next) }
  }

  visited
}

test "branches keep the key in reading order" (picks: List<u8>) {
  var key = Key.new()
  for pick in picks { _ = key.branch(pick % key.choices.size) }
  expect visited_from(key, 0) == List.filled_by(key.pair_count(), pair => pair)
}
