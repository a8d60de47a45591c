// Writes each choice as its label, its text and where it leads, as in "1a x>2".
fn outline(key: Key) -> Text {
  var parts = List<Text>()
  for at, choice in key.choices {
    parts.push(match choice.leads_to {
      :nowhere => "{label(at)} {choice.text}"
      :pair(next) => "{label(at)} {choice.text}>{next + 1}"
      :plant(name) => "{label(at)} {choice.text}={name}"
    })
  }

  parts.map(part => Text(part.trim())).join(", ")
}

fn three_pairs() -> Key {
  var key = Key.new()
  _ = key.branch(1)
  _ = key.branch(0)
  for at, text in ["p", "q", "r", "s", "t", "u"] { key.set_text(at, text) }
  key.set_ending(2, "Ivy")
  key
}

expect outline(three_pairs()) == "1a p>2, 1b q>3, 2a r=Ivy, 2b s, 3a t, 3b u"
expect three_pairs().path_to(5) == [1, 5]

test "an inserted pair renumbers the rest, and the choices follow" {
  var key = three_pairs()
  key.insert_pair(2)
  expect outline(key) == "1a p>2, 1b q>4, 2a r=Ivy, 2b s, 3a, 3b, 4a t, 4b u"
  expect key.is_unattached(2) and not key.is_unattached(each(0, 1, 3))
}

test "a branch takes over the destination of its choice" {
  var key = three_pairs()
  expect key.branch(2) == 2 and key.branch(1) == 3
  expect outline(key) == "1a p>2, 1b q>4, 2a r>3, 2b s, 3a =Ivy, 3b, 4a >5, 4b, 5a t, 5b u"
}

// Returns the pairs in the order that a reader who tries every choice meets them.
fn visited_from(key: Key, pair: Size) -> List<Size> {
  var visited: List<Size> = [pair]
  for choice in key.choices[2 * pair..2 * pair + 2] {
    if choice.leads_to is :pair(next) { visited += visited_from(key, next) }
  }

  visited
}

test "branches keep the key in reading order" (picks: List<u8>) {
  var key = Key.new()
  for pick in picks { _ = key.branch(pick % key.choices.size) }
  expect visited_from(key, 0) == List.filled_by(key.pair_count(), pair => pair)
}

test "removing a pair leaves what it led to unattached" {
  var key = three_pairs()
  _ = key.branch(0)
  key.remove_pair(1)
  expect outline(key) == "1a p, 1b q>3, 2a r=Ivy, 2b s, 3a t, 3b u" and key.is_unattached(1)
}

test "a branch can move to a later choice" {
  var key = three_pairs()
  key.set_ending(0, none)
  expect key.attachable_pairs(5) == [1] and key.attach(5, 1) == 3
  expect outline(key) == "1a p, 1b q>2, 2a t, 2b u>3, 3a r=Ivy, 3b s"
}

test "a new pair can become the start" {
  var key = three_pairs()
  key.insert_pair(3)
  expect key.attachable_pairs(6) == [0] and key.attach(6, 0) == 0
  expect outline(key) == "1a >2, 1b, 2a p>3, 2b q>4, 3a r=Ivy, 3b s, 4a t, 4b u"
}

test "choices that loop, meet or lead off the end aren't a key" {
  (blank, to_second) = (Choice {}, Choice { leads_to: :pair(1) })
  expect Key.of("", [to_second, blank, blank, blank]) is not none
  expect Key.of("", [blank, blank, to_second, blank]) is none
  expect Key.of("", [to_second, to_second, blank, blank]) is none
  expect Key.of("", [to_second, blank]) is none
  expect Key.of("", [blank, blank, blank]) is none and Key.of("", []) is none
}

// Says where each choice leads, by the texts, which don't depend on the numbering.
fn links(key: Key) -> Map<Text, Text> {
  Map.of(key.choices, choice => {
    (choice.text, if choice.leads_to is :pair(next) { key.choices[2 * next].text } else { "" })
  })
}

test "attaching changes one link, however it renumbers" (picks: List<(u8, Bool)>, a: u8, b: u8) {
  var key = Key.new()
  for (pick, is_attached) in picks {
    if is_attached {
      _ = key.branch(pick % key.choices.size)
    } else {
      key.insert_pair(pick % (key.pair_count() + 1))
    }
  }

  key.insert_pair(key.pair_count())
  for at in 0..key.choices.size { key.set_text(at, "was {at}") }
  choice = a % key.choices.size
  pairs = key.attachable_pairs(choice)
  pair = pairs[b % pairs.size]

  var expected = links(key)
  expected["was {choice}"] = "was {2 * pair}"
  now = key.attach(choice, pair)
  expect links(key) == expected and key.choices[now].text == "was {choice}"
}

test "the terms stay, however the pairs are rearranged" {
  terms: List<Term> = [Term { words: "Climber", meaning: "Vine" }]
  var key = three_pairs()
  key.terms = terms
  _ = key.branch(2)
  key.insert_pair(4)
  _ = key.attach(3, 4)
  key.remove_pair(1)
  expect key.terms == terms
}
