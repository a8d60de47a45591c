import system { FakeDisk }
import ./draft { Draft }
import ./messages
import ./samples { example_key, flora, key_of }

with Fs, Disk, FileInfo, FileControl = FakeDisk.new()

test "any key reads back as it was written" (
  title: Text,
  steps: List<(u8, Text, Text?)>,
  terms: List<Term>,
) {
  var written = Key.new()
  written.title = title
  written.terms = terms
  for (pick, text, plant) in steps {
    choice = pick % written.choices.size
    written.set_text(choice, text)
    if plant is none { _ = written.branch(choice) } else { written.set_ending(choice, plant) }
  }

  expect decode(encode(written).bytes) == written
}

test "what isn't a well-formed key is refused" {
  first = each(`"go_to":0`, `"go_to":1`, `"go_to":3`, `"go_to":2,"plant":"Ivy"`, `"colour":"red"`)
  blank = `{"text":""}`
  text =
    `{"title":"","pairs":[{"a":{"text":"",` + first + `},"b":_},{"a":_,"b":_}]}`.replace("_", blank)
  expect decode(text.bytes) fails NotAKey { .. }
  expect decode(text.replace(first, `"go_to":2`).bytes).pair_count() == 2
  expect decode(each("", "name,habit", `{"title":"","pairs":[]}`).bytes) fails NotAKey { .. }
}

test "of two editors on one file, the later doesn't overwrite the earlier" {
  var mine = load("key.json"), theirs = load("key.json")
  theirs.save("key.json", key_of(["Tree", "Vine"]))
  expect mine.save("key.json", key_of(["Shrub", "Herb"])) fails ChangedElsewhere {}

  theirs.save("key.json", key_of(["Tree", "Herb"]))
  expect load("key.json").key == key_of(["Tree", "Herb"])
}

test "a failed save can be tried again" {
  var file = load("key.json")
  file.save("key.json", key_of(["Tree", "Vine"]))
  simulate(() => file.save("key.json", key_of(["Shrub", "Vine"])) catch _ {})
  expect not file.holds(key_of(["Tree", "Vine"]))
  if file.holds(key_of(["Shrub", "Vine"])) { expect load("key.json").key == file.key }

  file.save("key.json", key_of(["Herb", "Vine"]))
  expect load("key.json").key == key_of(["Herb", "Vine"])
}

test "the example's key is wholly recognized, and has no flags" {
  example = Draft.new(decode(example_key), Frozen.of(flora))
  expect messages.for_key(example) == []
  for choice in 0..example.key.choices.size { expect messages.at_choice(example, choice) == [] }
}

test "a key from before there were terms opens, and is written as it was" {
  expect decode(example_key).terms == [] and encode(decode(example_key)).bytes == example_key
}
