// Loads and saves a key, as JSON in which the pairs are numbered from 1, as they're printed.
import io
import json { Json }
import sha256
import ./key { Choice, Destination, Key }

type PairNumber = Size where 1 <= it

data SavedChoice { text: Text, go_to: PairNumber?, plant: Text? }
  where go_to is none or plant is none, "can't have both go_to and plant"

data SavedPair { a: SavedChoice, b: SavedChoice }
data SavedKey { title: Text, pairs: List<SavedPair> }

SavedKey is Json { is_saved = true }

pub data NotAKey { why: Text }
pub data ChangedElsewhere {}

// `key` is what was last loaded or saved. `own_digests` are for the contents that may be replaced:
// those of `key`, and those of any later save that failed, since it may have got through.
pub type KeyFile { pub readonly key: Key, pub readonly exists: Bool, own_digests: List<[u8; 32]> }

// A file that's missing holds a blank key.
pub fn load(path: Path) -> KeyFile {
  contents = io.read(path) catch io.Error { reason: :missing, .. } {
    return KeyFile { key: Key.new(), exists: false, own_digests: [] }
  }

  KeyFile { key: decode(contents), exists: true, own_digests: [sha256.sha256(contents)] }
}

// Fails if someone else has written the file, so that neither's work is overwritten.
pub fn KeyFile.save(edit self, path: Path, edited: Key) {
  claim never uses files except [io.update]
  claim if succeeds { @holds(edited) and io.update returned _ } else { @key == old @key }

  contents = encode(edited).into_bytes()
  digest = sha256.sha256(contents)
  @own_digests.push_unique(digest)
  io.update(path, wait: 1s, had => {
    if had is some(bytes) and not @own_digests.has(sha256.sha256(bytes)) {
      fail ChangedElsewhere {}
    }

    copy contents
  })

  self = KeyFile { key: edited, exists: true, own_digests: [digest] }
}

// After a save has failed, the file may hold either version.
pub fn KeyFile.holds(self, edited: Key) -> Bool { @key == edited and @own_digests.size <= 1 }

pub fn encode(written: Key) -> Text {
  choices = written.choices.map(choice => SavedChoice {
    text: choice.text,
    go_to: if choice.leads_to is :pair(next) { next + 1 } else { none },
    plant: if choice.leads_to is :plant(name) { name } else { none },
  })

  pairs = List.filled_by(written.pair_count(), pair => SavedPair {
    a: choices[2 * pair],
    b: choices[2 * pair + 1],
  })

  json.pretty(json.encode(SavedKey { title: written.title, pairs })) + "\n"
}

fn decode(contents: [u8]) -> Key {
  saved = json.decode_saved<SavedKey>(contents) catch e { fail NotAKey { why: "{e}" } }
  var choices = List<Choice>()
  for pair in saved.pairs {
    for choice in [pair.a, pair.b] {
      choices.push(Choice { text: choice.text, leads_to: destination(choice) })
    }
  }

  Key.of(saved.title, choices) else fail NotAKey {
    why: "it needs a pair, and each go_to has to name a later pair that no other names",
  }
}

fn destination(choice: SavedChoice) -> Destination {
  if choice.go_to is some(number) { return :pair(number - 1) }
  if choice.plant is some(name) { :plant(name) } else { :nowhere }
}
