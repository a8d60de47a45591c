// Loads and saves a key, as JSON in which the pairs are numbered from 1, as they're printed.
import io
import json { Json }
import sha256
import ./key { Choice, Destination, Key, Term }

type PairNumber = Size where 1 <= it

data SavedChoice { text: Text, go_to: PairNumber?, plant: Text? }
  where go_to is none or plant is none, "can't have both go_to and plant"

data SavedPair { a: SavedChoice, b: SavedChoice }
data SavedTerm { words: Text, meaning: Text }

// A key with no terms leaves them out, so that older versions of the program still open it.
data SavedKey { title: Text, pairs: List<SavedPair>, terms: List<SavedTerm>? }

SavedKey is Json { is_saved = true }

pub data NotAKey { why: Text }
pub data ChangedElsewhere {}

// `key` is what was last loaded or saved. `own_digests` are for the contents that may be replaced:
// those of `key`, and those of any later save that failed, since it may have got through.
pub type KeyFile { pub readonly key: Key, pub readonly exists: Bool, own_digests: List<[u8; 32]> }

// A file that's missing holds a blank key.
pub fn KeyFile.missing() -> KeyFile { KeyFile { key: Key.new(), exists: false, own_digests: [] } }

pub fn load(path: Path) -> KeyFile {
  contents = io.read(path) catch io.Error { reason: :missing, .. } { return KeyFile.missing() }
  KeyFile { key: decode(contents), exists: true, own_digests: [sha256.sha256(contents)] }
}

// Fails if someone else has written the file, so that neither's work is overwritten.
pub fn KeyFile.save(edit self, path: Path, edited: Key) {
  claim never uses files except [io.update]
  claim if succeeds { @holds(edited) and io.update returned _ } else { @key == old @key }
  claim if old @exists { @exists }

  contents = encode(edited).into_bytes()
  digest = sha256.sha256(contents)
  @own_digests.push_unique(digest)
  io.update(path, wait: 1s, had => {
    if had is some(bytes) and not @own_digests.has(sha256.sha256(bytes)) {
      fail ChangedElsewhere {}
    }

    copy contents
  })

  self = KeyFile { key: edited, exists: true, own_digests: [digest] }
}

// Saves to a new file. Returns false if anything has that name, even a copy of this key.
pub fn KeyFile.create(edit self, path: Path, edited: Key) -> Bool {
  claim never uses files except [files.read, io.save_new]
  claim if succeeds and result { @holds(edited) and io.save_new returned _ }

  if io.exists(path) {
    self = KeyFile.missing()
    return false
  }

  contents = encode(edited).into_bytes()
  digest = sha256.sha256(contents)
  @own_digests.push_unique(digest)
  io.save_new(path, contents, wait: 1s) catch io.Error { reason: :exists, .. } {
    self = KeyFile.missing()
    return false
  }

  self = KeyFile { key: edited, exists: true, own_digests: [digest] }
  true
}

// After a save has failed, the file may hold either version.
pub fn KeyFile.holds(self, edited: Key) -> Bool {
  @key == edited and @own_digests.size <= if @exists { 1 } else { 0 }
}

// Is the file there, with contents that were loaded or saved here?
pub fn KeyFile.is_untouched(self, path: Path) -> Bool {
  if @own_digests.is_empty() { return false }

  contents = io.read(path) catch io.Error { reason: :missing, .. } { return false }
  @own_digests.has(sha256.sha256(contents))
}

// Has the file been changed, made or removed by someone else?
pub fn KeyFile.is_changed(self, path: Path) -> Bool {
  if @exists { not @is_untouched(path) } else { io.exists(path) }
}

pub fn encode(written: Key) -> Text {
  choices = written.choices.map(choice => SavedChoice {
    text: choice.text,
    go_to: if choice.leads_to is :pair(next) { next + 1 } else { none },
    plant: if choice.leads_to is :plant(name) { name } else { none },
  })

  pairs = List.filled_by(written.pair_count(), pair => SavedPair {
    a: choices[2 * pair],
    b: choices[2 * pair + 1],
  })

  terms = written.terms.map(term => SavedTerm { words: term.words, meaning: term.meaning })
  saved = SavedKey {
    title: written.title,
    pairs,
    terms: if terms.is_empty() { none } else { terms },
  }

  json.pretty(json.encode(saved)) + "\n"
}

fn decode(contents: [u8]) -> Key {
  saved = json.decode_saved<SavedKey>(contents) catch e { fail NotAKey { why: "{e}" } }
  var choices = List<Choice>()
  for pair in saved.pairs {
    for choice in [pair.a, pair.b] {
      choices.push(Choice { text: choice.text, leads_to: destination(choice) })
    }
  }

  terms = (saved.terms else []).map(term => Term { words: term.words, meaning: term.meaning })
  Key.of(saved.title, choices, terms) else fail NotAKey {
    why: "it needs a pair, and each go_to has to name a later pair that no other names",
  }
}

fn destination(choice: SavedChoice) -> Destination {
  if choice.go_to is some(number) { return :pair(number - 1) }
  if choice.plant is some(name) { :plant(name) } else { :nowhere }
}
