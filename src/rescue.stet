// Keeps a key that can't be saved to its own file, in a new file in the working folder.
import ./key { Key }
import ./key_file { KeyFile }

pub type Rescue { number: Int = 1, file: KeyFile }

pub fn Rescue.new() -> Rescue { Rescue { file: KeyFile.missing() } }

pub fn Rescue.name(self) -> Text { "fieldkey-rescue-{@number}.json" }

fn Rescue.path(self) -> Path { "fieldkey-rescue-{@number}.json" }

// The first save takes the first name that's free, and every later one uses the same file.
pub fn Rescue.save(edit self, edited: Key) {
  claim if succeeds { @file.holds(edited) }
  claim if old @file.exists { @number == old @number and @file.exists }

  // A save that failed may still have made the file.
  while not @file.exists and not @file.is_untouched(@path()) {
    if @file.create(@path(), edited) { return }
    @number += 1
  }

  if not (@file.holds(edited) and @file.is_untouched(@path())) { @file.save(@path(), edited) }
}
