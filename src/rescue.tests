import io
import system { FakeDisk }
import ./samples { key_of }

with Fs, Disk, FileInfo, FileControl = FakeDisk.new()

const first = key_of(["Shrub", ""])
const second = key_of(["Shrub with thorns", ""])

fn rescue_files() -> List<Text> {
  Fs.files.keys().filter(name => name.starts_with("fieldkey-rescue-")).sorted()
}

test "however the disk fails, one file is made, and an earlier one with the same key is left" {
  io.save("fieldkey-rescue-1.json", key_file.encode(first))
  var file = Rescue.new()
  simulate(
    () => for edited in [first, first, second] {
      file.save(edited) catch _ {}
    }
  )

  file.save(second)
  expect rescue_files() == ["fieldkey-rescue-1.json", "fieldkey-rescue-2.json"]
  expect key_file.load("fieldkey-rescue-1.json").key == first
  expect key_file.load("fieldkey-rescue-2.json").key == second
}

test "a name that's taken after a failed rescue is passed over" {
  var file = Rescue.new()
  Fs.free_bytes = 0
  expect file.save(first) fails io.Error { reason: :full, .. }

  Fs.free_bytes = 1_000_000
  io.save("fieldkey-rescue-1.json", "theirs")
  file.save(first)
  expect file.name() == "fieldkey-rescue-2.json"
  expect io.read_text("fieldkey-rescue-1.json") == "theirs"
}

test "a rescue file that's removed is made again" {
  var file = Rescue.new()
  file.save(first)
  io.remove("fieldkey-rescue-1.json")
  file.save(first)
  expect key_file.load("fieldkey-rescue-1.json").key == first
}
