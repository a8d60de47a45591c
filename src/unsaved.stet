// What became of a key that couldn't be saved to its own file.

pub data Unsaved { why: Text, rescue: Rescued }

pub type Rescued = in_file(name: Text) | failed(why: Text)

pub fn Rescued.report(self) -> Text {
  match self {
    :in_file(name) => "The key is rescued in {name}"
    :failed(why) => "The rescue failed too: {why}"
  }
}
