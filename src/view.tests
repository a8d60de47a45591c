// A Session runs the view with no terminal.
import ./key { Key }
import ./samples { flora, key_of }

const up = "\x1b[A"
const down = "\x1b[B"
const left = "\x1b[D"

type Screen { state: App, session: ui.Session }

fn Screen.new(take written: Key = Key.new(), size: (Int, Int) = (80, 24)) -> Screen {
  Screen { state: App.new(written, flora), session: ui.Session.new(size) }
}

fn Screen.frame(edit self) -> tui.Frame {
  @session.render((edit provider) => with ui.View = edit provider { show(edit @state, "") })
}

// Returns the text on the screen after these keys are typed.
fn Screen.press(edit self, keys: Str) -> Text {
  @session.send_keys(keys)
  @frame().text()
}

fn Screen.texts(self) -> List<Text> { @state.draft.key.choices.map(choice => choice.text) }

test "each choice is edited in place" {
  var screen = Screen()
  shown = screen.press("Shrb{left}u{down}Vine{down}s{up}{up}s")

  // The caret has a cell of its own.
  expect shown.contains("1a Shrubs  ...") and shown.contains("1b Vines ...")
}

test "a description stays on one line" {
  var screen = Screen()
  _ = screen.press("a\x1b[200~b\r\nc\x1b[201~\nd")
  expect screen.texts() == ["ab cd", ""]
}

test "recognized words stand out" {
  var screen = Screen(key_of(["Shrub; pretty", ""]))
  runs = screen.frame().runs().flat_map(row => row)
  expect runs.filter(run => run.style == Style { color: :cyan }).map(run => run.text) == ["Shrub"]
}

test "the caret stays in view in a long key" {
  var written = Key.new()
  for pair in 0..40 { _ = written.branch(2 * pair + 1) }
  var screen = Screen(written)
  shown = screen.press("\x1b[6~".repeat(9) + "last")
  expect shown.contains("41b last") and not shown.contains(" 1a ")
}

test "the possible plants follow the typing, and the caret" {
  var screen = Screen()
  expect screen.press("Shru").contains("Possible: 12 of 12")
  expect screen.press("b").contains("Possible: 3 of 12")

  shown = screen.press("; no thorns")
  expect shown.contains("Possible: 1 of 12") and shown.contains("│Amur honeysuckle")
  expect shown.contains("│habit shrub") and shown.contains("│thorns absent")
  expect screen.press(left.repeat(9)).contains("Possible: 3 of 12")
}

test "a plant whose trait is unknown stays, and says so" {
  var screen = Screen()
  expect screen.press("Stems hollow").contains("Garlic mustard stem?")
}

test "a long list of plants scrolls" {
  var screen = Screen(size: (80, 16))
  expect not screen.press("").contains("Oriental bittersweet")
  expect screen.press("\x1b[1;2B".repeat(12)).contains("Oriental bittersweet")
}

test "a contradiction is flagged as it's typed" {
  var screen = Screen(key_of(["Flowers purple > Kudzu", "Flowers not purple"]))
  shown = screen.press("; herb")
  expect shown.contains("✗ 1a Flowers purple; herb")
  expect shown.contains("Kudzu has habit vine, but 1a says herb.")
}

test "Tab and Shift-Tab go from flag to flag" {
  var screen = Screen(key_of(["Tree > Tree of heaven", "Not a tree > 2", "Vine", "Not a vine"]))
  expect screen.press("\t").contains("At 2a") and screen.press("\x1b[Z").contains("At 2b")
}
