// A Session runs the view with no terminal.
import unicode
import ./key { Key, Term }
import ./keyboard {
  backspace, ctrl_g, ctrl_n, ctrl_o, ctrl_p, ctrl_t, ctrl_u, ctrl_x, ctrl_y, ctrl_z, down, escape,
  f1, f2, f3, f4, f5, left, page_down, paste, shift_down, shift_tab, up,
}
import ./samples { flora, hedgerow_csv, key_of, riverside_csv, volunteer_terms }
import ./species_file

type Screen { state: App, session: ui.Session }

fn Screen.new(take written: Key = Key.new(), size: (Int, Int) = (80, 24)) -> Screen {
  Screen { state: App.new(written, flora), session: ui.Session.new(size) }
}

fn Screen.frame(edit self) -> tui.Frame {
  @session.render((edit provider) => with ui.View = edit provider { show(edit @state, none) })
}

// Returns the text on the screen after these keys are typed.
fn Screen.press(edit self, keys: Str) -> Text {
  @session.send_keys(keys)
  @frame().text()
}

fn Screen.texts(self) -> List<Text> { @state.draft.key.choices.map(choice => choice.text) }

test "each choice is edited in place" {
  var screen = Screen()
  shown = screen.press("Shrb{left}u{down}Vine{down}s{up}{up}s")

  // The caret has a cell of its own.
  expect shown.contains("1a Shrubs  ...") and shown.contains("1b Vines ...")
}

test "a description stays on one line" {
  var screen = Screen()
  _ = screen.press("a" + paste("b\r\nc") + "\nd")
  expect screen.texts() == ["ab cd", ""]
}

test "recognized words stand out" {
  var screen = Screen(key_of(["Shrub; pretty", ""]))
  runs = screen.frame().runs().flat_map(row => row)
  expect runs.filter(run => run.style == Style { color: :cyan }).map(run => run.text) == ["Shrub"]
}

test "the caret stays in view in a long key" {
  var written = Key.new()
  for pair in 0..40 { _ = written.branch(2 * pair + 1) }
  var screen = Screen(written)
  shown = screen.press(page_down.repeat(9) + "last")
  expect shown.contains("41b last") and not shown.contains(" 1a ")
}

test "the possible plants follow the typing, and the caret" {
  var screen = Screen()
  expect screen.press("Shru").contains("Possible: 12 of 12")
  expect screen.press("b").contains("Possible: 3 of 12")

  shown = screen.press("; no thorns")
  expect shown.contains("Possible: 1 of 12") and shown.contains("│Amur honeysuckle")
  expect shown.contains("│habit shrub") and shown.contains("│thorns absent")
  expect screen.press(left.repeat(9)).contains("Possible: 3 of 12")
}

test "a plant whose trait is unknown stays, and says so" {
  var screen = Screen()
  expect screen.press("Stems hollow").contains("Garlic mustard stem?")
}

test "a long list of plants scrolls" {
  var screen = Screen(size: (80, 16))
  expect not screen.press("").contains("Oriental bittersweet")
  expect screen.press(shift_down.repeat(12)).contains("Oriental bittersweet")
}

test "a contradiction is flagged as it's typed" {
  var screen = Screen(key_of(["Flowers purple > Kudzu", "Flowers not purple"]))
  shown = screen.press("; herb")
  expect shown.contains("✗ 1a Flowers purple; herb")
  expect shown.contains("Kudzu has habit vine, but 1a says herb.")
}

test "Tab and Shift-Tab go from flag to flag" {
  var screen = Screen(key_of(["Tree > Tree of heaven", "Not a tree > 2", "Vine", "Not a vine"]))
  expect screen.press("\t").contains("At 2a") and screen.press(shift_tab).contains("At 2b")
}

fn Screen.is_at(self, lines: [Str]) -> Bool { @state.draft.key.choices == key_of(lines).choices }

test "Enter offers the one plant that's left, or else a new pair" {
  var screen = Screen()
  _ = screen.press("Tree\r\r{down}Not a tree\r\rVine")
  expect screen.is_at(["Tree > Tree of heaven", "Not a tree > 2", "Vine", ""])
}

test "Enter at an ending offers to put a pair before it, or to lead nowhere" {
  var screen = Screen(key_of(["Vine > Kudzu", ""]))
  shown = screen.press("")
  expect ["! 1", "… 2", "1 of 12 plants keyed"].all(count => shown.lines()[0].contains(count))
  expect shown.contains("The most even split:")

  expect screen.press("\r").contains("A new pair, whose first choice leads on to Kudzu")
  if each(true, false) {
    _ = screen.press("\r")
    expect screen.is_at(["Vine > 2", "", "> Kudzu", ""])
  } else {
    expect screen.press("Nowhere yet\r").lines()[0].contains("0 of 12 plants keyed")
    expect screen.is_at(["Vine", ""])
  }
}

test "a plant can be searched for, even if it's ruled out" {
  var screen = Screen()
  expect screen.press("Tree\r{down}{down}KUD").contains("Kudzu (ruled out)")
  expect screen.press("\r").contains("contradicts the record")
  expect screen.press("\rzzz\r").contains("Where does 1a lead?")
  expect not screen.press(escape).contains("Where does") and screen.is_at(["Tree > Kudzu", ""])
}

test "a plant's whole name finds that plant, though it's part of another's" {
  var screen = Screen()
  screen.state = App.new(Key.new(), species_file.parse(hedgerow_csv))
  _ = screen.press("Evergreen\rivy\r")
  expect screen.is_at(["Evergreen > Ivy", ""])
}

test "each plant is found by its whole name, in any capitals, even if it's ruled out" {
  names = ["Ground ivy", "Ivy-leaved toadflax", "Ivy", "Yew", "New", "Érable rouge", "Érable"]
  rows = names.map(name => "{name},{if name.size > 7 { "herb" } else { "tree" }}\n")
  plants = species_file.parse("Name,Habit\n{rows.join("")}")
  (text, name) = (each("Evergreen", "Herb", "Tree"), names[each(0..names.size)])
  for typed in [Text(name), unicode.lower(name), unicode.upper(name), "{name} "] {
    var screen = Screen()
    screen.state = App.new(key_of([text, ""]), plants)
    _ = screen.press("\r{typed}\r")
    expect screen.is_at(["{text} > {name}", ""])
  }
}

test "inserting a pair renumbers the key, and every choice leads where it did" {
  var screen = Screen(key_of(["a > 2", "b > 3", "c > Kudzu", "d", "e", "f"]))
  expect screen.press(ctrl_n).contains("Inserted pair 2.")
  expect not screen.press("new").contains("Inserted")
  expect screen.is_at(["a > 3", "b > 4", "new", "", "c > Kudzu", "d", "e", "f"])

  _ = screen.press("{down}{down}{down}\rpair 2\r")
  expect screen.is_at(["a > 2", "b > 4", "c > Kudzu", "d > 3", "new", "", "e", "f"])
}

test "the caret can follow a choice, and go back" {
  var screen = Screen(key_of(["a > 2", "b > 3", "c", "d", "e", "f"]))
  expect screen.press(down + ctrl_g).contains("At 3a") and screen.press(ctrl_o).contains("At 1b")
}

test "pairs can be removed, down to a blank one" {
  var screen = Screen(key_of(["a > 2", "b", "c", "d"]))
  expect screen.press(ctrl_g + ctrl_x).contains("At 1a") and screen.is_at(["a", "b"])
  _ = screen.press(ctrl_x)
  expect screen.is_at(["", ""])
}

test "undo takes back a choice's typing, or one command" {
  var screen = Screen()
  _ = screen.press("Tree{down}Vine{ctrl_x}{ctrl_z}")
  expect screen.is_at(["Tree", "Vine"])
  _ = screen.press(ctrl_z)
  expect screen.is_at(["Tree", ""])
  _ = screen.press(ctrl_y + "s")
  expect screen.is_at(["Tree", "Vines"]) and screen.press(ctrl_y).contains("nothing to redo")
}

const any_keys: List<Text> = [
  "Shrub",
  "; leaves 5-9 cm",
  "é界",
  backspace,
  "\r",
  "\r\r",
  "\rpair\r",
  escape,
  "\t",
  up,
  down,
  left,
  ctrl_g,
  ctrl_n,
  ctrl_o,
  ctrl_t,
  ctrl_x,
  ctrl_y,
  ctrl_z,
  f5,
  "{f5}{ctrl_n}Twining\rVine\r",
]

test "whatever is pressed, on a screen of any size, can be undone" (
  picks: List<u8>,
  size: (u8, u8),
) {
  lines: List<Str> = ["Vine > 2", "Not a vine", "Flowers purple > Kudzu", "Flowers green"]
  var screen = Screen(key_of(lines), (size.0 % 100, size.1 % 30))
  pressed = picks.first_items(16)
  for pick in pressed {
    _ = screen.press(any_keys[pick % any_keys.size])
    expect screen.state.editor.text() == screen.texts()[screen.state.choice]
  }

  for _ in 0..2 * pressed.size { screen.state.undo() }
  expect screen.state.draft.key == key_of(lines)
}

test "a suggestion becomes the next pair, ending where one plant is left" {
  var screen = Screen()
  expect screen.press("Vine").contains("^T adds the next pair: Leaf type simple (1 plant)")
  _ = screen.press(ctrl_t)
  expect screen.is_at([
    "Vine > 2",
    "",
    "Leaf type simple > Oriental bittersweet",
    "Leaf type compound > Kudzu",
  ])
  expect screen.press(ctrl_o + ctrl_t).contains("already leads somewhere")
}

test "with nothing to suggest or undo, the editor says so and changes nothing" {
  written = key_of(["Shrub", ""])
  var screen = Screen()
  screen.state =
    App.new(written, species_file.parse("Name,Habit\nGorse,shrub\nBroom,shrub\nIvy,vine"))
  expect screen.press("").contains("No trait in the species file divides these plants.")
  expect screen.press(ctrl_t).contains("There's nothing to suggest here.")
  expect screen.state.draft.key == written
  expect screen.press(ctrl_z).contains("There's nothing to undo.")
  expect screen.state.draft.key == written
}

test "a blank choice is offered the opposite of its partner" {
  var screen = Screen()
  _ = screen.press("Leaves under 100 mm{down}{ctrl_t}")
  expect screen.texts()[1] == "Leaf length 10 cm or more"
}

test "the suggestions alone write a whole key with no flags" {
  var screen = Screen(key_of(["", ""], volunteer_terms[..each(0, 8)]))
  for _ in 0..15 {
    _ = screen.press(ctrl_t)
    if messages.severities(screen.state.draft.value, screen.state.choice).is_empty() {
      _ = screen.press("\t")
    }
  }

  expect messages.for_key(screen.state.draft.value) == []
}

test "the title is set with F2" {
  var screen = Screen()
  expect screen.press("{f2}River  weeds\r").starts_with(" River weeds")
  _ = screen.press("{f2}!{escape}")
  expect screen.press("").starts_with(" River weeds ") and screen.is_at(["", ""])
}

test "the help, the traits, the flags and the printed key can be read" {
  (keys, expected) = each(
    (f1, "undo, redo"),
    (f3, "habit: herb or shrub or tree or vine"),
    (f4, "Giant hogweed has no ending."),
    (ctrl_p, "Start at 1."),
  )

  var screen = Screen()
  expect screen.press(keys).contains(expected) and not screen.press("x{escape}").contains(expected)
  expect screen.is_at(["", ""])
}

test "kinds, months and denials are shown as they were read" {
  var screen = Screen(size: (120, 30))
  screen.state = App.new(Key.new(), species_file.parse(riverside_csv))
  shown = screen.press("Leaves not toothed; flowering Dec-Feb or June; stems not hollow")
  expect shown.contains("Possible: 1 of 5") and shown.contains("│Gorse")
  expect shown.contains("│leaf margin not toothed") and shown.contains("│stem not hollow")
  expect shown.contains("│flowering months june or december to")

  traits = screen.press(f3)
  expect traits.contains("leaf margin: entire or toothed or finely toothed")
  expect traits.contains("flowering months: january to december")
  expect traits.contains("stem: hollow or solid")
}

test "a phrase that two traits fit says which, and F3 shows what each column has" {
  file = "Name,Leaf length (cm),Leaf size (cm),Bark\nRose,2,2,?\nIvy,9,9,\n"
  var screen = Screen(size: (120, 30))
  screen.state = App.new(Key.new(), species_file.parse(file))
  shown = screen.press("Leaves 5 cm")
  expect shown.contains("│Rose") and shown.contains("│Ivy")
  expect shown.contains("“Leaves 5 cm” could be leaf length or leaf size, so it rules nothing out.")

  traits = screen.press(f3)
  expect traits.contains("leaf length: 2 cm or 9 cm")
  expect traits.contains("bark: unknown for every plant")
}

test "a choice isn't offered the opposite of just the part that was understood" {
  var screen = Screen()
  _ = screen.press("Shrub; flowers white, rarely pink{down}{ctrl_t}")
  expect screen.texts()[1] == ""
}

test "a remark doesn't stop the opposite from being offered" {
  var screen = Screen()
  _ = screen.press("Stems hollow (snap one){down}{ctrl_t}")
  expect screen.texts()[1] == "Stem not hollow"
}

test "a suggestion and an opposite are shown and written in my words" {
  var screen = Screen(key_of(["", ""], volunteer_terms))
  expect screen.press("").contains("^T writes this pair: Soft green plant (6 plants)")
  _ = screen.press(ctrl_t)
  expect screen.texts() == ["Soft green plant", "Habit shrub or tree or vine"]

  screen = Screen(key_of(["No thorns", ""], volunteer_terms))
  _ = screen.press(down + ctrl_t)
  expect screen.texts() == ["No thorns", "Stems prickly"]
}

fn Screen.possible(self) -> List<Text> {
  @state.outlook().possible.map(at => flora.plants[at].name)
}

test "a new term starts as the unrecognized words, and is one step of undo" {
  text = "Leaves in pairs (look at the stem)"
  paired: List<Text> = ["Himalayan balsam", "Purple loosestrife", "Amur honeysuckle"]
  var screen = Screen()
  expect screen.press(text).contains("Possible: 12 of 12")

  shown = screen.press("{f5}{ctrl_n}\rLeaves opposite\r")
  expect screen.state.draft.key.terms == volunteer_terms[..1] and screen.possible() == paired
  expect shown.contains("1 choice") and shown.contains("Possible: 3 of 12")

  if each(true, false) { _ = screen.press(escape) }
  expect screen.press(ctrl_z).contains("Possible: 12 of 12") and screen.is_at([text, ""])
  expect screen.press(ctrl_y).contains("Possible: 3 of 12") and screen.is_at([text, ""])
}

test "the words that a new term starts as have no remarks" {
  (text, expected) = each(
    ("Shrub; leaves (the [very] lowest) heart-shaped, smelly", "leaves heart-shaped"),
    ("Flowers white (usually); climber and smelly", "climber and smelly"),
    ("Shrub and smelly", "smelly"),
    ("Climber (twining)", ""),
  )

  var screen = Screen(key_of([text, ""], volunteer_terms))
  _ = screen.press(f5 + ctrl_n)
  expect screen.state.dialog is some(:term(form)) and form.term.words == expected
}

test "a term is cyan, and is counted once for each choice that uses it" {
  lines: List<Str> = ["Climber, climber; pretty", "Not a climber or tree", "Tall climber", ""]
  var screen = Screen(key_of(lines, volunteer_terms))
  runs = screen.frame().runs().flat_map(row => row)
  expect runs.filter(run => run.style == Style { color: :cyan }).map(run => run.text)
    == ["Climber", "climber", "Not a climber or tree"]

  shown = screen.press(f5)
  expect shown.lines()
    .any(line => ["Climber", "Vine", "2 choices"].all(cell => line.contains(cell)))
  expect shown.count("0 choices") == 7
}

test "a refused term says why, and can be corrected" {
  (own, meaning, why) = each(
    ("Leaves opposite", "Tree", "its words are recognized"),
    ("leaves  IN pairs", "Tree", "its words are another term's"),
    ("Tall, woody", "Tree", "its words have a comma"),
    ("", "Tree", "its words are empty"),
    ("Otherwise", "Tree", "its words are kept for a pair's second choice"),
    ("The rest", "Not as above", "its meaning depends on a pair's first choice"),
    ("Like bamboo", "Leaves hairy", "its meaning isn't wholly recognized"),
    ("Like bamboo", "Woody plant", "its meaning isn't wholly recognized"),
    ("Like bamboo", "Herb; stems hollow", "its meaning states more than one trait"),
  )

  var screen = Screen(key_of(["", ""], volunteer_terms))
  expect screen.press("{f5}{ctrl_n}{own}\r{meaning}\r").contains("Refused, since {why}")
  expect screen.state.draft.key.terms == volunteer_terms and not screen.state.was_edited()

  // The caret is in the field that was wrong.
  _ = screen.press(ctrl_u + if meaning == "Tree" { "Like bamboo\r\r" } else { "Tree\r" })
  kept = if own == "The rest" { own } else { "Like bamboo" }
  expect screen.state.draft.key.terms == volunteer_terms + [Term { words: kept, meaning: "Tree" }]
}

test "changing or removing a term updates the flags, and no choice" {
  lines: List<Str> = ["Climber > Tree of heaven", "Woody plant"]
  var screen = Screen(key_of(lines, volunteer_terms))
  expect screen.press("").contains("1a contradicts the record")

  _ = screen.press("{f5}{down.repeat(6)}\r\r or tree\r")
  shown = screen.press(escape)
  expect shown.contains("Pair 1 overlaps") and not shown.contains("contradicts")

  _ = screen.press("{f5}{down.repeat(6)}{ctrl_x}")
  expect not screen.press(escape).contains("overlaps") and screen.state.draft.key.terms.size == 7
  expect screen.is_at(lines) and screen.press(ctrl_z).contains("Pair 1 overlaps")
  expect screen.press(ctrl_z).contains("1a contradicts the record")
}

test "an ignored term is listed as such, and opens with the reason" {
  var screen = Screen(key_of(["", ""], [Term { words: "Furry", meaning: "Leaves hairy" }]))
  expect screen.press(f5).contains("ignored") and screen.press("\r").contains("its meaning isn't")
  _ = screen.press(escape)
  expect not screen.press(ctrl_x).contains("Ignored terms")
}

test "Not as above is cyan, and follows the first choice as it's typed" {
  var screen = Screen()
  shown = screen.press("Herb{down}Not as above")
  expect shown.contains("Possible: 6 of 12") and shown.contains("│habit not herb")

  runs = screen.frame().runs().flat_map(row => row)
  expect runs.filter(run => run.style == Style { color: :cyan }).map(run => run.text)
    == ["Herb", "Not as above"]

  _ = screen.press("{up} or vine")
  expect screen.state.draft.review.findings[1].possible.size == 4
}

test "Not as above stays with its own pair when others come and go" {
  var screen = Screen(key_of(["Herb", "Otherwise > 2", "Vine", "Not as above"]))
  _ = screen.press("{ctrl_n}Shrub{down.repeat(3)}")
  expect screen.state.choice == 5 and screen.possible().size == 4
  _ = screen.press("{up.repeat(5)}{ctrl_x}{down}")
  expect screen.is_at(["Shrub", "", "Vine", "Not as above"])
  expect screen.press(down + down).contains("Possible: 10 of 12")
}

test "the suggestion goes by Not as above, and an empty first choice is offered nothing" {
  var screen = Screen(key_of(["Not a vine", "Not as above"]))
  expect screen.press(down).contains("^T adds the next pair: Leaf type simple (1 plant)")
  _ = screen.press("{up}{ctrl_u}{ctrl_t}")
  expect screen.is_at(["", "Not as above"])
}

test "the opposite of several traits is shown with an or, and a plant says which is unknown" {
  var screen = Screen(key_of(["Vine; over 2 m tall", "Otherwise"]), (140, 30))
  shown = screen.press(down)
  expect shown.contains("│habit not vine, or height up to 2 m") and shown.contains("Kudzu height?")
}
