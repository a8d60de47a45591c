// Cells and descriptions that deny a state, as "not hollow" and "non-woody" do.
import ./messages
import ./samples { draft_in, hedgerow_csv, kept, listed_in, riverside_csv }
import ./species_file

test "a cell that denies a state allows any other" {
  expect listed_in(riverside_csv, each("Stems not hollow", "Stems solid"))
    == ["Loosestrife", "Gorse"]
  expect listed_in(riverside_csv, "Stems hollow") == ["Knotweed", "Hogweed", "Balsam"]
}

test "a denial isn't a kind of what it denies" {
  file = "Name,Habit\nA,woody\nB,non-woody\nC,softly woody\nD,floating\n"
  expect listed_in(file, "Woody") == ["A", "C"]
  expect listed_in(file, each("Non-woody", "Not woody", "Floating")) == ["B", "D"]
}

test "a cell may deny a word of its trait's name" {
  file = "Name,Flower scent\nA,sweet\nB,no scent\nC,foul\n"
  expect listed_in(file, "Flower scent sweet") == ["A", "B"]
  expect listed_in(file, "Flowers with scent") == ["A", "B", "C"]
  expect listed_in("Name,Flower scent\nA,sweet scent\nB,no scent\n", "Flowers without scent")
    == ["B"]
}

test "naming the other states may not cover a plant that has only a denial" {
  flags = messages.for_key(draft_in(riverside_csv, ["Stems hollow", "Stems solid"]))
  expect flags[0].text == "Pair 1 leaves out Loosestrife with stem not hollow or solid."
}

test "non- doesn't deny the next state in a list" {
  file = "Name,Habit\nA,woody\nB,climbing\nC,{each("floating", "non-woody")}\n"
  text = each("Non-woody or climbing", "Non-woody to climbing", "Non-woody, or climbing")
  expect listed_in(file, text) == ["A", "B", "C"]
}

test "never denies a state" {
  expect listed_in(hedgerow_csv, each("Stems solid", "Stems never hollow"))
    == ["Ground ivy", "Ivy", "Bramble", "Buddleia"]
  expect listed_in(hedgerow_csv, "Stems hollow") == ["Balsam"]
  expect species_file.parse(
    hedgerow_csv.replace("never", "solid/never")
  ) fails species_file.Mistake { line: 3, .. }
}

// Returns the plants that are listed, or none if the file is refused.
fn listed_beside(cell: Str, others: Str, text: Str) -> List<Size>? {
  flora = species_file.parse("Name,Stem\nA,\"{cell}\"\n{others}\n") catch _ { return none }
  kept(flora, text)
}

test "never means what not does, wherever it's put" {
  (state, other) =
    each(("hollow", "solid"), ("June", "May"), ("present", "absent"), ("absent", "curved"))
  others = "B,{state}\nC,{other}"
  frames = [
    "# X", "# a X", "usually # X", "rarely # X", "Y/# X", "Y but # X", "Y - # X", "# X or Y", "X",
    "Y",
  ].map(frame => frame.replace("X", state).replace("Y", other))
  for cell in frames {
    for said in frames {
      expect listed_beside(cell.replace("#", "never"), others, "Stems {said.replace("#", "never")}")
        == listed_beside(cell.replace("#", "not"), others, "Stems {said.replace("#", "not")}")
    }
  }
}
