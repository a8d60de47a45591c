// Species files, keys and the plants that they list, for other modules' tests.
import ./draft { Draft }
import ./key { Choice, Destination, Key, Term }
import ./messages
import ./outlook { Outlook }
import ./profile
import ./reading
import ./species { Species }
import ./species_file
import ./term_phrase { Definition }

pub const plants_csv: [u8] = embed "../example/plants.csv"
pub const example_key: [u8] = embed "../example/key.json"

pub const flora = species_file.parse(plants_csv.utf8_lossy())

pub const volunteer_terms: List<Term> = [
  Term { words: "Leaves in pairs", meaning: "Leaves opposite" },
  Term { words: "Leaves in rings", meaning: "Leaves whorled" },
  Term { words: "Leaves undivided", meaning: "Leaves simple" },
  Term { words: "Leaves longer than your hand", meaning: "Leaves over 18 cm long" },
  Term { words: "Stems prickly", meaning: "Thorns present" },
  Term { words: "Woody plant", meaning: "Shrub or tree" },
  Term { words: "Climber", meaning: "Vine" },
  Term { words: "Soft green plant", meaning: "Herb" },
]

// This one is in the words that floras use.
pub const riverside_csv = """
  Name,Leaf margin,Flowering months,Stem
  Knotweed,entire,August to October,hollow
  Hogweed,toothed,June to July,hollow
  Balsam,finely toothed,June to October,hollow
  Loosestrife,entire,July-September,not hollow
  Gorse,entire,November to May,solid
  """

// This one has each kind of column.
pub const hedgerow_csv = """
  Name,Habit,Thorns,Flower colour,Flowering,Stem,Stem diameter (cm),Leaf length (cm),Height (m)
  Ground ivy,herb,no,purple,March to May,solid,0.1-0.3,1-3,0.1-0.3
  Ivy,vine,no,green,September to November,never hollow,1-25,4-10,5-30
  Bramble,shrub,yes,white,May to September,solid,1-2,5-12,1-3
  Balsam,herb,no,pink,June to October,hollow,1-5,6-23,1-2.2
  Buddleia,shrub,no,purple,June-August,solid,2-10,10-20,2.5
  """

// Makes a key from a line for each choice, such as "Shrub > 2" or "Vine > Kudzu".
pub fn key_of(lines: [Str], terms: [Term] = []) -> Key {
  choices = lines.map(line => {
    (text, target) = line.cut_last('>')
    name = (target else "").trim()
    leads_to: Destination = if name.to_int() is some(number) {
      :pair(number - 1)
    } else if name.is_empty() {
      :nowhere
    } else {
      :plant(name)
    }

    Choice { text: text.trim(), leads_to }
  })

  Key.of("Weeds", choices, terms) else panic("the test's key is well formed")
}

pub fn plant(name: Str) -> Size {
  flora.plants.find_where(each_plant => each_plant.name == name) else panic("no such plant")
}

pub fn draft_of(lines: [Str], terms: [Term] = []) -> Draft {
  Draft.new(key_of(lines, terms), Frozen.of(flora))
}

pub fn draft_in(file: Str, lines: [Str], terms: [Term] = []) -> Draft {
  Draft.new(key_of(lines, terms), Frozen.of(species_file.parse(file)))
}

pub const everyone = flora.plants.map(known => known.name)

pub fn all_but(names: [Text]) -> List<Text> { everyone.filter(name => not names.has(name)) }

// Returns the example's plants that a first choice leaves possible.
pub fn listed(text: Str, terms: [Term] = []) -> List<Text> { listed_at([text, ""], 0, terms) }

// Likewise, at any choice of a key.
pub fn listed_at(lines: [Str], choice: Size, terms: [Term] = []) -> List<Text> {
  names_at(draft_of(lines, terms), choice)
}

// Likewise, for a first choice and the plants of this species file.
pub fn listed_in(file: Str, text: Str, terms: [Term] = []) -> List<Text> {
  names_at(draft_in(file, [text, ""], terms), 0)
}

// The flags go by the same plants as are listed with the caret at the end of the choice.
fn names_at(written: Draft, choice: Size) -> List<Text> {
  possible = written.review.findings[choice].possible
  expect Outlook.new(written, choice, written.key.choices[choice].text.size).possible == possible
  possible.map(at => written.flora.plants[at].name)
}

// Returns the positions of the plants that a description keeps. It makes no key, so it's quick even
// with hundreds of plants.
pub fn kept(known: Species, text: Str, definitions: [Definition] = []) -> List<Size> {
  profile.possible_plants(known.plants, reading.read(text, known.traits, definitions).statements())
}

// Returns the mistakes that are flagged at a first choice, which is written as for `key_of`.
pub fn mistakes_in(file: Str, choice: Str) -> List<Text> {
  messages.at_choice(draft_in(file, [choice, ""]), 0)
    .filter(message => message.severity is :mistake)
    .map(message => message.text)
}

// Returns what the path says, once the text has been typed into 1a.
pub fn path_says(file: Str, text: Str) -> Text {
  written = draft_in(file, [text, ""])
  written.summary(written.stated_at(0, text.size)).join("; ")
}

// Returns what a description states of the example's traits.
pub fn says(text: Str) -> List<Text> {
  reading.read(text, flora.traits)
    .statements()
    .map(statement => { flora.traits[statement.trait_id].describe(statement.allowed) })
}

// Drawn descriptions are made from these.
pub const mixed_words: List<Text> = [
  "leaves", "flowers", "white", "pink", "opposite", "thorns", "not", "or", "and", "with", "5",
  "cm", "long", "over", "-", ",", ";", "(", ")", "rarely", "é",
]

// Returns what a file with one trait records for each of its plants.
pub fn recorded(heading: Str, cells: [Str]) -> List<Text> {
  var text = "name,{heading}\n"
  for at, cell in cells { text.add("plant {at},\"{cell}\"\n") }
  found = species_file.parse(text)
  found.plants.map(plant => found.traits[0].describe(plant.record.get(0) else return "unknown"))
}
