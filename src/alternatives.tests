// Lists of alternatives in which some item isn't recognized.
import ./messages
import ./samples { draft_of, everyone, listed, listed_in }

test "a list with an unrecognized item rules nothing out" {
  text = each(
    "Shrub, climber or creeper",
    "Leaves simple, trifoliate or pinnate",
    "Flowers whitish, pink or purple",
    "Leaves opposite, hairy or downy",
  )

  expect listed(text) == everyone
}

expect listed_in(
  "Name,Flower colour\nBalsam,pale pink\nRose,dark pink\nKnotweed,white\n",
  "Flowers white, pink or red",
) == ["Balsam", "Rose", "Knotweed"]

expect messages.at_choice(draft_of(["Shrub, climber or creeper", ""]), 0)[0].text
  == "“Shrub” may be in a list with an item that isn't recognized, so it rules nothing out."

test "a semicolon ends a list, and so does another part" {
  expect listed(each("Leaves opposite, hairy", "Leaves opposite; leaves hairy or downy"))
    == ["Himalayan balsam", "Purple loosestrife", "Amur honeysuckle"]
  expect listed("Shrub, leaves hairy or downy")
    == ["Japanese barberry", "Multiflora rose", "Amur honeysuckle"]
  expect listed("Shrub, tree or vine") == everyone[6..]
}

// One plant is each of the known items, and the last is something that the file words differently.
table Column | heading: Str       | lead_in: Str | cells: Str              | known: Str        | unknown: Str {
  habit      | "Habit"            | ""           | "shrub,tree,vine"       | "shrub,tree"      | "climber,climbing plant,twiner with tendrils"
  leaf       | "Leaf type"        | "leaves"     | "simple,lobed,compound" | "simple,lobed"    | "pinnate,in threes,divided into leaflets"
  fruit      | "Fruit type"       | "fruit"      | "nut,berry,legume"      | "nut,berry"       | "pod,a pod,dry and long"
  count      | "Petals"           | "petals"     | "4,5,20"                | "4,5"             | "lots,past counting"
  length     | "Leaf length (cm)" | "leaves"     | "1,2,90"                | "1 cm,2 cm"       | "huge,like a paddle"
  months     | "Flowering"        | "flowering"  | "May,June,December"     | "May,June"        | "Christmas,at Christmas"
  presence   | "Thorns"           | "thorns"     | "yes,yes,no"            | "present,present" | "shed,worn away"
}

type Ending = plain_or | comma_or | slash

// What comes before the list and after it, which rules out just a solid stem.
table Setting | before: Str                    | after: Str {
  clause      | "Stems hollow; "               | ""
  next_clause | ""                             | ". Stems hollow"
  next_part   | ""                             | ", stems hollow"
  remark      | "Stems hollow (cut or snap); " | " (look closely)"
}

test "a list keeps a plant that fits any one item, wherever the unrecognized one is" (
  picks: [u8; 3],
  ending: Ending,
  setting: Setting,
) {
  for column in Column.all {
    var file = "Name,{column.heading},Stem\n"
    for at, cell in column.cells.split(',').list() { file.add("p{at},{cell},hollow\n") }
    file.add("solid,?,solid\n")

    unknown = column.unknown.split(',').list()
    var items = column.known.split(',').list()
    items.insert(picks[0] % 3, unknown[picks[1] % unknown.size])
    if picks[2] % 2 == 1 { items.insert(picks[2] / 2 % 4, "zzz") }

    last = items.pop() else panic("there are three at least")
    joint = match ending {
      :plain_or => " or "
      :comma_or => ", or "
      :slash => " / "
    }

    list = "{column.lead_in} {items.join(", ")}{joint}{last}"
    possible = listed_in(file, "{setting.before}{list}{setting.after}")
    expect possible.starts_with(["p0", "p1", "p2"])

    // An unrecognized phrase that begins with "or" takes back the whole description.
    if ending is not :comma_or { expect not possible.has("solid") }
  }
}

test "a list is one, though its items name parts, or it has no or" {
  text = each(
    "Shrub with thorns, climber or creeper",
    "Shrub, tree with thorns or climber",
    "Leaves simple, leaves trifoliate or pinnate",
    "Leaves simple, trifoliate or leaflets 5",
    "Leaves simple, with three leaflets or pinnate",
    "Leaves simple, trifoliate or more divided",
    "Leaves opposite, simple, hairy or downy",
    "Leaves not opposite, hairy or downy",
    "Whitish, pink or purple flowers",
    "Flowers white, red, pink",
    "Shrub, tree, climber",
  )

  expect listed(text) == everyone
}

test "what's outside such a list still counts" {
  (text, meant) = each(
    ("Shrub, red or green leaves", "Shrub"),
    ("Shrub, with hairy or downy leaves", "Shrub"),
    ("Shrub with whitish, pink or purple flowers", "Shrub"),
    ("Shrub with opposite leaves, hairy or downy", "Shrub"),
    ("Shrub, flowers whitish, pink or purple, leaves simple", "Shrub; leaves simple"),
    ("Leaves opposite and flowers whitish, pink or purple", "Leaves opposite"),
    ("Leaves opposite, leaf stalks red or green", "Leaves opposite"),
    ("Leaves opposite, plant hairy or downy", "Leaves opposite"),
    ("Leaves opposite{each(" and", ", and", ", either")} hairy or downy", "Leaves opposite"),
    ("Leaves opposite, {each("more or less hairy", "2 cm or more wide")}", "Leaves opposite"),
    ("Leaves opposite or whorled, hairy", "Leaves opposite or whorled"),
    ("Leaves hairy or downy, leaves opposite", "Leaves opposite"),
    ("Leaves glossy, 20 cm or more", "Leaves 20 cm or more"),
    ("Leaves glossy, flowers pink or purple", "Flowers pink or purple"),
    ("Smelly, flowers pink or purple", "Flowers pink or purple"),
    ("Flowers white, pink or purple, fragrant", "Flowers white, pink or purple"),
  )

  expect listed(text) == listed(meant) and listed(text) != everyone
}
