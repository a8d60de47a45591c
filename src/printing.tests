import ./key { Key }
import ./samples { draft_of, flora, key_of }
import ./species_file

test "a finished key is numbered, and says where each pair was reached from" {
  three = species_file.parse("name,habit,thorns\nGorse,shrub,yes\nBroom,shrub,no\nIvy,vine,no")
  finished = key_of([
    "Shrub > 2",
    "Vine (climbing up walls and trees by short roots that grow all along the older stems) > Ivy",
    "With thorns (sharp green spines, which stand for leaves) > Gorse",
    "No thorns > Broom",
  ])

  expect page(Draft.new(finished, Frozen.of(three))) == """
    Weeds
    =====

    Start at 1. Read both descriptions, and follow the one that fits your
    plant to the next number or to its name. A label in brackets says where
    you came from.

    1a       Shrub ....................................................... 2
    1b       Vine (climbing up walls and trees by short roots that
             grow all along the older stems) ........................... Ivy

    2a (1a)  With thorns (sharp green spines, which stand for leaves)
              ........................................................ Gorse
    2b       No thorns ............................................... Broom

    """
}

test "a key that contradicts a record, or is unfinished, says so" {
  expect page(draft_of(["Shrub > Kudzu", "Not a shrub"]))
    .contains("DRAFT, not for use in the field: it has 1 mistake and 12 loose ends.")
}

test "any one mistake or loose end makes a draft, and a warning doesn't" {
  two = Frozen.of(species_file.parse("name,habit\nGorse,shrub\nIvy,vine"))
  (lines, fault): (List<Str>, Str) = each(
    (["Shrub > Gorse", "Vine > Ivy"], ""),
    (["Shrub or vine > Gorse", "Vine > Ivy"], ""),
    (["Shrub > Gorse", "Shrub > Ivy"], "1 mistake"),
    (["Shrub > 2", "Vine > Ivy", "Tall > Gorse", "Short > Broom"], "1 mistake"),
    (["Shrub > 2", "Vine > Ivy", "Tall > Gorse", "Short"], "1 loose end"),
    (["Shrub > Gorse", "> Ivy"], "1 loose end"),
    (["Shrub > Gorse", "Vine > Ivy", "Shrub > Gorse", "Vine > Ivy"], "1 loose end"),
    (["Tall > Gorse", "Short > Gorse"], "1 loose end"),
  )

  marked = page(Draft.new(key_of(lines), two)).lines().filter(line => line.contains("DRAFT"))
  expect marked.join("")
    == if fault.is_empty() { "" } else { "DRAFT, not for use in the field: it has {fault}." }
}

type Step = branch | insert_pair | end_at_plant

test "each choice is printed with its own words, its way in and its destination" (
  steps: List<(Step, u8, u8)>,
) {
  var written = Key.new()
  for (step, pick, plant) in steps.first_items(12) {
    choice = pick % written.choices.size
    match step {
      :branch => _ = written.branch(choice)
      :insert_pair => written.insert_pair(choice / 2 + 1)
      :end_at_plant => written.set_ending(choice, flora.plants[plant % flora.plants.size].name)
    }
  }

  labels = List.filled_by(written.choices.size, at => "{at / 2 + 1}{["a", "b"][at % 2]}")
  var expected = List<Text>()
  for at, label in labels {
    written.set_text(at, "text of {label} ".repeat(1 + at % 9))
    expected.push(label)
    from = written.choices.find_where(choice => choice.leads_to == :pair(at / 2))
    if at % 2 == 0 and from is some(earlier) { expected.push("({labels[earlier]})") }
    expected.push(written.choices[at].text.trim())
    expected.push(match written.choices[at].leads_to {
      :nowhere => "?"
      :pair(next) => "{next + 1}"
      :plant(name) => name
    })
  }

  (_, some(body)) = page(Draft.new(written, Frozen.of(flora))).cut_text("you came from.")
    else panic("the page has instructions")
  expect body.words().filter(word => not word.starts_with("..")).join(" ") == expected.join(" ")
}

test "the page leads where the key does" (picks: List<u8>, text: Text) {
  var written = Key.new()
  for pick in picks.first_items(12) { _ = written.branch(pick % written.choices.size) }
  for at in 0..written.choices.size { written.set_text(at, text) }

  blocks = page(Draft.new(written, Frozen.of(flora)))
    .split_text("\n\n")
    .list()
    .last_items(written.pair_count())
  for pair, block in blocks {
    (first, second) = block.cut_text("\n{pair + 1}b ")
    expect first.starts_with("{pair + 1}a ")
    for side, lines in [first, (second else panic("it has a second choice")).trim_end()] {
      leads_to = written.choices[2 * pair + side].leads_to
      expect lines.ends_with(if leads_to is :pair(next) { ".. {next + 1}" } else { ".. ?" })
    }
  }
}
