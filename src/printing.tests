import ./key { Key }
import ./samples { draft_of, flora, key_of }
import ./species_file

test "a finished key is numbered, and says where each pair was reached from" {
  three = species_file.parse("name,habit,thorns\nGorse,shrub,yes\nBroom,shrub,no\nIvy,vine,no")
  finished = key_of([
    "Shrub > 2",
    "Vine (climbing up walls and trees by short roots that grow all along the older stems) > Ivy",
    "With thorns (sharp green spines, which stand for leaves) > Gorse",
    "No thorns > Broom",
  ])

  expect page(Draft.new(finished, Frozen.of(three))) == """
    Weeds
    =====

    Start at 1. Read both descriptions, and follow the one that fits your
    plant to the next number or to its name. A label in brackets says where
    you came from.

    1a       Shrub ....................................................... 2
    1b       Vine (climbing up walls and trees by short roots that
             grow all along the older stems) ........................... Ivy

    2a (1a)  With thorns (sharp green spines, which stand for leaves)
              ........................................................ Gorse
    2b       No thorns ............................................... Broom

    """
}

test "a key that contradicts a record, or is unfinished, says so" {
  expect page(draft_of(["Shrub > Kudzu", "Not a shrub"]))
    .contains("DRAFT, not for use in the field: it has 1 mistake and 12 loose ends.")
}

test "the page leads where the key does" (picks: List<u8>, text: Text) {
  var written = Key.new()
  for pick in picks.first_items(12) { _ = written.branch(pick % written.choices.size) }
  for at in 0..written.choices.size { written.set_text(at, text) }

  blocks = page(Draft.new(written, Frozen.of(flora)))
    .split_text("\n\n")
    .list()
    .last_items(written.pair_count())
  for pair, block in blocks {
    (first, second) = block.cut_text("\n{pair + 1}b ")
    expect first.starts_with("{pair + 1}a ")
    for side, lines in [first, (second else panic("it has a second choice")).trim_end()] {
      leads_to = written.choices[2 * pair + side].leads_to
      expect lines.ends_with(if leads_to is :pair(next) { ".. {next + 1}" } else { ".. ?" })
    }
  }
}
