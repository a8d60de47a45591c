import ./samples { draft_of }

test "the statements at the caret are the path's, and those that it has reached" {
  written = draft_of(["Leaves over 5 cm > 2", "", "Shrub; leaves under 10 cm", "Vine"])
  expect written.summary(written.stated_at(2, 0)) == ["leaf length over 5 cm"]
  expect written.summary(written.stated_at(2, 7)) == ["leaf length over 5 cm", "habit shrub"]
  expect written.summary(written.stated_at(2, 8))
    == ["leaf length over 5 to under 10 cm", "habit shrub"]
}
