type Small = Int where 0 <= it <= 12

fn set_of(ranges: [(Small, Small)]) -> Values {
  var set = Values {}
  for (low, high) in ranges { set = set.union(Values.between(low, high)) }
  set
}

fn members(set: Values) -> List<Int> {
  List
    .filled_by(14, value => value)
    .filter(value => { set.spans.any(span => span.low <= value <= span.high) })
}

test "sets behave like lists of their members" (a: List<(Small, Small)>, b: List<(Small, Small)>) {
  (first, second) = (set_of(a), set_of(b))
  common = members(first).filter(value => members(second).has(value))
  expect members(first.intersection(second)) == common
  expect first.overlaps(second) == not common.is_empty()
  expect members(first.complement()).size == 14 - members(first).size
  expect not first.complement().overlaps(first)
}

test "a union's spans are in order, and apart" (ranges: List<(Small, Small)>) {
  spans = set_of(ranges).spans
  for at in 1..spans.size { expect spans[at - 1].high + 1 < spans[at].low }
}

expect Values.between(5, 4).is_empty()
expect Values.between(0, largest).complement().is_empty()
expect Values.between(1, 5).overlaps(Values.between(5, 9))
expect Values.between(5, 9).union(Values.between(1, 4)) == Values.between(1, 9)
