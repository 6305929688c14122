// Takes every marked card, and returns their ranges.
fn CardTable.take_all(edit self, top: Address) -> List<(Int, Int)> {
  var ranges = List<(Int, Int)>(), next = @start
  while @take_marked(next, top) is some((start, end)) {
    ranges.push((start, end))
    next = end
  }

  ranges
}

test "only marked cards are found, and each is then clean until it's marked again" {
  var cards = CardTable.new(Space.new(10, 200))
  expect cards.take_all(210).is_empty()

  for _ in 0..2 {
    for slot in [10, 73, 209] { cards.mark(slot) }
    expect cards.take_all(210) == [(10, 74), (202, 210)]
    expect cards.take_all(210).is_empty()
  }
}
