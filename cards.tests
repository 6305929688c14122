// Returns the ranges that were scanned.
fn CardTable.ranges(edit self, top: Address, stays_marked: Bool) -> List<(Int, Int)> {
  var ranges = List<(Int, Int)>()
  @scan_marked(top, (start, end) => {
    ranges.push((start, end))
    stays_marked
  })

  ranges
}

test "only marked cards are scanned, until they're found to be clean" {
  var cards = CardTable.new(Space.new(10, 200))
  expect cards.ranges(210, true).is_empty()

  for slot in [10, 73, 209] { cards.mark(slot) }
  expect cards.ranges(210, true) == [(10, 74), (202, 210)]
  expect cards.ranges(210, false) == [(10, 74), (202, 210)]
  expect cards.ranges(210, true).is_empty()
}
