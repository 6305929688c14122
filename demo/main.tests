import promoter { AgeLimit, Place }
import system { FakeLog, FakeStdout }

test "the demo shows cells surviving, being promoted, being undone and being reclaimed" {
  var stdout = FakeStdout.new()
  with Console = edit stdout, Log = FakeLog.new() { expect main() == 0 }
  expect stdout.out.utf8() == """
    Totals after an allocation: 48 bytes copied, 0 promoted, 0 undone
      cell 2 (survivor_space, age 1)
      cell 1 (survivor_space, age 1)
    Totals after an allocation: 96 bytes copied, 2 promoted, 0 undone
      cell 2 (old_space, age 2)
      cell 1 (old_space, age 2)
    Totals after an allocation: 144 bytes copied, 2 promoted, 0 undone
      cell 4 (survivor_space, age 1)
      cell 3 (survivor_space, age 1)
      cell 2 (old_space, age 2)
      cell 1 (old_space, age 2)
    A minor collection: 48 bytes copied, 0 promoted, 2 undone
      old_space_full: 3 words needed, 2 free
      cell 4 (survivor_space, age 2)
      cell 3 (survivor_space, age 2)
      cell 2 (old_space, age 2)
      cell 1 (old_space, age 2)
    A full collection, without cell 2: 48 bytes copied, 1 promoted, 1 undone
      24 bytes reclaimed, 24 moved
      old_space_full: 3 words needed, 2 free
      cell 4 (old_space, age 2)
      cell 3 (survivor_space, age 2)
      cell 1 (old_space, age 2)

    """
}

test "a list can outgrow the nursery while old space has room" {
  var heap = Heap.new(Config { young_words: 15, old_words: 300, age_limit: each(1, 2, 3) })
  with Console = FakeStdout.new() {
    for number in 0..20 { push(edit heap, i32(number)) }
  }

  expect Place.all.sum(place => heap.words_in(place)) == 60
}

type Few = Int where 0 <= it <= 12
type YoungCells = Int where 1 <= it <= 12

test "a cell is refused only when live cells fill both the young half and old space" (
  young_cells: YoungCells,
  old_cells: Few,
  age_limit: AgeLimit,
  dead_cells_each: Few,
) {
  var heap = Heap.new(Config { young_words: 3 * young_cells, old_words: 3 * old_cells, age_limit })
  with Console = FakeStdout.new() {
    for number in 0..young_cells + old_cells {
      for _ in 0..dead_cells_each { _ = new_cell(edit heap) }
      push(edit heap, i32(number))
    }

    expect new_cell(edit heap) fails :nursery_full
  }
}
