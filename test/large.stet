// Collects a heap that's far larger than the other tests', with an object of a million fields and a
// list of a million cells. Old space has room for the large object and half of the cells.

import promoter { Config, Copying, Heap }
import ../tests/helpers { in_root, object_in }

const count = 1_000_000
const array_words = count + 1
const cell_words = 3

// Root 0 is an array of the cells. Each holds its own index, and points to the one before it.
fn build(edit heap: Heap) {
  array = heap.allocate(0, count)
  heap.set_root(0, :object(array))
  for index in 0..count {
    cell = heap.allocate(1, 2)
    heap.set_field(cell, 0, :number(index))
    if index > 0 { heap.set_field(cell, 1, heap.field(array, index - 1)) }
    heap.set_field(array, index, :object(cell))
  }
}

fn check_list(heap: Heap) {
  array = in_root(heap, 0)
  var next = heap.field(array, count - 1)
  for index in reverse 0..count {
    cell = object_in(next)
    if heap.field(array, index) != next or heap.field(cell, 0) != :number(index) {
      panic("cell {index} has changed")
    }

    next = heap.field(cell, 1)
  }
}

fn main() {
  young_words = array_words + count * cell_words
  old_words = array_words + count / 2 * cell_words

  for copying in Copying.all {
    var heap = Heap.new(Config { young_words, old_words, age_limit: 2, copying })
    build(edit heap)

    // Everything survives, then old space fills, and then the cells that were undone try again.
    for expected in [
      (count + 1, 0, 0),
      (count + 1, count / 2 + 1, count / 2),
      (count / 2, 0, count / 2),
    ] {
      stats = heap.collect()
      counts = (stats.objects_copied, stats.objects_promoted, stats.undone_old_space_full)
      if counts != expected { panic("the counts are {counts}, and should be {expected}") }
      check_list(heap)
    }
  }
}
