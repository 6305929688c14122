// Runs a full collection on an old space that two million cells fill. Every other cell is dead, and
// the rest are one list. A marker that recursed, or that went over the heap again for each link,
// would fail on one of the list's orders.

import promoter { Config, Copying, Heap, Stats, Value }
import random
import ../tests/helpers { in_root, object_in }

type Order = up | down | shuffled

const cells = 2_000_000
const live_cells = cells / 2
const cell_words = 2
const old_words = cells * cell_words

// The list, as positions among the live cells.
fn positions(order: Order) -> List<Int> {
  var list = List.filled_by(live_cells, position => position), rng = random.new(1)
  match order {
    :up => {}
    :down => list.reverse()
    :shuffled => rng.shuffle(edit list)
  }

  list
}

fn build(copying: Copying, list: [Int]) -> Heap {
  // Each cell has a root at first, so that they're promoted in order.
  var heap =
    Heap.new(Config { young_words: old_words, old_words, age_limit: 1, roots: cells, copying })
  for root in 0..cells {
    cell = heap.allocate(0, 1)
    heap.set_root(root, :object(cell))
  }

  _ = heap.collect()
  if heap.words_in(:old_space) != old_words { panic("old space should be full") }

  var head = Value.nil
  for position in reverse list {
    cell = in_root(heap, 2 * position + 1)
    heap.set_field(cell, 0, head)
    head = :object(cell)
  }

  for root in 0..cells { heap.set_root(root, :nil) }
  heap.set_root(0, head)
  heap
}

fn check_list(heap: Heap, list: [Int]) {
  old_start = heap.words.size - old_words
  var next = heap.root(0)
  for position in list {
    cell = object_in(next)
    if cell.address != old_start + position * cell_words { panic("cell {position} is misplaced") }
    next = heap.field(cell, 0)
  }

  if next != :nil { panic("the list is too long") }
}

fn main() {
  bytes = live_cells * cell_words * 8
  expected = Stats {
    collections: 1,
    full_collections: 1,
    objects_reclaimed: live_cells,
    bytes_reclaimed: bytes,
    objects_moved: live_cells,
    bytes_moved: bytes,
  }

  for order in Order.all {
    list = positions(order)
    for copying in Copying.all {
      var heap = build(copying, list)
      start = Clock.monotonic()
      stats = heap.collect_full()
      time = Clock.monotonic() - start
      Console.print("{order.name}, {copying.name}: {time}")

      if stats != expected { panic("the statistics are wrong") }
      if time > 5s { panic("the collection took too long") }
      check_list(heap, list)
    }
  }
}
