// Changes the age limit before each of many minor collections, as a policy would, beside an old
// space that holds two million cells. It would take minutes if each lowering went over them all.

import promoter { Config, Copying, Heap }
import ../tests/helpers { object_in }

const cells = 2_000_000
const changes = 30_000
const young_words = 4_096

// Adds a cell to the list in root 0.
fn push(edit heap: Heap) {
  cell = heap.allocate_collecting(0, 1)
  heap.set_field(cell, 0, heap.root(0))
  heap.set_root(0, :object(cell))
}

fn check_list(heap: Heap) {
  var next = heap.root(0)
  for index in 0..cells + changes {
    cell = object_in(next)
    if heap.header(cell).age != 1 { panic("cell {index} has the wrong age") }
    next = heap.field(cell, 0)
  }

  if next != :nil { panic("the list is too long") }
}

fn main() {
  for copying in Copying.all {
    var heap = Heap.new(Config { young_words, old_words: 2 * (cells + changes), copying })
    for _ in 0..cells { push(edit heap) }

    var time = 0s
    for change in 0..changes {
      start = Clock.monotonic()
      heap.set_age_limit(3 - change % 3)
      time += Clock.monotonic() - start

      push(edit heap)
      _ = heap.collect()
    }

    Console.print("{copying.name}: {time}")
    if time > 5s { panic("changing the limit took too long") }
    check_list(heap)
  }
}
